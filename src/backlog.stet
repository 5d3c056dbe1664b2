// The events that wait for one kernel. Each interrupt line has a counter, and a bit that's set
// while the counter isn't zero, so a backlog takes the same room however many events are in it.
import ./bitmap { Bitmap }

// An interrupt's number. Lower lines are served first.
pub type Line = Size

pub type Backlog { pending: Bitmap, counts: List<Int> }
  claim @counts.size == @pending.capacity
  claim every line, count in @counts { count >= 0 and @pending.has(line) == (count > 0) }

pub fn Backlog.new(line_count: Size) -> Backlog {
  claim every line: Line { result.count(line) == 0 }

  Backlog { pending: Bitmap(line_count), counts: List.filled(line_count, 0) }
}

// Returns how many events wait on a line. None do on a line that doesn't exist.
pub fn Backlog.count(self, line: Line) -> Int { @counts.get(line) else 0 }

// Returns the lowest line that has an event waiting.
pub fn Backlog.next(self) -> Line? {
  claim if result is some(line) { @count(line) > 0 }
  claim every line: Line {
    if @count(line) != 0 { result is some(next) and next <= line }
  }

  @pending.lowest()
}

// Returns the lowest line other than `skipped` that has an event waiting.
pub fn Backlog.next_except(self, skipped: Line) -> Line? {
  claim if result is some(line) { @count(line) > 0 and line != skipped }
  claim every line: Line {
    if @count(line) != 0 and line != skipped { result is some(next) and next <= line }
  }

  @pending.lowest_except(skipped)
}

// Returns the lowest line from `first` on that has an event waiting.
pub fn Backlog.next_from(self, first: Line) -> Line? {
  claim if result is some(line) { @count(line) > 0 and line >= first }
  claim every line: Line {
    if @count(line) != 0 and line >= first { result is some(next) and next <= line }
  }

  @pending.lowest_from(first)
}

pub fn Backlog.post(edit self, line: Line) {
  claim every other: Line {
    @count(other) == (old self).count(other) + Int(other == line)
  }

  @counts[line] += 1
  @pending.add(line)
}

pub fn Backlog.remove_one(edit self, line: Line) {
  require @count(line) > 0
  claim every other: Line {
    @count(other) == (old self).count(other) - Int(other == line)
  }

  @counts[line] -= 1
  if @counts[line] == 0 { @pending.remove(line) }
}
