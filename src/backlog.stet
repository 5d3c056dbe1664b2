// The events that wait for one kernel. Each interrupt has a counter, and a bit that's set while the
// counter isn't zero, so a backlog takes the same room however many events are in it.
import ./bitmap { Bitmap }
import ./script { InterruptId }

// `pending` has the interrupts with an event waiting, so its lowest is the next to serve.
pub type Backlog { pub readonly pending: Bitmap, counts: List<Int> }
  claim @counts.size == @pending.capacity
  claim every interrupt, count in @counts { count >= 0 and @pending.has(interrupt) == (count > 0) }

pub fn Backlog.new(interrupt_count: Size) -> Backlog {
  claim every interrupt: InterruptId { result.count(interrupt) == 0 }

  Backlog { pending: Bitmap(interrupt_count), counts: List.filled(interrupt_count, 0) }
}

// Returns how many of an interrupt's events wait. None do if there's no such interrupt.
pub fn Backlog.count(self, interrupt: InterruptId) -> Int { @counts.get(interrupt) else 0 }

pub fn Backlog.post(edit self, interrupt: InterruptId) {
  claim every other: InterruptId {
    @count(other) == (old self).count(other) + Int(other == interrupt)
  }

  @counts[interrupt] += 1
  @pending.add(interrupt)
}

pub fn Backlog.remove_one(edit self, interrupt: InterruptId) {
  require @count(interrupt) > 0
  claim every other: InterruptId {
    @count(other) == (old self).count(other) - Int(other == interrupt)
  }

  @counts[interrupt] -= 1
  if @counts[interrupt] == 0 { @pending.remove(interrupt) }
}
