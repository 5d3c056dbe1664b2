// A queue of arrival times. Evenly spaced ones, such as a timer's ticks or a burst at one instant,
// take the same room however many there are.
import ./nanos { Nanos }

// `count` times, which begin at `first` and are `gap` apart.
data Series { first: Nanos, gap: Int = 0, count: Size = 1 } where count > 0

// Room for this many series is never given back, so that a short queue doesn't keep allocating.
const kept_room = 16

pub type Arrivals {
  series: Deque<Series> = Deque(),
  // The most that `trim` has seen since it last gave room back. `push` doesn't update this, so that
  // it stays cheap. No peak is missed, since only `pop` removes a series, and it then looks.
  most_series: Size = 0,
  pub readonly size: Size = 0,
}
  claim @size == @times().size

pub spec fn Arrivals.times(self) -> [Int] { @series.items().flat_map(series => series.times()) }

spec fn Series.times(self) -> [Int] { range_list(0, @count).map(at => @first + @gap * at) }

pub fn Arrivals.new() -> Arrivals {
  claim result.times().is_empty()

  Arrivals {}
}

pub fn Arrivals.push(edit self, time: Nanos) {
  claim @times() == (old self).times() + [time]

  @size += 1
  spec before = @series.items()
  if edit @series.last() is some(series) and series.try_extend(time) {
    spec earlier = before[..before.size - 1]
    prove before == earlier + [before[before.size - 1]]
    prove @series.items() == earlier + [@series.items()[before.size - 1]]
    return
  }

  @series.push_back(Series { first: time })
}

// Returns the time that was pushed first.
pub fn Arrivals.first(self) -> Nanos? {
  claim result == @times().first()

  series = try @series.first()
  prove @series.items() == [series] + @series.items()[1..]
  series.first
}

// Removes and returns the time that was pushed first.
pub fn Arrivals.pop(edit self) -> Nanos? {
  claim (result is none) == (old self).times().is_empty()
  claim if result is some(time) { [time] + @times() == (old self).times() }

  series = try @series.pop_front()
  @size -= 1
  if series.count > 1 {
    @series.push_front(Series {
      ..series,
      first: series.first + series.gap,
      count: series.count - 1,
    })
  } else if max(@most_series, @series.size) >= kept_room {
    // The deque may be large though only one of those is. `most_series` lags behind one that has
    // just grown, and the size is small in one that has nearly drained.
    @trim()
  }

  series.first
}

// A deque never shrinks by itself. Waiting until it's down to a quarter keeps the copying cheap.
fn Arrivals.trim(edit self) {
  claim @times() == (old self).times()

  @most_series = max(@most_series, @series.size)
  if @series.size <= @most_series / 4 {
    @series.shrink_to_fit()
    @most_series = @series.size
  }
}

// Adds a time if it's the next in the series, as any second time is.
fn Series.try_extend(edit self, time: Nanos) -> Bool {
  claim @times() == if result { (old self).times() + [time] } else { (old self).times() }

  gap = time - (@first + @gap * (@count - 1))
  if @count > 1 and gap != @gap { return false }
  @gap = gap
  @count += 1
  true
}
