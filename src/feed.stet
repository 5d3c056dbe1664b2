// Merges the lines of an events file with the script's timers, in order of time.
import ./nanos { Nanos }
import ./parser { InvalidLine }
import ./script { InterruptId, Script, Timer }

// The next time that a timer fires.
data Tick { time: Nanos, interrupt: InterruptId, period: Nanos }

fn is_earlier(a: Tick, b: Tick) -> Bool {
  a.time < b.time or (a.time == b.time and a.interrupt < b.interrupt)
}

// A timer that starts at 0 only because the script doesn't say when.
data DefaultTimer { name: Text, period: Nanos }

// How many of its periods may come before the first event. With more, a run would seem to hang.
const max_periods_before_events = 100_000_000

pub type Feed {
  interrupts: Map<List<u8>, InterruptId>,
  ticks: Heap<Tick>,
  unchecked_timers: List<DefaultTimer>,  // This is empty after the first event.
  pub readonly until: Nanos?,
  latest: Nanos = 0,
  line_number: Int = 0,
}
  claim is_heap(@ticks.items(), is_earlier)

// Whether some timer's next tick, which hasn't been delivered, is due before this time.
pub spec fn Feed.owes_tick_before(self, time: Int) -> Bool {
  any tick in @ticks.items() { tick.time < time }
}

// This stops the reading of events, when one is later than `until`.
pub data PastTheEnd {}

// Nothing arrives after `until`.
pub fn Feed.new(script: Script, until: Nanos?) -> Feed {
  var interrupts = Map<List<u8>, InterruptId>()
  var ticks = Heap<Tick>()
  var unchecked_timers = List<DefaultTimer>()
  for id, interrupt in script.interrupts {
    interrupts[interrupt.name.bytes] = id
    some(Timer { from, period }) = interrupt.timer else continue
    ticks.push(Tick { time: from else 0, interrupt: id, period }, is_earlier)
    if from is none {
      unchecked_timers.push(DefaultTimer { name: interrupt.name, period })
    }
  }

  Feed { interrupts, ticks, unchecked_timers, until }
}

// Reads a line such as "1.5ms wheel", and delivers its event after the ticks that are due by then.
pub fn Feed.read_line<E>(edit self, text: [u8], deliver: fn(Nanos, InterruptId) fails E) {
  @line_number += 1
  parser.check_line_ending(text, @line_number)
  var words = text.cut('#').0.words()
  time_word = words.next() else return
  (some(name), none) = (words.next(), words.next()) else fail @invalid("expected TIME INTERRUPT")
  time = nanos.parse(time_word)
    else fail @invalid("{time_word.utf8_lossy()} isn't a time such as 40us or 1.5ms")
  interrupt =
    @interrupts.get(name) else fail @invalid("the script has no interrupt {name.utf8_lossy()}")
  if time < @latest {
    fail @invalid("{nanos.text(time)} is before the previous event, at {nanos.text(@latest)}")
  }

  if @until is some(end) and time > end { fail PastTheEnd {} }
  if not @unchecked_timers.is_empty() { @check_first_event(time) }
  @latest = time
  @fire_timers(time, deliver)
  deliver(time, interrupt)
}

fn Feed.check_first_event(edit self, time: Nanos) {
  for timer in @unchecked_timers {
    if time > i128(timer.period) * max_periods_before_events {
      start = nanos.text(time)
      gap = "more than {max_periods_before_events.with_commas()} periods of {timer.name} after 0"
      fail @invalid("{start} is {gap}, so say when that timer starts, as with from {start}")
    }
  }

  @unchecked_timers.clear()
}

// Delivers the ticks that are due by `until`, or without that, by the last event or 0.
pub fn Feed.finish<E>(edit self, deliver: fn(Nanos, InterruptId) fails E) {
  @fire_timers(@until else @latest, deliver)
}

fn Feed.fire_timers<E>(edit self, through: Nanos, deliver: fn(Nanos, InterruptId) fails E) {
  while @next_tick_time() is some(time) and time <= through { @fire_next_tick(deliver) }
}

pub fn Feed.next_tick_time(self) -> Nanos? {
  claim every time: Int {
    @owes_tick_before(time) == (result is some(next) and next < time)
  }

  @ticks.peek()?.time
}

pub fn Feed.fire_next_tick<E>(edit self, deliver: fn(Nanos, InterruptId) fails E) {
  tick = @ticks.peek() else panic("no timer is left")
  deliver(tick.time, tick.interrupt)
  match tick.time.checked_add(tick.period) {
    some(time) => @ticks.replace_first(Tick { ..tick, time }, is_earlier)
    none => @ticks.pop(is_earlier)  // No input lasts long enough for it to fire again.
  }
}

fn Feed.invalid(self, take message: Text) -> InvalidLine {
  InvalidLine { number: @line_number, message }
}
