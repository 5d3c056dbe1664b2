// The script's timers: when each ticks next, and the two limits on how long they may go on.
import ./nanos { Nanos }
import ./run { Run }
import ./script { InterruptId, Script, Timer }

// How many of a timer's periods may come before the first event, unless the script says when it
// starts. With more, a run would seem to hang.
const max_periods_before_events = 100_000_000

// Timers may never leave the processor idle, so only so many ticks may follow the last event. This
// is a port so that tests of random scripts, many of which never go idle, can lower the limit.
pub port LateTicks {
  limit() -> Size
}

pub data FixedLimit { ticks: Size }

pub FixedLimit is LateTicks {
  fn limit(self) -> Size { @ticks }
}

default LateTicks = FixedLimit { ticks: 1_000_000 }

// One of those limits would be passed.
pub data TooManyTicks { message: Text }

data DeclaredTimer { name: Text, interrupt: InterruptId, timer: Timer }

// The next time that a timer fires. `at` is the timer's position in `Timers.declared`.
data Tick { time: Nanos, at: Size }

fn is_earlier(a: Tick, b: Tick) -> Bool { a.time < b.time or (a.time == b.time and a.at < b.at) }

pub type Timers { declared: List<DeclaredTimer>, ticks: Heap<Tick> }
  claim is_heap(@ticks.items(), is_earlier)

// Whether some timer's next tick, which hasn't been delivered, is due before this time.
pub spec fn Timers.owes_tick_before(self, time: Int) -> Bool {
  any tick in @ticks.items() { tick.time < time }
}

pub fn Timers.new(script: Script) -> Timers {
  var declared = List<DeclaredTimer>(), ticks = Heap<Tick>()
  for id, interrupt in script.interrupts {
    timer = interrupt.timer else continue
    ticks.push(Tick { time: timer.from else 0, at: declared.size }, is_earlier)
    declared.push(DeclaredTimer { name: interrupt.name, interrupt: id, timer })
  }

  Timers { declared, ticks }
}

// Refuses a first event that comes too long after 0 for a timer with no `from`.
pub fn Timers.check_first_event(self, time: Nanos) {
  for DeclaredTimer { name, timer, .. } in @declared {
    if timer.from is none and time > i128(timer.period) * max_periods_before_events {
      start = nanos.text(time)
      gap = "more than {max_periods_before_events.with_commas()} periods of {name} after 0"
      fail TooManyTicks {
        message: "{start} is {gap}, so say when that timer starts, as with from {start}",
      }
    }
  }
}

// Delivers the ticks that are due at a time or before it.
pub fn Timers.tick_through<E>(edit self, time: Nanos, deliver: fn(Nanos, InterruptId) fails E) {
  while @next_tick_time() is some(due) and due <= time { @tick(deliver) }
}

// Keeps the timers going after the last event, until the processor first has nothing to do.
pub fn Timers.tick_until_idle(edit self, edit run: Run) {
  claim if succeeds and @next_tick_time() is some(due) {
    run.computer.is_idle() and run.computer.now <= due
  }

  limit = LateTicks.limit()
  var late_ticks = 0
  while @next_tick_time() is some(due) and run.work_until(due) {
    if late_ticks == limit {
      busy = "the processor is still busy {limit.with_commas()} ticks after the last event"
      fail TooManyTicks { message: "{busy}, so give --until" }
    }

    @tick((time, interrupt) => run.deliver(time, interrupt))
    late_ticks += 1
  }
}

fn Timers.next_tick_time(self) -> Nanos? {
  claim every time: Int {
    @owes_tick_before(time) == (result is some(next) and next < time)
  }

  @ticks.peek()?.time
}

// Delivers the next tick.
fn Timers.tick<E>(edit self, deliver: fn(Nanos, InterruptId) fails E) {
  tick = @ticks.peek() else panic("no timer is left")
  declared = @declared[tick.at]
  deliver(tick.time, declared.interrupt)
  match tick.time.checked_add(declared.timer.period) {
    some(time) => @ticks.replace_first(Tick { ..tick, time }, is_earlier)
    none => @ticks.pop(is_earlier)  // No input lasts long enough for it to fire again.
  }
}
