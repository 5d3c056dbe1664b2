// Merges the lines of an events file with the script's timers, in order of time.
import ./machine
import ./nanos { Nanos }
import ./parser { InvalidLine }
import ./run { Run }
import ./script { InterruptId, Script }
import ./timers { Timers }

pub type Feed {
  interrupts: Map<List<u8>, InterruptId>,  // by name
  timers: Timers,
  until: Nanos?,
  latest_event: Nanos? = none,
  line_number: Int = 0,
}

// This stops the reading of events, when one is later than `until`.
pub data PastTheEnd {}

// Nothing arrives after `until`.
pub fn Feed.new(script: Script, until: Nanos?) -> Feed {
  var interrupts = Map<List<u8>, InterruptId>()
  for id, interrupt in script.interrupts { interrupts[interrupt.name.bytes] = id }
  Feed { interrupts, timers: Timers(script), until }
}

// Reads a line such as "1.5ms wheel", and delivers its event after the ticks that are due by then.
pub fn Feed.read_line<E>(edit self, text: [u8], deliver: fn(Nanos, InterruptId) fails E) {
  @line_number += 1
  parser.check_line_ending(text, @line_number)
  var words = text.cut('#').0.words()
  time_word = words.next() else return
  (some(name), none) = (words.next(), words.next()) else fail @invalid("expected TIME INTERRUPT")
  time = nanos.parse(time_word)
    else fail @invalid("{time_word.utf8_lossy()} isn't a time such as 40us or 1.5ms")
  interrupt =
    @interrupts.get(name) else fail @invalid("the script has no interrupt {name.utf8_lossy()}")
  if @latest_event is some(latest) and time < latest {
    fail @invalid("{nanos.text(time)} is before the previous event, at {nanos.text(latest)}")
  }

  if @until is some(end) and time > end { fail PastTheEnd {} }
  if @latest_event is none { @check_first_event(time) }
  @latest_event = time
  @timers.tick_through(time, deliver)
  deliver(time, interrupt)
}

fn Feed.check_first_event(self, time: Nanos) {
  @timers.check_first_event(time) catch e { fail @invalid(e.message) }
}

// Ends a run, once there are no more events: delivers every tick that's still to come, and does all
// the work that's left.
pub fn Feed.finish(edit self, edit run: Run) {
  claim if succeeds {
    machine.is_complete(run.computer.script, run.observer.totals.heard)
  }

  // Unless the user has stopped the timers, no work is spared a tick that's due before it ends.
  claim if succeeds and old @until is none { not @timers.owes_tick_before(run.computer.now) }

  @tick_to_end_of_input((time, interrupt) => run.deliver(time, interrupt))
  if @until is none { @timers.tick_until_idle(edit run) }
  run.drain()
}

// Delivers the ticks that are due by `until`, or without that, by the last event or 0.
fn Feed.tick_to_end_of_input<E>(edit self, deliver: fn(Nanos, InterruptId) fails E) {
  @timers.tick_through(@until else @latest_event else 0, deliver)
}

fn Feed.invalid(self, take message: Text) -> InvalidLine {
  InvalidLine { number: @line_number, message }
}
