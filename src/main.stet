// two-kernels SCRIPT [EVENTS]
//
// Runs a script on the events, and prints each incident as it happens and a summary at the end.
import cli
import io
import system
import ./feed { Feed, PastTheEnd }
import ./machine { Machine, Notice, OutOfTime }
import ./nanos { Nanos }
import ./parser { InvalidLine }
import ./report
import ./script { InterruptId, Script }
import ./tally { Tally }

// Simulates a real-time kernel that runs ahead of an ordinary one on the same processor.
data Options {
  script: cli.File,         // the interrupts, queues, services and tasks
  events: cli.FileOrDash?,  // lines such as "1.5ms wheel", or - for standard input
  until: Time?,             // when events and timers stop
  trace: Bool,              // also print each event, handler, mask, message and job
} where events is not none or until is not none, "give EVENTS, --until or both"

Options is cli.Cli {
  script as "SCRIPT", events as "EVENTS", until as "--until TIME"
}

data Time { nanos: Nanos }

Time is Shown {
  fn text(self) -> Text { nanos.text(@nanos) }
}

Time is FromText {
  misfit = "must be a time such as 40us or 1.5s"
  fn read(text: Str) -> Time? { Time { nanos: try nanos.parse(text) } }
}

// Timers may never leave the processor idle, so only this many ticks may follow the last event.
const max_late_ticks = 1_000_000

data BadInput { message: Text }

fn read_script(file: cli.File) -> Script {
  text = io.read_text(file.path()) catch e { fail BadInput { message: "{e}" } }
  parser.parse(text) catch e {
    fail BadInput { message: "{file}, line {e.number}: {e.message}" }
  }
}

fn read_events(file: cli.FileOrDash, edit events: Feed, deliver: fn(Nanos, InterruptId)) {
  io.reader_or_stdin(file.path()).each_line(text => events.read_line(text, deliver)) catch e {
    match e {
      PastTheEnd(_) => {}
      InvalidLine(bad) => {
        name = if file.file() is none { "standard input" } else { "{file}" }
        fail BadInput { message: "{name}, line {bad.number}: {bad.message}" }
      }
      io.Error(reason) => fail BadInput { message: "{reason}" }
    }
  }
}

// Counts what happens, and prints the part of it that's worth a line.
type Observer { totals: Tally, is_tracing: Bool, has_printed: Bool = false }

fn Observer.hear(edit self, state: Machine, notice: Notice) {
  claim @totals.heard == old @totals.heard + [notice]
  claim if (old @totals).has_exact_counts() { @totals.has_exact_counts() }
  claim if notice is :crossed(_, _, _) | :sent(_, _, _, :dropped) { Console.print.calls.size == 1 }

  @totals.record(state, notice)
  if @is_tracing and report.detail(state, @totals, notice) is some(line) { @print(state.now, line) }
  if report.incident(state, @totals, notice) is some(line) { @print(state.now, line) }
}

fn Observer.print(edit self, now: Nanos, line: Str) {
  Console.print("{nanos.timestamp(now)}  {line}")
  @has_printed = true
}

// No notice is counted without its chance to be printed.
claim never uses Tally.record except [Observer.hear]

// A machine, and an observer that has missed nothing.
type Run { computer: Machine, observer: Observer }
  claim @observer.totals.heard == @computer.history
  claim @observer.totals.has_exact_counts()

fn Run.new(take script: Script, is_tracing: Bool) -> Run {
  observer = Observer { totals: Tally(script), is_tracing }
  Run { computer: Machine(script), observer }
}

fn Run.deliver(edit self, time: Nanos, interrupt: InterruptId) {
  // Each notice is heard before the machine goes on, and so with the right time.
  claim before Observer.hear(_, state, notice) { state.history.last() == notice }

  edit observer = @observer
  @computer.deliver(time, interrupt, (state, notice) => {
    // The prover can find this by itself, but only by a long search.
    invariant observer.totals.has_exact_counts()

    observer.hear(state, notice)
  })
}

// Returns whether there's still work at that time.
fn Run.work_until(edit self, time: Nanos) -> Bool {
  claim before Observer.hear(_, state, notice) { state.history.last() == notice }
  claim result or (@computer.is_idle() and @computer.now <= time)

  edit observer = @observer
  @computer.work_until(time, (state, notice) => observer.hear(state, notice))
}

fn Run.drain(edit self) {
  claim before Observer.hear(_, state, notice) { state.history.last() == notice }
  claim if succeeds {
    machine.is_complete(@computer.script, @observer.totals.heard)
  }

  claim if (old @computer).is_idle() { @computer.now == old @computer.now }

  edit observer = @observer
  @computer.drain((state, notice) => observer.hear(state, notice)) catch OutOfTime(_) {
    fail BadInput { message: "the work runs past the largest time, which is about 292 years" }
  }
}

// Keeps the timers going until the processor first has nothing to do.
fn Run.tick_until_idle(edit self, edit events: Feed, tick_limit: Size) {
  claim if succeeds and events.next_tick_time() is some(due) {
    @computer.is_idle() and @computer.now <= due
  }

  var ticks = 0
  while events.next_tick_time() is some(due) and @work_until(due) {
    if ticks == tick_limit {
      busy = "the processor is still busy {tick_limit.with_commas()} ticks after the last event"
      fail BadInput { message: "{busy}, so give --until" }
    }

    events.fire_next_tick((time, interrupt) => @deliver(time, interrupt))
    ticks += 1
  }
}

// Delivers the ticks that follow the last event, and does all the work that's left.
fn Run.finish(edit self, edit events: Feed, tick_limit: Size) {
  claim if succeeds {
    machine.is_complete(@computer.script, @observer.totals.heard)
  }

  // Unless the user has stopped the timers, no work is spared a tick that's due before it ends.
  claim if succeeds and old events.until is none { not events.owes_tick_before(@computer.now) }

  events.finish((time, interrupt) => @deliver(time, interrupt))
  if events.until is none { @tick_until_idle(edit events, tick_limit) }
  @drain()
}

// Returns whether every deadline was met, and no message was dropped.
fn simulate_files(options: Options, tick_limit: Size) -> Bool {
  // A summary is only of a whole run, in which every event, message and job was done exactly once.
  claim before report.summary(script, totals) {
    machine.is_complete(script, totals.heard) and totals.has_exact_counts()
  }

  var run = Run(read_script(options.script), options.trace)
  var events = Feed(run.computer.script, options.until?.nanos)
  if options.events is some(file) {
    read_events(file, edit events, (time, interrupt) => run.deliver(time, interrupt))
  }

  run.finish(edit events, tick_limit)

  if run.observer.has_printed { Console.print("") }
  Console.print(report.summary(run.computer.script, run.observer.totals))
  run.observer.totals.missed() == 0 and run.observer.totals.dropped() == 0
}

// Returns the exit code. Tests of random scripts pass a small limit.
fn run_tool(tick_limit: Size) -> u8 {
  options = cli.read<Options>("two-kernels") catch e { return cli.report(e) }
  is_clean = simulate_files(options, tick_limit) catch e {
    return io.report(2, "two-kernels: {system.unquoted_line(e.message)}")
  }

  if Stdout.flush() is :failed(_) { return io.report(3, "two-kernels: the report is incomplete") }
  if is_clean { 0 } else { 1 }
}

fn main() -> u8 { run_tool(max_late_ticks) }
