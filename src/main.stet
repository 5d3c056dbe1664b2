// two-kernels SCRIPT [EVENTS]
//
// Runs a script on the events, and prints each incident as it happens and a summary at the end.
import cli
import io
import system
import ./feed { Feed, PastTheEnd }
import ./machine { OutOfTime }
import ./nanos { Nanos }
import ./parser { InvalidLine }
import ./report
import ./run { Observer, Run }
import ./script { InterruptId, Script }
import ./tally { Tally }
import ./timers { TooManyTicks }

// Simulates a real-time kernel that runs ahead of an ordinary one on the same processor.
data Options {
  script: cli.File,         // the interrupts, queues, services and tasks
  events: cli.FileOrDash?,  // lines such as "1.5ms wheel", or - for standard input
  until: Time?,             // when events and timers stop
  trace: Bool,              // also print each event, handler, mask, message and job
} where events is not none or until is not none, "give EVENTS, --until or both"

Options is cli.Cli {
  script as "SCRIPT", events as "EVENTS", until as "--until TIME"
}

data Time { nanos: Nanos }

Time is Shown {
  fn text(self) -> Text { nanos.text(@nanos) }
}

Time is FromText {
  misfit = "must be a time such as 40us or 1.5s"
  fn read(text: Str) -> Time? { Time { nanos: try nanos.parse(text) } }
}

data BadInput { message: Text }

fn read_script(file: cli.File) -> Script {
  text = io.read_text(file.path()) catch e { fail BadInput { message: "{e}" } }
  parser.parse(text) catch e {
    fail BadInput { message: "{file}, line {e.number}: {e.message}" }
  }
}

fn read_events(file: cli.FileOrDash, edit events: Feed, deliver: fn(Nanos, InterruptId)) {
  io.reader_or_stdin(file.path()).each_line(text => events.read_line(text, deliver)) catch e {
    match e {
      PastTheEnd(_) => {}
      InvalidLine(bad) => {
        name = if file.file() is none { "standard input" } else { "{file}" }
        fail BadInput { message: "{name}, line {bad.number}: {bad.message}" }
      }
      io.Error(reason) => fail BadInput { message: "{reason}" }
    }
  }
}

// No notice is counted without its chance to be printed. This is about the whole program, so it
// has to be in this file.
claim never uses Tally.record except [Observer.hear]

// Returns whether every deadline was met, and no message was dropped.
fn simulate_files(options: Options) -> Bool {
  // A summary is only of a whole run, in which every event, message and job was done exactly once.
  claim before report.summary(script, totals) {
    machine.is_complete(script, totals.heard) and totals.has_exact_counts()
  }

  var run = Run(read_script(options.script), options.trace)
  var events = Feed(run.computer.script, options.until?.nanos)
  if options.events is some(file) {
    read_events(file, edit events, (time, interrupt) => run.deliver(time, interrupt))
  }

  events.finish(edit run)

  if run.observer.has_printed { Console.print("") }
  Console.print(report.summary(run.computer.script, run.observer.totals))
  run.observer.totals.missed() == 0 and run.observer.totals.dropped() == 0
}

fn main() -> u8 {
  options = cli.read<Options>("two-kernels") catch e { return cli.report(e) }
  is_clean = simulate_files(options) catch e {
    message: Text = match e {
      BadInput(bad) => bad.message
      TooManyTicks(limit) => limit.message
      OutOfTime(_) => "the work runs past the largest time, which is about 292 years"
    }

    return io.report(2, "two-kernels: {system.unquoted_line(message)}")
  }

  if Stdout.flush() is :failed(_) { return io.report(3, "two-kernels: the report is incomplete") }
  if is_clean { 0 } else { 1 }
}
