// Runs the machine, and counts and prints what it does as it goes.
import ./machine { Machine, Notice }
import ./nanos { Nanos }
import ./report
import ./script { InterruptId, Script }
import ./tally { Tally }

// A machine, and an observer that has missed nothing.
pub type Run { pub readonly computer: Machine, pub readonly observer: Observer }
  claim @observer.totals.heard == @computer.history
  claim @observer.totals.has_exact_counts()

pub fn Run.new(take script: Script, is_tracing: Bool) -> Run {
  observer = Observer { totals: Tally(script), is_tracing }
  Run { computer: Machine(script), observer }
}

pub fn Run.deliver(edit self, time: Nanos, interrupt: InterruptId) {
  // Each notice is heard before the machine goes on, and so with the right time.
  claim before Observer.hear(_, state, notice) { state.history.last() == notice }

  edit observer = @observer
  @computer.deliver(time, interrupt, (state, notice) => {
    // The prover can find this by itself, but only by a long search.
    invariant observer.totals.has_exact_counts()

    observer.hear(state, notice)
  })
}

// Returns whether there's still work at that time.
pub fn Run.work_until(edit self, time: Nanos) -> Bool {
  claim before Observer.hear(_, state, notice) { state.history.last() == notice }
  claim result or (@computer.is_idle() and @computer.now <= time)

  edit observer = @observer
  @computer.work_until(time, (state, notice) => observer.hear(state, notice))
}

// Does all the work that's left.
pub fn Run.drain(edit self) {
  claim before Observer.hear(_, state, notice) { state.history.last() == notice }
  claim if succeeds {
    machine.is_complete(@computer.script, @observer.totals.heard)
  }

  claim if (old @computer).is_idle() { @computer.now == old @computer.now }

  edit observer = @observer
  @computer.drain((state, notice) => observer.hear(state, notice))
}

// Counts what happens, and prints the part of it that's worth a line.
pub type Observer {
  pub readonly totals: Tally,
  is_tracing: Bool,
  pub readonly has_printed: Bool = false,
}

// As a call, this would slow every run by nearly a fiftieth.
pub inline fn Observer.hear(edit self, state: Machine, notice: Notice) {
  claim @totals.heard == old @totals.heard + [notice]
  claim if (old @totals).has_exact_counts() { @totals.has_exact_counts() }
  claim if notice is :crossed(_, _, _) | :sent(_, _, _, :dropped) { Console.print.calls.size == 1 }

  @totals.record(state, notice)
  if @is_tracing and report.detail(state, @totals, notice) is some(line) { @print(state.now, line) }
  if report.incident(state, @totals, notice) is some(line) { @print(state.now, line) }
}

fn Observer.print(edit self, now: Nanos, line: Str) {
  Console.print("{nanos.timestamp(now)}  {line}")
  @has_printed = true
}
