// The words and tables that the command prints.
import unicode { Align }
import ./kernel { Kernel }
import ./machine { Machine, Notice }
import ./nanos
import ./script { InterruptId, Script }
import ./tally { Tally, Times }

// Returns a line for a crossing, a dropped message or a missed deadline. The tally has just
// recorded the notice.
pub fn incident(machine: Machine, totals: Tally, notice: Notice) -> Text? {
  claim if notice is :crossed(_, _, _) | :sent(_, _, _, :dropped) { result is not none }

  match notice {
    :crossed(id, to, at) => {
      task = machine.script.tasks[id]
      step = task.steps[at]
      move = if to == task.home { "returned to" } else { "strayed into" }
      "{task.name} {move} the {to.name} kernel: {step.call} (line {step.line_number})"
    }
    :sent(id, at, queue, :dropped) => {
      task = machine.script.tasks[id]
      reason = "{machine.script.queues[queue].name} was full"
      "{task.name} dropped a message: {reason} (line {task.steps[at].line_number})"
    }
    :finished(id) => {
      task = machine.script.tasks[id]
      response = totals.tasks[id].responses.latest
      if not tally.is_late(task, response) { return none }
      deadline = nanos.text(try task.deadline)
      "{task.name} missed its deadline of {deadline}: it took {nanos.text(response)}"
    }
    else => none
  }
}

// Returns the line that a trace adds to any incident. There's none for a crossing or a drop, or
// where the urgent kernel only passes an event straight on.
pub fn detail(machine: Machine, totals: Tally, notice: Notice) -> Text? {
  (interrupts, tasks) = (machine.script.interrupts[..], machine.script.tasks[..])
  queues = machine.script.queues[..]
  match notice {
    :arrived(interrupt) => "{interrupts[interrupt].name} arrived"
    :started(kernel, interrupt) if interrupts[interrupt].has_handler(kernel) => {
      wait = totals.handlers[interrupt].of(kernel).waits.latest
      "{interrupts[interrupt].name}'s {kernel.name} handler started, after {nanos.text(wait)}"
    }
    :handled(:urgent, interrupt) if machine.defers(interrupt) =>
      "{interrupts[interrupt].name} was deferred: {waiting(machine, interrupt)} waiting"
    :handled(kernel, interrupt) if interrupts[interrupt].has_handler(kernel) =>
      "{interrupts[interrupt].name}'s {kernel.name} handler ended"
    :started(_, _) | :handled(_, _) | :crossed(_, _, _) | :sent(_, _, _, :dropped) => none
    :masked(task, :all) => "{tasks[task].name} masked"
    :masked(task, :only(interrupt)) => "{tasks[task].name} masked {interrupts[interrupt].name}"
    :unmasked(task) => "{tasks[task].name} unmasked{replay_list(machine)}"
    :sent(task, _, queue, :queued) =>
      "{tasks[task].name} sent to {queues[queue].name}: {machine.mailboxes[queue].waiting} waiting"
    :sent(task, _, queue, :overwrote) =>
      "{tasks[task].name} overwrote the oldest message in {queues[queue].name}"
    :read(queue) => {
      reader = tasks[queues[queue].reader]
      wait = totals.queues[queue].waits.latest
      "{reader.name} read from {queues[queue].name}, after {nanos.text(wait)}"
    }
    :finished(task) =>
      "{tasks[task].name} finished, after {nanos.text(totals.tasks[task].responses.latest)}"
  }
}

fn waiting(machine: Machine, interrupt: InterruptId) -> Int {
  machine.pipeline.stages.ordinary.waiting.count(interrupt)
}

fn replay_list(machine: Machine) -> Text {
  pending = machine.pipeline.stages.ordinary.waiting.pending
  var parts = List<Text>(), start: InterruptId = 0
  while pending.lowest_from(start) is some(interrupt) {
    parts.push("{waiting(machine, interrupt)} {machine.script.interrupts[interrupt].name}")
    start = interrupt + 1
  }

  if parts.is_empty() { "" } else { ", replaying {parts.join(", ")}" }
}

pub fn summary(script: Script, totals: Tally) -> Text {
  missed = totals.missed().with_noun("missed deadline", "missed deadlines")
  strays = totals.tasks.sum(task => task.strays).with_noun("stray call", "stray calls")
  tables = handler_table(script, totals) + task_table(script, totals)
  if script.queues.is_empty() { return "{tables}{missed}, {strays}" }

  dropped = totals.dropped().with_noun("dropped message", "dropped messages")
  "{tables}{queue_table(script, totals)}{missed}, {strays}, {dropped}"
}

fn handler_table(script: Script, totals: Tally) -> Text {
  var rows = List<List<Text>>()
  for id, interrupt in script.interrupts {
    for kernel in Kernel.all {
      if not interrupt.has_handler(kernel) { continue }
      handler = totals.handlers[id].of(kernel)
      counts = [handler.received, handler.waits.count, handler.deferred, handler.most_waiting]
      rows.push(row(interrupt.name, kernel.name, counts, handler.waits))
    }
  }

  headings: List<Text> = [
    "Interrupt", "Kernel", "Received", "Handled", "Deferred", "Most waiting",
    "Best wait", "Mean wait", "Worst wait",
  ]
  lay_out(headings, rows)
}

fn task_table(script: Script, totals: Tally) -> Text {
  var rows = List<List<Text>>()
  for id, task in script.tasks {
    total = totals.tasks[id]
    counts = [total.responses.count, total.strays, total.missed]
    deadline = task.deadline.map(time => nanos.text(time)) else "-"
    rows.push(row(task.name, task.home.name, counts, total.responses) + [deadline])
  }

  headings: List<Text> = [
    "Task", "Kernel", "Jobs", "Strays", "Missed",
    "Best response", "Mean response", "Worst response", "Deadline",
  ]
  lay_out(headings, rows)
}

fn queue_table(script: Script, totals: Tally) -> Text {
  var rows = List<List<Text>>()
  for id, queue in script.queues {
    total = totals.queues[id]
    counts: List<Int> = [
      queue.holds,
      total.sent,
      total.waits.count,
      total.dropped,
      total.overwritten,
      total.most_waiting,
    ]
    rows.push(row(queue.name, script.tasks[queue.reader].name, counts, total.waits))
  }

  headings: List<Text> = [
    "Queue", "Reader", "Holds", "Sent", "Read", "Dropped", "Overwritten", "Most waiting",
    "Best wait", "Mean wait", "Worst wait",
  ]
  lay_out(headings, rows)
}

fn row(name: Str, owner: Str, counts: [Int], times: Times) -> List<Text> {
  var cells: List<Text> = [name, owner]
  for count in counts { cells.push("{count}") }
  if times.count == 0 { return cells + ["-", "-", "-"] }
  cells + [times.best, times.mean(), times.worst].map(time => nanos.text(time))
}

// Returns a table and a blank line, or nothing if there are no rows. Only the first two columns
// hold words.
fn lay_out(headings: List<Text>, rows: List<List<Text>>) -> Text {
  if rows.is_empty() { return "" }
  alignments = List.filled_by(headings.size, at => if at < 2 { Align.left } else { Align.right })
  unicode.format_table([headings] + rows, alignments) + "\n"
}
