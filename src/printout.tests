// What the command should print for a run of the plain model. It shares no code with the real
// report.
import ./model { Model }
import ./yards { YardKernel, time_text }

// Returns the lines before the summary.
pub fn timeline(run: Model, is_tracing: Bool) -> List<Text> {
  run.trace
    .filter(line => is_tracing or line.is_incident)
    .map(line => "0.{line.time.zero_pad(9)}s  {line.text}")
}

// Returns the rows of the tables without their headings, with one space between cells, and then
// the last line.
pub fn summary(run: Model) -> List<Text> {
  var rows = List<Text>()
  for interrupt, records in run.handler_records {
    for kernel in YardKernel.all {
      if run.yard.handlers[interrupt].of(kernel) is none { continue }
      record = records.of(kernel)
      counts = "{record.received} {record.waits.size} {record.deferred} {record.most_waiting}"
      rows.push("i{interrupt} {kernel.name} {counts} {spread(record.waits)}")
    }
  }

  for priority in reverse 0..=(run.yard.tasks.map(task => task.priority).max() else 0) {
    for id, task in run.yard.tasks {
      if task.priority != priority { continue }
      counts = "{run.responses[id].size} {run.tasks[id].strays} {run.tasks[id].missed}"
      deadline = task.deadline.map(time => time_text(time)) else "-"
      rows.push("t{id} {task.home.name} {counts} {spread(run.responses[id])} {deadline}")
    }
  }

  for id, queue in run.queue_records {
    counts = "{queue.sent} {queue.waits.size} {queue.dropped} {queue.overwritten}"
    declared = "q{id} t{run.yard.reader(id)} {run.yard.queues[id].holds}"
    rows.push("{declared} {counts} {queue.most_waiting} {spread(queue.waits)}")
  }

  missed = amount(run.tasks.sum(task => task.missed), "missed deadline")
  var last = "{missed}, {amount(run.tasks.sum(task => task.strays), "stray call")}"
  if run.yard.queues.size > 0 {
    last += ", {amount(run.queue_records.sum(queue => queue.dropped), "dropped message")}"
  }

  rows + [last]
}

fn spread(times: [Int]) -> Text {
  (some(best), some(worst)) = (times.min(), times.max()) else return "- - -"
  "{time_text(best)} {time_text(times.sum() / times.size)} {time_text(worst)}"
}

fn amount(count: Int, noun: Str) -> Text {
  if count == 1 { "1 {noun}" } else { "{count.with_commas()} {noun}s" }
}
