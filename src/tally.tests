import ./model
import ./parser
import ./yards { random_yard }

fn expect_summary(times: Times, all: [Int]) {
  expect times.count == all.size
  if all.is_empty() { return }
  expect times.best == all.min() and times.worst == all.max()
  expect times.mean() == all.sum() / all.size
}

test "every figure is the plain model's" (seed: u32) {
  yard = random_yard(seed)
  var machine = Machine(parser.parse(yard.script())), tally = Tally(machine.script)
  events = model.arrivals(yard)
  for (time, line) in events {
    machine.deliver(time, line, (state, notice) => { _ = tally.record(state, notice) })
  }

  machine.drain((state, notice) => { _ = tally.record(state, notice) })

  expected = model.run(yard)
  for line, pair in tally.handlers {
    for kernel in Kernel.all {
      (handler, record) = (pair.of(kernel), expected.handler_records[line][Int(kernel)])
      expect_summary(handler.waits, record.waits)
      expect handler.deferred == record.deferred and handler.most_waiting == record.most_waiting

      // Each kernel handles every event that's meant for it, once.
      is_meant = kernel == :urgent or yard.handlers[line][1] is not none
      arrived = events.count(((_, source)) => source == line and is_meant)
      expect handler.received == arrived and handler.waits.count == arrived
    }
  }

  for id, declared in yard.tasks {
    task =
      tally.tasks[machine.script.tasks.find_where(task => task.name == "t{id}") else panic("lost")]
    responses = expected.responses[id]
    expect_summary(task.responses, responses)
    expect task.missed == responses.count(response => response > (declared.deadline else response))
    expect task.strays == expected.log.count(line => line.contains("t{id} crossed to ordinary"))
  }
}

test "the mean of the largest times doesn't overflow" {
  var times = Times {}
  for _ in 0..3 { times.add(Int.max_value()) }
  expect times.mean() == Int.max_value()
}
