import sim
import ./model
import ./parser
import ./room { spare_room, uneven_time }
import ./yards { each_small_yard, small_yard }

// A machine, and a tally that records all its notices.
type Rig { machine: Machine, tally: Tally }

fn Rig.new(text: Str) -> Rig {
  script = parser.parse(text)
  Rig { tally: Tally(script), machine: Machine(script) }
}

// Delivers the events, and does all the work that they cause.
fn Rig.run(edit self, events: [(Int, Int)]) {
  edit tally = @tally
  for (time, interrupt) in events {
    @machine.deliver(time, interrupt, (state, notice) => tally.record(state, notice))
  }

  @machine.drain((state, notice) => tally.record(state, notice))
}

fn expect_summary(times: Times, all: [Int]) {
  expect times.count == all.size
  if all.is_empty() { return }
  expect times.best == all.min() and times.worst == all.max() and times.latest == all.last()
  expect times.mean() == all.sum() / all.size
}

test "every figure in the tally is the plain model's" (seed: u32) {
  yard = each_small_yard(seed).with_timers_stopped()
  events = model.arrivals(yard)
  var rig = Rig(yard.script())
  rig.run(events)

  expected = model.run(yard)
  for interrupt, pair in rig.tally.handlers {
    records = expected.handler_records[interrupt]
    for (kernel, record) in [(Kernel.urgent, records.urgent), (Kernel.ordinary, records.ordinary)] {
      handler = pair.of(kernel)
      expect_summary(handler.waits, record.waits)
      expect handler.deferred == record.deferred and handler.most_waiting == record.most_waiting

      // Each kernel handles every event that's meant for it, once.
      is_meant = kernel == :urgent or yard.handlers[interrupt].ordinary is not none
      arrived = events.count(((_, source)) => source == interrupt and is_meant)
      expect handler.received == arrived and handler.waits.count == arrived
    }
  }

  for id, declared in yard.tasks {
    at = rig.machine.script.tasks.find_where(task => task.name == "t{id}") else panic("lost")
    task = rig.tally.tasks[at]
    responses = expected.responses[id]
    expect_summary(task.responses, responses)
    expect task.missed == responses.count(response => response > (declared.deadline else response))
    expect task.strays == expected.log.count(line => line.contains("t{id} crossed to ordinary"))
  }
}

test "the mean of the largest times doesn't overflow" {
  var times = Times {}
  for _ in 0..3 { times.add(Int.max_value()) }
  expect times.mean() == Int.max_value()
}

// Returns the bytes that it takes to run and time a script, if each interrupt gets `count` events,
// one every `gap`.
fn memory_for(script: Str, count: Int, gap: Nanos) -> Int {
  var rig = Rig(script), events = List<(Int, Int)>()
  for round in 0..count {
    for interrupt in 0..rig.machine.script.interrupts.size { events.push((round * gap, interrupt)) }
  }

  sim.bytes_allocated(() => rig.run(events))
}

const hog = "interrupt go ordinary 0ns\ntask hog ordinary on go\nmask\ncompute 1s\nunmask\nend\n"

test "100,000 ticks that wait under a mask take next to no memory" {
  expect memory_for(hog, count: 100_000, gap: 1_000) < 1_000
}

test "evenly spaced events take less than a byte each, wherever they wait" (
  seed: u32,
  gap: u8,
  is_masked: Bool,
) {
  script = small_yard(seed, :plain).script() + if is_masked { hog } else { "" }
  expect memory_for(script, count: 5_000, gap) < 5_000
}

test "a queue's memory goes by what's waiting, and not by its size or the run's length" {
  (size, reading) = each(("1000000000000", "1ns"), ("3", "1ms"), ("3 overwrite", "1ms"))
  script = """
    interrupt wheel urgent 1ns
    queue log holds {size}
    task brake urgent on wheel
      send log
      compute 7ns
      send log
    end
    task logger ordinary on log
      compute {reading}
    end
    """
  expect memory_for(script, count: 100_000, gap: 1_000) < 1_000
}

// Runs a script on 2,000 uneven events for each interrupt, which come while `hog` has masked.
fn tally_after_backlog(script: Str) -> Tally {
  var rig = Rig(hog + script), events: List<(Int, Int)> = [(0, 0)]
  for round in 1..=2_000 {
    for interrupt in 1..rig.machine.script.interrupts.size {
      events.push((uneven_time(round), interrupt))
    }
  }

  rig.run(events)
  rig.tally
}

fn QueueTally.spare_room(edit self) -> Int {
  spare_room(time => @waiting.push(Message { origin: time, sent_at: time }))
}

test "a backlog that has passed down a chain of queues leaves no memory behind in them" {
  var script = "interrupt wheel urgent 1ns\n"
  for id in 0..10 { script += "queue q{id} holds 1000000\n" }
  script += "task brake urgent on wheel\nsend q0\nend\n"
  for id in 0..10 {
    script += "task t{id} ordinary on q{id}\n{if id < 9 { "send q{id + 1}\n" } else { "" }}end\n"
  }

  var tally = tally_after_backlog(script)
  for edit queue in tally.queues {
    expect queue.most_waiting == 2_000
    expect queue.spare_room() < 100
  }
}

test "no backlog of events, jobs or messages leaves memory behind where it waited" (seed: u32) {
  var tally = tally_after_backlog(small_yard(seed, :queues).script())
  for edit pair in tally.handlers {
    for kernel in Kernel.all {
      expect spare_room(time => pair.of(kernel).waiting.push(time)) < 100
    }
  }

  for edit task in tally.tasks { expect spare_room(time => task.jobs.push(time)) < 100 }
  for edit queue in tally.queues { expect queue.spare_room() < 100 }
}
