const declarations = """
  interrupt wheel urgent 5us  # a comment
  interrupt tick ordinary 1ms every 4ms from 1ms
  service grip urgent 15us
  service log ordinary 2ms

  """

test "interrupts and a task are read with all their settings" {
  script = parse(declarations + "task t urgent deadline 1ms on wheel\n\n\tcall  log\r\nend")
  [wheel, tick] = script.interrupts else panic("two are declared")
  expect wheel.handler_time.urgent == 5_000 and wheel.handler_time.ordinary is none
  expect wheel.timer is none and tick.timer == Timer { from: 1_000_000, period: 4_000_000 }
  expect wheel.wakes.urgent == [0] and wheel.wakes.ordinary.is_empty()
  steps: List<Step> = [
    Step { action: :service(:ordinary, 2_000_000), call: "call log", line_number: 7 },
    Step { action: :end, call: "end", line_number: 8 },
  ]
  expect script.tasks == [
    Task {
      name: "t",
      home: :urgent,
      source: :interrupt(0),
      priority: 0,
      deadline: 1_000_000,
      steps,
    },
  ]
}

test "tasks are ordered by priority, and then as they're declared" {
  script = parse(
    declarations + """
      task c ordinary on tick
      end
      task b ordinary on tick priority 2
      end
      task a ordinary on tick priority 2
      end
      task d urgent on wheel priority 1
      end
      """
  )
  expect script.tasks.map(task => task.name) == ["b", "a", "d", "c"]
  expect script.interrupts[1].wakes.ordinary == [0, 1, 3]
}

test "a queue knows its reader, wherever priority puts it, and may share a service's name" {
  script = parse(
    declarations + """
      queue log holds 1
      queue speed holds 9223372036854775807 overwrite
      task log ordinary on log
      end
      task display urgent on speed priority 1
      end
      """
  )
  expect script.queues == [
    Queue { name: "log", holds: 1, overwrites: false, reader: 1 },
    Queue { name: "speed", holds: Int.max_value(), overwrites: true, reader: 0 },
  ]
}

// The mistake has to be on the last of the lines.
fn expect_refused(lines: Str, message: Str) {
  number = 4 + lines.lines().size
  expect parse(declarations + lines) fails InvalidLine { number, message }
}

test "mistakes in declarations" {
  expect_refused("compute 1ms", "expected interrupt, queue, service or task, and then a name")
  expect_refused("interrupt wheel urgent 1us", "wheel is already declared")
  expect_refused("interrupt a/b urgent 1us", "a name has only ASCII letters, digits, _, - and .")
  expect_refused("interrupt a", "an interrupt needs an urgent handler, an ordinary one or both")
  expect_refused("interrupt a urgent", "urgent needs a value")
  expect_refused("interrupt a urgent 5", "5 isn't a time such as 40us or 1.5ms")
  expect_refused("interrupt a urgent 1s urgent 2s", "urgent is given twice")
  expect_refused("interrupt a soon 1s", "soon isn't one of urgent, ordinary, every, from")
  expect_refused("interrupt a urgent 1s every 0s", "a timer's period can't be zero")
  expect_refused("interrupt a urgent 1s from 1s", "from needs every")
  expect_refused("service log urgent 1s", "log is already declared")
  expect_refused("service a 1s", "expected service NAME KERNEL TIME")
  expect_refused("task t", "expected urgent or ordinary after the name")
  expect_refused("task t urgent", "a task needs on INTERRUPT or on QUEUE")
  expect_refused("task t urgent on axle", "no interrupt or queue axle is declared above")
  expect_refused("task t urgent on tick", "tick has no urgent handler to wake this task")
  expect_refused("task t urgent on wheel priority -1", "a priority is a whole number, 0 or more")
  expect_refused("task t urgent on wheel", "task t has no end")
  expect_refused("task t urgent on wheel\nend\ntask t urgent on wheel", "t is already declared")
}

test "mistakes in queues and their readers" {
  expect_refused(
    "queue q holds " + each("0", "-1", "+1", "1.5", "2ms", "overwrite", "9223372036854775808"),
    "q has to hold a whole number of messages, from 1 to 9223372036854775807",
  )
  expect_refused(
    "queue q " + each("", "2", "holds", "holds 2 drop", "overwrite holds 2", "holds 2 overwrite 1"),
    "expected queue q holds N [overwrite]",
  )
  expect_refused("queue wheel holds 1", "wheel is already declared")
  expect_refused("queue q holds 1\nqueue q holds 1", "q is already declared")
  expect_refused("queue q holds 1\ninterrupt q urgent 1us", "q is already declared")
  expect_refused("task t urgent on wheel\nend\nqueue q holds 1", "queue q has no reader")
  expect_refused(
    "queue q holds 1\ntask a urgent on q\nend\ntask b ordinary on q",
    "queue q already has a reader",
  )
}

test "mistakes in steps" {
  task = "task t urgent on wheel\n"
  expect_refused(
    task + each("jump", "mask tick\nunmask tick"),
    "expected compute TIME, call SERVICE, send QUEUE, mask [INTERRUPT], unmask or end",
  )
  expect_refused(task + "call print", "no service print is declared above")
  expect_refused(task + "send notes", "no queue notes is declared above")
  expect_refused(task + "send wheel", "no queue wheel is declared above")
  expect_refused(task + "unmask", "this task hasn't masked")
  expect_refused(task + "mask\nmask", "this task has already masked")
  expect_refused(task + "mask\nend", "unmask before the end")
  expect_refused(task + "mask\ncall grip", "unmask before calling an urgent service")
  expect_refused(
    "task t ordinary on tick\ncall grip",
    "an ordinary task can't call an urgent service",
  )
}

test "a named mask needs one interrupt" {
  task = "queue notes holds 1\ntask t urgent on wheel\n"
  name = each("tape", "notes", "log", "t")
  expect_refused(task + "mask {name}", "no interrupt {name} is declared above")
  expect_refused(task + "mask tick wheel", "mask takes one name at most: tick wheel")
  expect_refused(task + "mask tick tick", "mask takes one name at most: tick tick")
}

test "what's refused with a plain mask is refused with a named one" {
  task = "task t urgent on wheel\n" + each("mask\n", "mask tick\n", "mask wheel\n")
  expect_refused(task + each("mask", "mask tick", "mask wheel"), "this task has already masked")
  expect_refused(task + "end", "unmask before the end")
  expect_refused(task + "call grip", "unmask before calling an urgent service")
  expect_refused(task + "unmask\nunmask", "this task hasn't masked")
}

test "an ordinary task can't send to an urgent reader, whichever is declared first" {
  sender = "task clerk ordinary on tick\nsend q\nend\n"
  reader = "task route urgent on q\nend\n"
  message = "an ordinary task can't send to q, which has an urgent reader"
  start = declarations + "queue q holds 1\n"
  expect parse(start + sender + reader) fails InvalidLine { number: 7, message }
  expect parse(start + reader + sender) fails InvalidLine { number: 9, message }
}

type QueueNumber = Int where 0 <= it < 5

// Whether a message in one queue could lead to one in another, by at most `hops` sends.
fn leads(
  sends: [(QueueNumber, QueueNumber)],
  from: QueueNumber,
  to: QueueNumber,
  hops: Int,
) -> Bool {
  if from == to or hops == 0 { return from == to }
  any next in 0..5 { sends.has((from, next)) and leads(sends, next, to, hops - 1) }
}

test "a loop of queues is refused at one of its sends, and nothing else is" (
  sends: List<(QueueNumber, QueueNumber)>,
) {
  var lines = List.filled_by(5, queue => "queue q{queue} holds 1"), faults = List<InvalidLine>()
  for queue in 0..5 {
    lines.push("task t{queue} urgent on q{queue} priority {queue % 2}")
    for (_, to) in sends.filter(((from, _)) => from == queue) {
      lines.push("send q{to}")
      message = "queues can't form a loop, and a send to q{to} leads back to this task"
      if leads(sends, to, queue, hops: 4) {
        faults.push(InvalidLine { number: lines.size, message })
      }
    }

    lines.push("end")
  }

  _ = parse(lines.join("\n")) catch mistake {
    expect faults.has(mistake)
    return
  }

  expect faults.is_empty()
}

test "a damaged script is read or refused, and never crashes" (position: u16, byte: u8?) {
  tasks = "task t urgent on wheel priority 3\nmask\nsend q\nunmask\nend\ntask r ordinary on q\nend"
  var text = copy (declarations + "queue q holds 2 overwrite\n" + tasks).bytes
  at = Int(position) % text.size
  if byte is some(new_byte) { text[at] = new_byte } else { text.truncate(at) }
  _ = parse(text.utf8_lossy()) catch mistake {
    expect mistake.number >= 1
    return
  }
}
