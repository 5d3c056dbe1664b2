import ./model
import ./parser
import ./yards { Pair, Yard, each_small_yard, small_yard }

// Runs a script on events, and returns every notice with its time.
fn timeline(script: Str, events: [(Nanos, InterruptId)]) -> List<(Nanos, Notice)> {
  var machine = Machine(parser.parse(script)), notices = List<(Nanos, Notice)>()
  for (time, interrupt) in events {
    machine.deliver(time, interrupt, (state, notice) => notices.push((state.now, notice)))
  }

  machine.drain((state, notice) => notices.push((state.now, notice)))
  notices
}

fn times_of(wanted: Notice, notices: [(Nanos, Notice)]) -> List<Nanos> {
  notices.filter(((_, notice)) => notice == wanted).map(((time, _)) => time)
}

const wheel = 0
const disk = 1
const key = 2

// The task payroll masks for 100ns, from 1ns after a key is pressed.
const office = """
  interrupt wheel urgent 2ns
  interrupt disk ordinary 3ns
  interrupt key ordinary 1ns
  service grip urgent 5ns
  service log ordinary 7ns
  task payroll ordinary on key
    mask
    compute 100ns
    unmask
  end

  """

test "an urgent handler and its task run at once, in the middle of a masked section" {
  script = office + "task brake urgent on wheel priority 1\ncall grip\nend"
  notices = timeline(script, [(0, key), (50, wheel)])
  expect times_of(:started(:urgent, wheel), notices) == [50]
  expect times_of(:finished(0), notices) == [57]
  expect times_of(:unmasked(1), notices) == [108]
}

test "deferred events are replayed in the order declared, before the task goes on" {
  notices = timeline(office, [(0, key), (10, disk), (20, key), (30, disk), (30, disk)])
  expect times_of(:started(:ordinary, disk), notices) == [101, 104, 107]
  expect times_of(:started(:ordinary, key), notices) == [0, 110]
  expect times_of(:finished(0), notices) == [111, 211]
}

test "a task that strays waits behind the mask, and comes back for an urgent service" {
  script = office + "task weigh urgent on wheel priority 1\ncall log\ncall grip\ncall log\nend"
  notices = timeline(script, [(0, key), (50, wheel)])
  expect notices.filter(((_, notice)) => notice is :crossed(_, _, _)) == [
    (52, :crossed(0, :ordinary, 0)),
    (110, :crossed(0, :urgent, 1)),
    (115, :crossed(0, :ordinary, 2)),
    (122, :crossed(0, :urgent, 3)),
  ]
  expect times_of(:finished(0), notices) == [122]
}

test "an urgent task that masks has strayed, and can't hold off an urgent handler" {
  script = office + "task rogue urgent on wheel priority 1\nmask\ncompute 20ns\nunmask\nend"
  notices = timeline(script, [(0, wheel), (10, wheel)])
  expect times_of(:crossed(0, :ordinary, 0), notices) == [2, 24]
  expect times_of(:started(:urgent, wheel), notices) == [0, 10]
}

test "masking an interrupt by name holds back its ordinary handler, and not its urgent work" {
  script = """
    interrupt wheel urgent 2ns ordinary 3ns
    interrupt key ordinary 1ns
    task brake urgent on wheel
      compute 5ns
    end
    task payroll ordinary on key
      mask wheel
      compute 100ns
      unmask
    end
    """
  notices = timeline(script, [(0, 1), (50, wheel)])
  expect times_of(:started(:urgent, wheel), notices) == [50]
  expect times_of(:finished(0), notices) == [57]
  expect times_of(:started(:ordinary, wheel), notices) == [108]
  expect times_of(:finished(1), notices) == [111]
}

test "naming an interrupt with no ordinary handler defers nothing, but keeps other tasks out" {
  script = office + """
    task quiet ordinary on disk
      mask wheel
      compute 20ns
      unmask
    end
    """
  notices = timeline(script, [(0, disk), (5, wheel), (10, key)])
  expect times_of(:started(:urgent, wheel), notices) == [5]
  expect times_of(:started(:ordinary, key), notices) == [10]
  expect times_of(:unmasked(1), notices) == [26] and times_of(:masked(0, :all), notices) == [26]
}

test "a job whose work ends just as an event arrives has finished" {
  script = office + "task brake urgent on wheel priority 1\ncall grip\nend"
  expect times_of(:finished(0), timeline(script, [(0, wheel), (7, wheel)])) == [7, 14]
}

test "an ordinary event doesn't hold a job back until after the next urgent one" {
  script = office + "task count urgent on wheel priority 1\nend"
  expect times_of(:finished(0), timeline(script, [(0, wheel), (2, wheel)])) == [2, 4]
  expect times_of(:finished(0), timeline(script, [(0, wheel), (1, disk), (2, wheel)])) == [2, 4]
}

test "events that arrive together are served in the order declared, whichever is listed first" {
  script = "interrupt a urgent 2ns\ninterrupt b urgent 2ns"
  notices = timeline(script, [(5, 1), (5, 0)])
  expect times_of(:started(:urgent, 0), notices) == [5]
  expect times_of(:started(:urgent, 1), notices) == [7]
}

test "a send goes through under a mask, and a message's place is free once it's taken" {
  script = office + """
    queue notes holds 1
    task brake urgent on wheel priority 2
      send notes
    end
    task logger ordinary on notes priority 1
      call log
    end
    """
  notices = timeline(script, [(0, key), (10, wheel), (20, wheel), (108, wheel)])
  expect times_of(:sent(0, 0, 0, :queued), notices) == [12, 110]
  expect times_of(:sent(0, 0, 0, :dropped), notices) == [22]
  expect times_of(:finished(0), notices) == [12, 22, 110]
  expect times_of(:read(0), notices) == [105, 114]
}

test "an urgent reader preempts a sender that has strayed and masked" {
  script = office + """
    queue orders holds 1
    task rogue urgent on wheel priority 2
      mask
      send orders
      unmask
    end
    task switch urgent on orders priority 1
      call grip
    end
    """
  notices = timeline(script, [(0, wheel)])
  expect times_of(:read(0), notices) == [2]
  expect times_of(:finished(1), notices) == [7] and times_of(:unmasked(0), notices) == [7]
}

test "work that would run past the largest time fails" {
  script = "interrupt a urgent 10ns"
  expect times_of(:handled(:urgent, 0), timeline(script, [(Int.max_value() - 10, 0)]))
    == [Int.max_value()]
  expect timeline(script, [(Int.max_value() - 9, 0)]) fails OutOfTime {}
}

test "no handler starts at the largest time, even one that takes no time" {
  script = "interrupt a urgent 0ns"
  last = Int.max_value()
  expect times_of(:handled(:urgent, 0), timeline(script, [(last - 1, 0)])) == [last - 1]
  expect timeline(script, [(last, 0)]) fails OutOfTime {}
}

fn Yard.timeline(self) -> List<(Nanos, Notice)> {
  timeline(
    @script(),
    model.arrivals(self).map(((time, interrupt)) => (Nanos(time), InterruptId(interrupt))),
  )
}

// Words a notice as the model does.
fn describe(script: Script, notice: Notice) -> Text {
  match notice {
    :arrived(interrupt) => "i{interrupt} arrived"
    :started(kernel, interrupt) => "i{interrupt} started {kernel.name}"
    :handled(kernel, interrupt) => "i{interrupt} handled {kernel.name}"
    :masked(task, :all) => "{script.tasks[task].name} masked"
    :masked(task, :only(interrupt)) => "{script.tasks[task].name} masked i{interrupt}"
    :unmasked(task) => "{script.tasks[task].name} unmasked"
    :crossed(task, to, step) =>
      "{script.tasks[task].name} crossed to {to.name} for {script.tasks[task].steps[step].call}"
    :sent(task, _, queue, fate) => "{script.tasks[task].name} sent to q{queue}: {fate.name}"
    :read(queue) => "q{queue} was read"
    :finished(task) => "{script.tasks[task].name} finished"
  }
}

test "the machine does just what the plain model does" (seed: u32) {
  yard = each_small_yard(seed).with_timers_stopped()
  script = parser.parse(yard.script())
  expect yard.timeline().map(((time, notice)) => "{time}: {describe(script, notice)}")
    == model.run(yard).log
}

fn Yard.urgent_handlers(self) -> List<(Nanos, Notice)> {
  @timeline().filter(((_, notice)) => notice is :started(:urgent, _) | :handled(:urgent, _))
}

test "urgent handlers run at the same times as on a computer with no tasks" (seed: u32) {
  yard = each_small_yard(seed)
  var bare = Yard { ..yard, tasks: [], queues: [] }
  for edit times in bare.handlers {
    times.ordinary = if times.urgent is none { 0 } else { none }
  }

  expect yard.urgent_handlers() == bare.urgent_handlers()

  // Nor do the events that are only passed on make any difference to the rest.
  with_handlers = yard.urgent_handlers().filter(((_, notice)) => {
    notice is :started(_, interrupt) | :handled(_, interrupt)
      and yard.handlers[interrupt].urgent is not none
  })

  expect with_handlers == bare.without_ordinary_events().urgent_handlers()
}

test "if no task strays, urgent jobs end at the same times with no ordinary work" (seed: u32) {
  yard = small_yard(seed, each(:plain, :named_masks)).without_strays()
  urgent = yard.tasks.filter(task => task.home == :urgent)
  ordinary = yard.tasks.filter(task => task.home == :ordinary)
  ends = Yard { ..yard, tasks: urgent + ordinary }.urgent_job_ends()
  expect ends == Yard { ..yard, tasks: urgent }.urgent_job_ends()
  expect ends == Yard { ..yard, tasks: urgent }.without_ordinary_events().urgent_job_ends()
}

test "a send to an ordinary reader never moves an urgent job, however slow or masked the reader is" (
  seed: u32,
) {
  yard = small_yard(seed, each(:queues, :queues_and_named_masks)).without_strays()
  var bare = copy yard
  for edit task in bare.tasks {
    if task.home == :ordinary { task.ops = [:end] }
    task.ops.retain(op => op is not :send(queue) or yard.tasks[yard.reader(queue)].home == :urgent)
  }

  expect yard.urgent_job_ends() == bare.urgent_job_ends()
}

// Ticks become events, so that they don't depend on which event is the last.
fn Yard.without_ordinary_events(self) -> Yard {
  Yard {
    ..self,
    handlers: @handlers.map(times => Pair<Int?> { urgent: times.urgent else 0, ordinary: none }),
    timers: @timers.map(_ => none),
    events: model.arrivals(self)
      .filter(((_, interrupt)) => @handlers[interrupt].urgent is not none),
  }
}

fn Yard.urgent_job_ends(self) -> List<(Nanos, Text)> {
  tasks = parser.parse(@script()).tasks
  @timeline().filter_map(((time, notice)) => {
    :finished(id) = notice else return none
    if tasks[id].home == :urgent { (time, tasks[id].name) } else { none }
  })
}
