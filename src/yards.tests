// Random scripts and events, for tests. They're busy, so that ties and backlogs are common.
import random { Rng }

// These are not the program's Kernel and PerKernel, since the plain model shares no code with it.
pub type YardKernel = urgent | ordinary
pub data Pair<T> { urgent: T, ordinary: T }

pub fn Pair.of(self, kernel: YardKernel) -> edit T {
  match kernel {
    :urgent => @urgent
    :ordinary => @ordinary
  }
}

pub type Op =
  | compute(Int)
  | call(kernel: YardKernel, time: Int)
  | send(queue: Int)
  | mask(interrupt: Int?)  // none for a plain mask
  | unmask
  | end

pub type Cause = event(interrupt: Int) | message(queue: Int)

pub data YardTask { home: YardKernel, cause: Cause, priority: Int, deadline: Int?, ops: List<Op> }

pub data YardTimer { from: Int?, period: Int }

pub data YardQueue { holds: Int, overwrites: Bool }

// Interrupts are named i0, i1…, queues q0, q1… and tasks t0, t1…. Each event is a time and an
// interrupt.
pub data Yard {
  handlers: List<Pair<Int?>>,
  timers: List<YardTimer?>,
  tasks: List<YardTask>,
  events: List<(Int, Int)>,
  until: Int?,
  queues: List<YardQueue> = [],
}

const longest_service = 6

// Every kind of random yard. Each has timers, plain masks and strays, and the columns say what
// else.
pub table YardKind       | has_events: Bool | has_queues: Bool | has_named_masks: Bool {
  plain                  | true             | false            | false
  queues                 | true             | true             | false
  named_masks            | true             | false            | true
  queues_and_named_masks | true             | true             | true
  no_events              | false            | false            | false
}

// Runs the calling test once for each kind.
pub fn each_small_yard(seed: Int) -> Yard { small_yard(seed, each(YardKind.all)) }

pub fn small_yard(seed: Int, kind: YardKind) -> Yard {
  var rng = random.new(seed)
  sizes = Sizes { interrupts: 1 + rng.below(4), tasks: rng.below(6), events: rng.below(30) }
  plain_yard(sizes, timer_chance: 0.25, edit rng).of_kind(kind, seed)
}

// Returns a yard whose interrupts and tasks both fill more than one word of a bitmap.
pub fn large_yard(seed: Int, kind: YardKind) -> Yard {
  var rng = random.new(seed)
  sizes = Sizes { interrupts: 65 + rng.below(80), tasks: 65 + rng.below(80), events: 150 }
  plain_yard(sizes, timer_chance: 0.03, edit rng).of_kind(kind, seed)
}

fn Yard.of_kind(take self, kind: YardKind, seed: Int) -> Yard {
  if not kind.has_events { @events.clear() }
  if kind.has_queues { @add_queues(seed) }
  if kind.has_named_masks { @name_masks(seed) }
  self
}

// Adds some queues and their readers, and sends all over the tasks.
fn Yard.add_queues(edit self, seed: Int) {
  var rng = random.new(-1 - seed)
  for queue in 0..1 + rng.below(4 + @tasks.size / 8) {
    holds = if rng.chance(0.2) { 1_000_000_000_000 } else { 1 + rng.below(3) }
    @queues.push(YardQueue { holds, overwrites: rng.chance(0.5) })
    reader = random_task(home: random_kernel(edit rng), cause: :message(queue), edit rng)
    @tasks.insert(rng.below(@tasks.size + 1), reader)
  }

  // A reader only sends to the queues that follow its own in this list, so there's no loop.
  var order = List.filled_by(@queues.size, queue => queue)
  rng.shuffle(edit order)
  reader_homes = List.filled_by(@queues.size, queue => @tasks[@reader(queue)].home)
  for edit task in @tasks {
    first = if task.cause is :message(own) { (order.find(own) else panic("lost")) + 1 } else { 0 }
    targets =
      order[first..].filter(queue => task.home == :urgent or reader_homes[queue] == :ordinary)
    for _ in 0..rng.below(3) {
      target = rng.choice(targets) else break
      task.ops.insert(rng.below(task.ops.size), :send(target))
    }
  }
}

// Puts a name on most of the masks. Half of those are of a timer, if there is one, so that they
// hold something back even among many interrupts.
fn Yard.name_masks(edit self, seed: Int) {
  var rng = random.new(seed + (1 << 32))
  interrupts = List.filled_by(@handlers.size, interrupt => interrupt)
  timers = interrupts.filter(interrupt => @timers[interrupt] is not none)
  for edit task in @tasks {
    for edit op in task.ops {
      if op is not :mask(_) or rng.chance(0.25) { continue }
      is_timer = not timers.is_empty() and rng.chance(0.5)
      op = :mask(if is_timer { rng.choice(timers) } else { rng.choice(interrupts) })
    }
  }
}

// Returns the yard without the steps that would take an urgent task into the ordinary kernel.
pub fn Yard.without_strays(take self) -> Yard {
  for edit task in @tasks {
    if task.home == :urgent {
      task.ops.retain(op => op is :compute(_) | :call(:urgent, _) | :send(_) | :end)
    }
  }

  self
}

// Returns `until`, or else the time of the last event, or else 0.
pub fn Yard.end_of_input(self) -> Int { @until else @events.last()?.0 else 0 }

// Returns the yard with an `until`, so that no tick comes after its input ends.
pub fn Yard.with_timers_stopped(take self) -> Yard {
  @until = @end_of_input()
  self
}

pub fn Yard.reader(self, queue: Int) -> Int {
  @tasks.find_where(task => task.cause == :message(queue)) else panic("it has no reader")
}

data Sizes { interrupts: Int, tasks: Int, events: Int }

fn plain_yard(sizes: Sizes, timer_chance: F64, edit rng: Rng) -> Yard {
  handlers = List.filled_by(sizes.interrupts, _ => random_handlers(edit rng))
  tasks = List.filled_by(sizes.tasks, _ => task_on_interrupt(handlers, edit rng))
  longest_gap = 1 + rng.below(30)
  var events = List<(Int, Int)>(), time = 0
  for _ in 0..sizes.events {
    time += rng.below(longest_gap + 1)
    events.push((time, rng.below(handlers.size)))
  }

  timers = handlers.map(_ => random_timer(timer_chance, edit rng))
  Yard { handlers, timers, tasks, events, until: random_until(time, edit rng) }
}

fn random_timer(chance: F64, edit rng: Rng) -> YardTimer? {
  if not rng.chance(chance) { return none }
  from: Int? = if rng.chance(0.5) { rng.below(60) } else { none }
  YardTimer { from, period: 1 + rng.below(60) }
}

// It may be before the last event, at it or after it.
fn random_until(last_event: Int, edit rng: Rng) -> Int? {
  match rng.below(6) {
    0 => rng.below(last_event + 1)
    1 => last_event
    2 => last_event + rng.below(100)
    else => none
  }
}

fn random_kernel(edit rng: Rng) -> YardKernel { YardKernel.all[rng.below(2)] }

fn random_handlers(edit rng: Rng) -> Pair<Int?> {
  var times = Pair<Int?> { urgent: rng.below(4), ordinary: rng.below(4) }
  if rng.chance(0.6) { times.of(random_kernel(edit rng)) = none }
  times
}

fn task_on_interrupt(handlers: [Pair<Int?>], edit rng: Rng) -> YardTask {
  interrupt = rng.below(handlers.size)
  var home = random_kernel(edit rng)
  if handlers[interrupt].of(home) is none {
    home = if home == :urgent { :ordinary } else { :urgent }
  }

  random_task(home, :event(interrupt), edit rng)
}

fn random_task(home: YardKernel, cause: Cause, edit rng: Rng) -> YardTask {
  var ops = List<Op>(), is_masked = false
  for _ in 0..rng.below(7) {
    match rng.below(4) {
      0 => {
        ops.push(if is_masked { :unmask } else { :mask(none) })
        is_masked = not is_masked
      }
      1 if home == :urgent and not is_masked =>
        ops.push(:call(:urgent, rng.below(longest_service + 1)))
      2 => ops.push(:call(:ordinary, rng.below(longest_service + 1)))
      else => ops.push(:compute(rng.below(12)))
    }
  }

  if is_masked { ops.push(:unmask) }
  ops.push(:end)
  deadline: Int? = if rng.chance(0.8) { rng.below(40) } else { none }
  YardTask { home, cause, priority: rng.below(3), deadline, ops }
}

pub fn Op.text(self) -> Text {
  match self {
    :compute(time) => "compute {time}ns"
    :call(kernel, time) => "call {kernel.name}{time}"
    :send(queue) => "send q{queue}"
    :mask(none) => "mask"
    :mask(some(interrupt)) => "mask i{interrupt}"
    :unmask => "unmask"
    :end => "end"
  }
}

// Writes a time as the command should. No yard runs for as long as a second.
pub fn time_text(time: Int) -> Text {
  require time < 1_000_000_000

  if time >= 1_000_000 { return "{F64(time) / 1_000_000.0}ms" }
  if time < 1000 { "{time}ns" } else { "{F64(time) / 1000.0}us" }
}

pub fn Yard.events_file(self) -> Text {
  @events.map(((time, interrupt)) => "{time}ns i{interrupt}\n").join("")
}

// Returns where one of a task's steps is in the script.
pub fn Yard.line_number(self, task: Int, step: Int) -> Int {
  declarations = @handlers.size + 2 * (longest_service + 1) + @queues.size
  declarations + @tasks[..task].sum(earlier => 1 + earlier.ops.size) + 2 + step
}

pub fn Yard.script(self) -> Text {
  var text = ""
  for interrupt, times in @handlers {
    text += "interrupt i{interrupt}"
    for kernel in YardKernel.all {
      if times.of(kernel) is some(time) { text += " {kernel.name} {time}ns" }
    }

    if @timers[interrupt] is some(timer) {
      text += " every {timer.period}ns"
      if timer.from is some(time) { text += " from {time}ns" }
    }

    text += "\n"
  }

  for kernel in YardKernel.all {
    name = kernel.name
    for time in 0..=longest_service { text += "service {name}{time} {name} {time}ns\n" }
  }

  for id, queue in @queues {
    text += "queue q{id} holds {queue.holds}{if queue.overwrites { " overwrite" } else { "" }}\n"
  }

  for id, task in @tasks {
    source = match task.cause {
      :event(interrupt) => "i{interrupt}"
      :message(queue) => "q{queue}"
    }

    text += "task t{id} {task.home.name} on {source} priority {task.priority}"
    if task.deadline is some(time) { text += " deadline {time}ns" }
    text += "\n"
    for op in task.ops { text += "{op.text()}\n" }
  }

  text
}
