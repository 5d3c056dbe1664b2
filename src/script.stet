// What a script describes: a computer's interrupts and queues, and the tasks that they wake.
import ./kernel { Kernel, PerKernel }
import ./nanos { Nanos }

// An interrupt's position in `Script.interrupts`. Lower ones are served first.
pub type InterruptId = Size

// A task's position in `Script.tasks`. Lower ones run first.
pub type TaskId = Size

// A queue's position in `Script.queues`.
pub type QueueId = Size

pub type Script {
  pub readonly interrupts: List<Interrupt>,
  pub readonly queues: List<Queue>,
  pub readonly tasks: List<Task>,
} where has_one_reader_each(queues, tasks)
  // A handler wakes each task that's declared on its interrupt and in its kernel once, and no
  // other.
  claim every interrupt in 0..@interrupts.size, kernel: Kernel, id: TaskId {
    @interrupts[interrupt].wakes.of(kernel).count_of(id)
      == Int(id < @tasks.size and @tasks[id].is_on(kernel, interrupt))
  }

// A queue's `reader` is declared on it, and no other task is.
fn has_one_reader_each(queues: [Queue], tasks: [Task]) -> Bool {
  are_readers_on_them = every id, queue in queues {
    queue.reader < tasks.size and tasks[queue.reader].source == :queue(id)
  }

  are_readers_on_them and every id, task in tasks {
    task.source is not :queue(queue) or queues.get(queue)?.reader == id
  }
}

// Puts the tasks in the order in which they run, and tells each interrupt and queue which ones it
// wakes.
pub fn Script.new(
  take interrupts: List<Interrupt>,
  take queues: List<Queue>,
  take tasks: List<Task>,
) -> Script {
  claim is_permutation(result.tasks, old tasks)
  claim every id in 1..result.tasks.size {
    result.tasks[id - 1].priority >= result.tasks[id].priority
  }

  tasks.sort_by(task => -task.priority)
  for edit interrupt in interrupts { interrupt.wakes = PerKernel { urgent: [], ordinary: [] } }
  for id, task in tasks {
    invariant every interrupt in 0..interrupts.size, kernel: Kernel, other: TaskId {
      interrupts[interrupt].wakes.of(kernel).count_of(other)
        == Int(other < id and tasks[other].is_on(kernel, interrupt))
    }

    match task.source {
      :interrupt(interrupt) => interrupts[interrupt].wakes.of(task.home).push(TaskId(id))
      :queue(queue) => queues[queue].reader = id
    }
  }

  Script { interrupts, queues, tasks }
}

pub spec fn Script.has_ordinary_handler(self, interrupt: InterruptId) -> Bool {
  @interrupts.get(interrupt)?.handler_time.ordinary is not none
}

pub data Interrupt {
  name: Text,
  handler_time: PerKernel<Nanos?>,  // none if that kernel has no handler for it
  timer: Timer?,
  wakes: PerKernel<List<TaskId>> = PerKernel { urgent: [], ordinary: [] },
}

pub fn Interrupt.has_handler(self, kernel: Kernel) -> Bool { @handler_time.of(kernel) is not none }

// A timer with no `from` starts at 0.
pub data Timer { from: Nanos?, period: Nanos } where period > 0

// How many messages may wait in a queue.
pub type Capacity = Int where it >= 1

pub data Queue { name: Text, holds: Capacity, overwrites: Bool, reader: TaskId = 0 }

// What a send does with its message. `overwrote` means that the oldest one made way for it.
pub type Fate = queued | overwrote | dropped

pub fn Queue.fate(self, waiting: Size) -> Fate {
  if waiting < @holds { :queued } else if @overwrites { :overwrote } else { :dropped }
}

pub type Source = interrupt(InterruptId) | queue(QueueId)

// A task runs its steps once for each event or message from its source. Such a run is a job.
pub data Task {
  name: Text,
  home: Kernel,
  source: Source,
  priority: Int,
  deadline: Nanos?,
  steps: List<Step> = [],  // The last one is an `end`, and no other is.
}

pub spec fn Task.is_on(self, kernel: Kernel, interrupt: Int) -> Bool {
  @home == kernel and @source is :interrupt(own) and own == interrupt
}

// `call` is how a report names the step.
pub data Step { action: Action, call: Text, line_number: Int }

// The interrupts whose ordinary handlers may not start.
pub type Mask = all | only(InterruptId)

pub type Action =
  | compute(Nanos)
  | service(Kernel, Nanos)
  | send(QueueId)
  | mask(Mask)
  | unmask
  | end

// Returns the kernel that a task has to be in for this action, or none if either will do. At its
// end a task waits for its next event, which is a service of its home kernel.
pub fn Action.kernel(self, home: Kernel) -> Kernel? {
  match self {
    :compute(_) | :send(_) => none
    :service(kernel, _) => kernel
    :mask(_) | :unmask => Kernel.ordinary
    :end => home
  }
}
