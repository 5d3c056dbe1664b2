// Times what the machine does. The kernels only count their events, so this keeps the arrival time
// of each one that's still in the machine. One interrupt's events are served in the order they
// came. It does the same for the messages in each queue.
import ./arrivals { Arrivals }
import ./kernel { Kernel, PerKernel }
import ./machine { History, Machine, Notice, all_sends, sends }
import ./messages { Message, Messages }
import ./nanos { Nanos }
import ./script { Fate, InterruptId, QueueId, Script, Task, TaskId }

// A summary of some lengths of time.
pub type Times {
  pub readonly count: Size = 0,
  pub readonly best: Nanos = Int.max_value(),
  pub readonly worst: Nanos = 0,
  pub readonly latest: Nanos = 0,
  total: i128 = 0,
}

fn Times.add(edit self, time: Nanos) {
  @count += 1
  @best = min(@best, time)
  @worst = max(@worst, time)
  @latest = time
  @total += time
}

// This is rounded down to a whole nanosecond.
pub fn Times.mean(self) -> Nanos {
  require @count > 0

  Nanos(@total / @count)
}

// What one kernel did with one interrupt.
pub data HandlerTally {
  received: Size = 0,
  deferred: Size = 0,  // received under a mask that holds it back
  most_waiting: Size = 0,
  waits: Times = Times {},  // from an event's arrival until its handler starts
  waiting: Arrivals = Arrivals(),
}

pub data TaskTally {
  responses: Times = Times {},  // from an event's arrival until its job ends
  missed: Size = 0,
  strays: Size = 0,
  jobs: Arrivals = Arrivals(),  // A reader only has the one that's under way.
}

pub data QueueTally {
  sent: Size = 0,
  dropped: Size = 0,
  overwritten: Size = 0,
  most_waiting: Size = 0,
  waits: Times = Times {},  // from a message's send until it's taken
  waiting: Messages = Messages(),
}

pub type Tally {
  pub readonly handlers: List<PerKernel<HandlerTally>>,
  pub readonly tasks: List<TaskTally>,
  pub readonly queues: List<QueueTally>,
  being_handled: PerKernel<Nanos> = PerKernel { urgent: 0, ordinary: 0 },
  pub readonly heard: History = proof_only([]),
}

// The columns Handled, Jobs, Strays, Sent, Read, Dropped and Overwritten count just what has been
// heard.
pub spec fn Tally.has_exact_counts(self) -> Bool {
  are_handlers_exact = every interrupt in 0..@handlers.size, kernel: Kernel {
    @handlers[interrupt].of(kernel).waits.count == @heard.count_of(:started(kernel, interrupt))
  }

  are_queues_exact = every id, queue in @queues {
    queue.sent == all_sends(@heard, id)
      and queue.waits.count == @heard.count_of(:read(id))
      and queue.dropped == sends(@heard, id, :dropped)
      and queue.overwritten == sends(@heard, id, :overwrote)
  }

  are_handlers_exact and are_queues_exact and every id, task in @tasks {
    task.responses.count == @heard.count_of(:finished(id))
      and task.strays
        == @heard.count(notice => notice is :crossed(mover, :ordinary, _) and mover == id)
  }
}

pub fn Tally.new(script: Script) -> Tally {
  claim result.heard.is_empty() and result.has_exact_counts()

  handler = PerKernel { urgent: HandlerTally {}, ordinary: HandlerTally {} }
  Tally {
    handlers: List.filled(script.interrupts.size, handler),
    tasks: List.filled(script.tasks.size, TaskTally {}),
    queues: List.filled(script.queues.size, QueueTally {}),
  }
}

// Takes note of what has just happened.
pub fn Tally.record(edit self, machine: Machine, notice: Notice) {
  claim @heard == old @heard + [notice]
  claim if (old self).has_exact_counts() { @has_exact_counts() }

  @heard = proof_only(@heard + [notice])
  match notice {
    :arrived(interrupt) => @handlers[interrupt].urgent.receive(machine.now, is_deferred: false)
    :started(kernel, interrupt) => @start_handler(kernel, interrupt, machine.now)
    :handled(kernel, interrupt) => @finish_handler(kernel, interrupt, machine)
    :crossed(task, :ordinary, _) => @tasks[task].strays += 1
    :sent(task, _, queue, fate) => {
      origin = @tasks[task].jobs.first() else panic("a task only sends in a job")
      @queues[queue].receive(Message { origin, sent_at: machine.now }, fate)
    }
    :read(queue) => @read_message(queue, machine)
    :finished(task) => @finish_job(task, machine)
    :crossed(_, :urgent, _) | :masked(_, _) | :unmasked(_) => {}
  }
}

fn HandlerTally.receive(edit self, arrival: Nanos, is_deferred: Bool) {
  @waiting.push(arrival)
  @received += 1
  @deferred += Int(is_deferred)
  @most_waiting = max(@most_waiting, @waiting.size)
}

fn Tally.start_handler(edit self, kernel: Kernel, interrupt: InterruptId, now: Nanos) {
  edit handler = @handlers[interrupt].of(kernel)
  arrival = handler.waiting.pop() else panic("a handler only starts for an event")
  @being_handled.of(kernel) = arrival
  handler.waits.add(now - arrival)
}

fn Tally.finish_handler(edit self, kernel: Kernel, interrupt: InterruptId, machine: Machine) {
  arrival = @being_handled.of(kernel)
  declared = machine.script.interrupts[interrupt]
  for task in declared.wakes.of(kernel) { @tasks[task].jobs.push(arrival) }
  if kernel == :urgent and declared.has_handler(:ordinary) {
    @handlers[interrupt].ordinary.receive(arrival, is_deferred: machine.defers(interrupt))
  }
}

fn QueueTally.receive(edit self, message: Message, fate: Fate) {
  // Only the oldest message is ever overwritten, and the rest keep their order.
  claim is_after_send(@waiting.origins, old @waiting.origins, message.origin, fate)
  claim is_after_send(@waiting.send_times, old @waiting.send_times, message.sent_at, fate)

  match fate {
    :queued => @waiting.push(message)
    :overwrote => {
      _ = @waiting.pop() else panic("only a full queue is overwritten")
      @waiting.push(message)
      @overwritten += 1
    }
    :dropped => @dropped += 1
  }

  @sent += 1
  @most_waiting = max(@most_waiting, @waiting.count())
}

spec fn is_after_send(after: Arrivals, before: Arrivals, time: Nanos, fate: Fate) -> Bool {
  match fate {
    :queued => after.times() == before.times() + [time]
    :overwrote => before.times().size > 0 and after.times() == before.times()[1..] + [time]
    :dropped => after.times() == before.times()
  }
}

fn Tally.read_message(edit self, id: QueueId, machine: Machine) {
  edit queue = @queues[id]
  message = queue.waiting.pop() else panic("only a message that's waiting is read")
  @tasks[machine.script.queues[id].reader].jobs.push(message.origin)
  queue.waits.add(machine.now - message.sent_at)
}

fn Tally.finish_job(edit self, id: TaskId, machine: Machine) {
  edit task = @tasks[id]
  arrival = task.jobs.pop() else panic("a job only runs for an event")
  response = machine.now - arrival
  task.responses.add(response)
  task.missed += Int(is_late(machine.script.tasks[id], response))
}

// A job that ends just at its deadline is on time.
pub fn is_late(task: Task, response: Nanos) -> Bool {
  task.deadline is some(deadline) and response > deadline
}

pub fn Tally.missed(self) -> Int { @tasks.sum(task => task.missed) }

pub fn Tally.dropped(self) -> Int { @queues.sum(queue => queue.dropped) }
