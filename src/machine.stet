// The processor, and the two kernels that share it. Like a real kernel, it keeps no history, except
// in proofs. It says what happens as notices, and whoever listens can time them.
//
// The rules that it's proved to keep are spelled out in rules/, with a file for each subject.
import ./kernel { Kernel, PerKernel }
import ./nanos { Nanos }
import ./pipeline { Pipeline }
import ./scheduler { Scheduler }
import ./script { Action, Fate, InterruptId, Mask, QueueId, Script, TaskId }

part rules/terms
part rules/turns
part rules/urgent
part rules/masks
part rules/counts
part rules/queues
part rules/crossings

pub type Notice =
  | arrived(InterruptId)
  | started(Kernel, InterruptId)  // a handler
  | handled(Kernel, InterruptId)
  | masked(TaskId, Mask)
  | unmasked(TaskId)
  | crossed(task: TaskId, to: Kernel, step: Size)
  | sent(task: TaskId, step: Size, queue: QueueId, fate: Fate)
  | read(QueueId)     // Its reader took the oldest message.
  | finished(TaskId)  // a job

// Notices in the order that they were given. Only proofs have it, so it's never built at run time.
pub type History = ProofOnly<List<Notice>>

// The work that's left would run past the largest time.
pub data OutOfTime {}

// How far a task is through its job. `spent` is the processor time that its step has had.
data Position { step: Size = 0, spent: Nanos = 0 }

// What's in a queue. The message that's being read, by a job that's under way, isn't waiting.
pub data Mailbox { waiting: Size = 0, is_being_read: Bool = false }

pub type Machine {
  pub readonly script: Script,
  pub readonly now: Nanos = 0,
  pub readonly pipeline: Pipeline,
  pub readonly mailboxes: List<Mailbox>,
  scheduler: Scheduler,
  positions: List<Position>,
  handler_spent: PerKernel<Nanos> = PerKernel { urgent: 0, ordinary: 0 },
  masked_by: TaskId? = none,
  pub readonly history: History = proof_only([]),
}
  // The fields agree with each other.
  claim @scheduler.members.size == @script.tasks.size and @positions.size == @script.tasks.size
  claim @mailboxes.size == @script.queues.size
  claim (@pipeline.mask is none) == (@masked_by is none)
  claim every kernel: Kernel {
    if @pipeline.stages.of(kernel).running is none { @handler_spent.of(kernel) == 0 }
  }
  // rules/counts.stet
  claim @accounts_for_every_event()
  claim @accounts_for_every_job()
  // rules/queues.stet
  claim @has_no_overfull_queue()
  claim @accounts_for_every_message()
  claim @has_one_job_for_each_message()

pub fn Machine.new(take script: Script) -> Machine {
  claim result.history.is_empty() and identical(result.script, old script)
  claim every id, task in result.script.tasks { result.kernel_of(id) == task.home }

  Machine {
    pipeline: Pipeline(script.interrupts.size),
    mailboxes: List.filled(script.queues.size, Mailbox {}),
    scheduler: Scheduler(script.tasks.map(task => task.home)),
    positions: List.filled(script.tasks.size, Position {}),
    script,
  }
}

// Runs the machine until an event's time, and then gives it the event.
pub fn Machine.deliver<E>(
  edit self,
  time: Nanos,
  interrupt: InterruptId,
  tell: fn(Machine, Notice) fails E,
) {
  require time >= @now
  claim identical(@script, old @script)

  // The event arrives once, at its time, and no other does.
  claim if succeeds {
    @now == time and @history.last() == :arrived(interrupt) and every other: InterruptId {
      @arrivals(other) == (old self).arrivals(other) + Int(other == interrupt)
    }
  }

  // The events of one instant all arrive before any of them is passed on.
  if time > @now { @run(time, tell) }

  // The clock skips ahead only while there's nothing to do.
  prove @now == time or @is_idle()
  @receive(time, interrupt)
  tell(self, :arrived(interrupt))
}

fn Machine.receive(edit self, time: Nanos, interrupt: InterruptId) {
  claim @history == old @history + [:arrived(interrupt)]
  claim @now == time and identical(@script, old @script)

  @now = time
  @pipeline.raise(interrupt)
  @history = proof_only(@history + [:arrived(interrupt)])
}

// Runs the machine up to a time, with the steps there that take no time, and returns whether it
// still has work. If it runs out of work sooner, the clock stops there.
pub fn Machine.work_until<E>(edit self, time: Nanos, tell: fn(Machine, Notice) fails E) -> Bool {
  require time >= @now
  claim identical(@script, old @script)
  claim if succeeds {
    if result { @now == time and not @is_idle() } else { @now <= time and @is_idle() }
  }

  // As in `deliver`, the events of one instant all arrive before any of them is passed on.
  if time > @now { @run(time, tell) }
  not @is_idle()
}

// Runs the machine until it has no work left.
pub fn Machine.drain<E>(edit self, tell: fn(Machine, Notice) fails E) {
  claim if succeeds {
    @pipeline.mask is none
      and (every kernel: Kernel, interrupt: InterruptId { @owed(kernel, interrupt) == 0 })
      and every member in @scheduler.members { member.jobs == 0 }
  }

  // No event or message is lost, repeated or made up, and only the end of time is a reason to give
  // up.
  claim if succeeds { is_complete(@script, @history) }
  claim every interrupt: InterruptId { @arrivals(interrupt) == (old self).arrivals(interrupt) }
  claim if fails OutOfTime { @now == Int.max_value() }
  claim if (old self).is_idle() { @now == old @now }
  claim identical(@script, old @script)

  @run(Int.max_value(), tell)
  if not @is_idle() { fail OutOfTime {} }
}

fn Machine.run<E>(edit self, limit: Nanos, tell: fn(Machine, Notice) fails E) {
  claim identical(@script, old @script)
  claim every interrupt: InterruptId { @arrivals(interrupt) == (old self).arrivals(interrupt) }
  claim if succeeds { @now == limit or @is_idle() }
  claim if (old self).is_idle() { @now == old @now }

  loop {
    match @step(limit) {
      :paused => return
      :worked => {}
      :noticed(notice) => tell(self, notice)
    }
  }
}

pub inline fn Machine.is_idle(self) -> Bool { @activity() is :idle }

// Whether an event that the urgent kernel has just finished with has to wait for an `unmask`.
pub fn Machine.defers(self, interrupt: InterruptId) -> Bool {
  @pipeline.holds_back(interrupt) and @script.interrupts[interrupt].has_handler(:ordinary)
}

type Activity = handler(Kernel, InterruptId) | task(TaskId) | idle

// Decides who has the processor. As calls, this and `step_task` would slow every run by a tenth.
inline fn Machine.activity(self) -> Activity {
  claim @chooses_urgent_work_first(result)             // rules/urgent.stet
  claim @chooses_unmasked_events_before_tasks(result)  // rules/masks.stet
  claim @chooses_in_order(result)                      // rules/turns.stet

  if @pipeline.due(:urgent) is some(interrupt) { return :handler(:urgent, interrupt) }
  if @scheduler.next(:urgent) is some(task) { return :task(task) }
  if @pipeline.due(:ordinary) is some(interrupt) { return :handler(:ordinary, interrupt) }

  // The ordinary kernel doesn't switch tasks under a mask of either kind.
  if (@masked_by else @scheduler.next(:ordinary)) is some(task) { :task(task) } else { :idle }
}

// `paused` means that nothing more can happen before the limit.
type Outcome = paused | worked | noticed(Notice)

// Does one thing, and doesn't go past `limit`, which is when the next event arrives.
fn Machine.step(edit self, limit: Nanos) -> Outcome {
  require @now <= limit
  claim old @now <= @now <= limit
  claim identical(@script, old @script)
  claim @history == if result is :noticed(notice) { old @history + [notice] } else { old @history }
  claim if result is :paused { @now == limit or (old self).is_idle() }

  spec turn = Turn { before: old self, chosen: (old self).activity(), limit, outcome: result }

  // rules/turns.stet
  claim turn.runs_only_the_chosen(self)
  claim turn.gives_handler_its_time(self)
  claim turn.follows_the_script(self)

  // rules/urgent.stet
  claim turn.keeps_ordinary_work_behind_urgent(self)
  claim turn.starts_urgent_handler_at_once(self)
  claim turn.lets_urgent_handler_finish(self)
  claim turn.passes_ordinary_events_straight_on(self)

  // rules/masks.stet
  claim turn.starts_no_masked_handler()
  claim turn.starts_unnamed_handler_at_once(self)
  claim turn.replays_before_any_ordinary_task(self)
  claim turn.keeps_other_tasks_out_under_mask(self)
  claim turn.masks_only_as_reported(self)

  // rules/counts.stet
  claim turn.ends_each_handler_once(self)
  claim turn.counts_events_exactly(self)
  claim turn.counts_jobs_exactly(self)

  // rules/queues.stet
  claim turn.sends_at_once(self)
  claim turn.loses_messages_only_when_full(self)

  // rules/crossings.stet
  claim turn.reports_every_crossing(self)
  claim turn.takes_steps_in_their_own_kernel(self)

  match @activity() {
    :handler(kernel, interrupt) => @step_handler(kernel, interrupt, limit)
    :task(task) => @step_task(task, limit)
    :idle => :paused
  }
}

fn Machine.step_handler(
  edit self,
  kernel: Kernel,
  interrupt: InterruptId,
  limit: Nanos,
) -> Outcome {
  proved require @running(kernel) is none or @running(kernel) == interrupt

  // An event that arrives at this very moment may have to go first, so no handler starts yet. But
  // the urgent kernel also sees the events that it has no handler for, and passes them straight on.
  declared = @script.interrupts[interrupt]
  if @now == limit and declared.has_handler(kernel) { return :paused }
  if @pipeline.stages.of(kernel).running is none {
    @pipeline.start(kernel, interrupt)
    return note(edit @history, :started(kernel, interrupt))
  }

  time = declared.handler_time.of(kernel) else 0
  if not work(time, edit @handler_spent.of(kernel), edit @now, limit) { return :paused }

  @pipeline.finish(kernel)
  @scheduler.add_jobs(declared.wakes.of(kernel))
  if kernel == :urgent and declared.has_handler(:ordinary) { @pipeline.pass_on(interrupt) }
  note(edit @history, :handled(kernel, interrupt))
}

inline fn Machine.step_task(edit self, task: TaskId, limit: Nanos) -> Outcome {
  source = @script.tasks[task].source
  if source is :queue(queue) and not @mailboxes[queue].is_being_read { return @take_message(queue) }

  edit position = @positions[task]
  action = @script.tasks[task].steps[position.step].action

  // After it crosses, the task makes the call when its new kernel chooses to run it.
  if action.kernel(@script.tasks[task].home) is some(to) and to != @scheduler.members[task].kernel {
    return @cross(task, to, position.step)
  }

  match action {
    :compute(time) | :service(_, time) => {
      if not work(time, edit position.spent, edit @now, limit) { return :paused }
      position.step += 1
      :worked
    }
    :send(queue) => {
      position.step += 1
      @send(task, position.step - 1, queue)
    }
    :mask(mask) => {
      position.step += 1
      @masked_by = task
      @pipeline.set_mask(mask)
      note(edit @history, :masked(task, mask))
    }
    :unmask => {
      position.step += 1
      @masked_by = none
      @pipeline.set_mask(none)
      note(edit @history, :unmasked(task))
    }
    :end => {
      position.step = 0
      @finish_job(task)
    }
  }
}

fn Machine.cross(edit self, task: TaskId, to: Kernel, step: Size) -> Outcome {
  @scheduler.move(task, to)
  note(edit @history, :crossed(task, to, step))
}

// A message that overwrites another also takes over the job that the reader owed for it.
fn Machine.send(edit self, task: TaskId, step: Size, id: QueueId) -> Outcome {
  queue = @script.queues[id]
  fate = queue.fate(@mailboxes[id].waiting)
  if fate is :queued {
    prove @script.tasks[queue.reader].source == :queue(id)
    @mailboxes[id].waiting += 1
    @scheduler.add_job(queue.reader)
  }

  note(edit @history, :sent(task, step, id, fate))
}

fn Machine.take_message(edit self, queue: QueueId) -> Outcome {
  proved require not @is_being_read(queue)

  @mailboxes[queue] = Mailbox { waiting: @mailboxes[queue].waiting - 1, is_being_read: true }
  note(edit @history, :read(queue))
}

fn Machine.finish_job(edit self, task: TaskId) -> Outcome {
  proved require @next_read(task) is none

  source = @script.tasks[task].source
  prove every id, queue in @script.queues { (queue.reader == task) == (source == :queue(id)) }
  if source is :queue(queue) { @mailboxes[queue].is_being_read = false }
  @scheduler.finish_job(task)
  note(edit @history, :finished(task))
}

// Returns the outcome of a step that gives a notice.
fn note(edit history: History, notice: Notice) -> Outcome {
  history = proof_only(history + [notice])
  :noticed(notice)
}

// Spends processor time on something that needs `time` in all, and returns whether it's done. If it
// is, `spent` is reset for whatever comes next.
fn work(time: Nanos, edit spent: Nanos, edit now: Nanos, limit: Nanos) -> Bool {
  require spent <= time, now <= limit

  slice = min(time - spent, limit - now)
  now += slice
  spent += slice
  if spent < time { return false }
  spent = 0
  true
}
