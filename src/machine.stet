// The processor, and the two kernels that share it. Like a real kernel, it keeps no history, except
// in proofs. It says what happens as notices, and whoever listens can time them.
import ./kernel { Kernel, PerKernel }
import ./nanos { Nanos }
import ./pipeline { Pipeline }
import ./scheduler { Scheduler }
import ./script { Action, Fate, InterruptId, Mask, QueueId, Script, TaskId }

part rules/terms, rules/urgent, rules/masks

pub type Notice =
  | arrived(InterruptId)
  | started(Kernel, InterruptId)  // a handler
  | handled(Kernel, InterruptId)
  | masked(TaskId, Mask)
  | unmasked(TaskId)
  | crossed(task: TaskId, to: Kernel, step: Size)
  | sent(task: TaskId, step: Size, queue: QueueId, fate: Fate)
  | read(QueueId)     // Its reader took the oldest message.
  | finished(TaskId)  // a job

// Notices in the order that they were given. Only proofs have it, so it's never built at run time.
pub type History = ProofOnly<List<Notice>>

// The work that's left would run past the largest time.
pub data OutOfTime {}

// How far a task is through its job. `spent` is the processor time that its step has had.
data Position { step: Size = 0, spent: Nanos = 0 }

// What's in a queue. The message that's being read, by a job that's under way, isn't waiting.
pub data Mailbox { waiting: Size = 0, is_being_read: Bool = false }

pub type Machine {
  pub readonly script: Script,
  pub readonly now: Nanos = 0,
  pub readonly pipeline: Pipeline,
  pub readonly mailboxes: List<Mailbox>,
  scheduler: Scheduler,
  positions: List<Position>,
  handler_spent: PerKernel<Nanos> = PerKernel { urgent: 0, ordinary: 0 },
  masked_by: TaskId? = none,
  pub readonly history: History = proof_only([]),
}
  claim @scheduler.members.size == @script.tasks.size and @positions.size == @script.tasks.size
  claim @mailboxes.size == @script.queues.size
  claim (@pipeline.mask is none) == (@masked_by is none)
  claim every kernel: Kernel {
    if @pipeline.stages.of(kernel).running is none { @handler_spent.of(kernel) == 0 }
  }
  // At every moment, each event that has reached a kernel is waiting, being handled or done.
  claim every kernel: Kernel, interrupt: InterruptId {
    @reached(kernel, interrupt)
      == @owed(kernel, interrupt) + @history.count_of(:started(kernel, interrupt))
  }
  claim every kernel: Kernel, interrupt: InterruptId {
    @history.count_of(:started(kernel, interrupt))
      == Int(@running(kernel) == interrupt) + @history.count_of(:handled(kernel, interrupt))
  }
  // Each event that's done has given each of its tasks a job, which is owed or finished.
  claim every id, task in @script.tasks {
    if task.source is :interrupt(interrupt) {
      @history.count_of(:handled(task.home, interrupt))
        == @jobs(id) + @history.count_of(:finished(id))
    }
  }
  // No queue ever has more waiting than it holds.
  claim every id, queue in @script.queues { @waiting(id) <= queue.holds }
  // Each message that found room is waiting or has been read, unless a later one took its place.
  claim every id: QueueId {
    sends(@history, id, :queued) == @waiting(id) + @history.count_of(:read(id))
  }
  // A reader owes a job for each message that's waiting, and has begun one for each that it has
  // read.
  claim every id, queue in @script.queues {
    @jobs(queue.reader) == @waiting(id) + Int(@is_being_read(id))
  }
  claim every id, queue in @script.queues {
    @history.count_of(:read(id))
      == Int(@is_being_read(id)) + @history.count_of(:finished(queue.reader))
  }

pub fn Machine.new(take script: Script) -> Machine {
  claim result.history.is_empty() and identical(result.script, old script)
  claim every id, task in result.script.tasks { result.kernel_of(id) == task.home }

  Machine {
    pipeline: Pipeline(script.interrupts.size),
    mailboxes: List.filled(script.queues.size, Mailbox {}),
    scheduler: Scheduler(script.tasks.map(task => task.home)),
    positions: List.filled(script.tasks.size, Position {}),
    script,
  }
}

// Runs the machine until an event's time, and then gives it the event.
pub fn Machine.deliver<E>(
  edit self,
  time: Nanos,
  interrupt: InterruptId,
  tell: fn(Machine, Notice) fails E,
) {
  require time >= @now
  claim identical(@script, old @script)

  // The event arrives once, at its time, and no other does.
  claim if succeeds {
    @now == time and @history.last() == :arrived(interrupt) and every other: InterruptId {
      @arrivals(other) == (old self).arrivals(other) + Int(other == interrupt)
    }
  }

  // The events of one instant all arrive before any of them is passed on.
  if time > @now { @run(time, tell) }

  // The clock skips ahead only while there's nothing to do.
  prove @now == time or @is_idle()
  @receive(time, interrupt)
  tell(self, :arrived(interrupt))
}

fn Machine.receive(edit self, time: Nanos, interrupt: InterruptId) {
  claim @history == old @history + [:arrived(interrupt)]
  claim @now == time and identical(@script, old @script)

  @now = time
  @pipeline.raise(interrupt)
  @history = proof_only(@history + [:arrived(interrupt)])
}

// Runs the machine up to a time, with the steps there that take no time, and returns whether it
// still has work. If it runs out of work sooner, the clock stops there.
pub fn Machine.work_until<E>(edit self, time: Nanos, tell: fn(Machine, Notice) fails E) -> Bool {
  require time >= @now
  claim identical(@script, old @script)
  claim if succeeds {
    if result { @now == time and not @is_idle() } else { @now <= time and @is_idle() }
  }

  // As in `deliver`, the events of one instant all arrive before any of them is passed on.
  if time > @now { @run(time, tell) }
  not @is_idle()
}

// Runs the machine until it has no work left.
pub fn Machine.drain<E>(edit self, tell: fn(Machine, Notice) fails E) {
  claim if succeeds {
    @pipeline.mask is none
      and (every kernel: Kernel, interrupt: InterruptId { @owed(kernel, interrupt) == 0 })
      and every member in @scheduler.members { member.jobs == 0 }
  }

  // No event or message is lost, repeated or made up, and only the end of time is a reason to give
  // up.
  claim if succeeds { is_complete(@script, @history) }
  claim every interrupt: InterruptId { @arrivals(interrupt) == (old self).arrivals(interrupt) }
  claim if fails OutOfTime { @now == Int.max_value() }
  claim if (old self).is_idle() { @now == old @now }
  claim identical(@script, old @script)

  @run(Int.max_value(), tell)
  if not @is_idle() { fail OutOfTime {} }
}

fn Machine.run<E>(edit self, limit: Nanos, tell: fn(Machine, Notice) fails E) {
  claim identical(@script, old @script)
  claim every interrupt: InterruptId { @arrivals(interrupt) == (old self).arrivals(interrupt) }
  claim if succeeds { @now == limit or @is_idle() }
  claim if (old self).is_idle() { @now == old @now }

  loop {
    match @step(limit) {
      :paused => return
      :worked => {}
      :noticed(notice) => tell(self, notice)
    }
  }
}

pub inline fn Machine.is_idle(self) -> Bool { @activity() is :idle }

// Whether an event that the urgent kernel has just finished with has to wait for an `unmask`.
pub fn Machine.defers(self, interrupt: InterruptId) -> Bool {
  @pipeline.holds_back(interrupt) and @script.interrupts[interrupt].has_handler(:ordinary)
}

type Activity = handler(Kernel, InterruptId) | task(TaskId) | idle

// Decides who has the processor. As calls, this and `step_task` would slow every run by a tenth.
inline fn Machine.activity(self) -> Activity {
  claim @chooses_urgent_work_first(result)
  claim @chooses_unmasked_events_before_tasks(result)

  // Within a kernel, handlers go before tasks, and the lowest interrupt or task goes first.
  // Only the mask changes that.
  claim if result is :handler(kernel, interrupt) and @running(kernel) is none {
    every lower in 0..interrupt {
      @owed(kernel, lower) == 0 or (kernel == :ordinary and @pipeline.holds_back(lower))
    }
  }

  claim if result is :task(task) and task != @masked_by {
    @jobs(task) > 0 and not @has_events(:urgent) and every earlier in 0..task {
      @jobs(earlier) == 0 or @kernel_of(earlier) != @kernel_of(task)
    }
  }

  if @pipeline.due(:urgent) is some(interrupt) { return :handler(:urgent, interrupt) }
  if @scheduler.next(:urgent) is some(task) { return :task(task) }
  if @pipeline.due(:ordinary) is some(interrupt) { return :handler(:ordinary, interrupt) }

  // The ordinary kernel doesn't switch tasks under a mask of either kind.
  if (@masked_by else @scheduler.next(:ordinary)) is some(task) { :task(task) } else { :idle }
}

// `paused` means that nothing more can happen before the limit.
type Outcome = paused | worked | noticed(Notice)

// Does one thing, and doesn't go past `limit`, which is when the next event arrives.
fn Machine.step(edit self, limit: Nanos) -> Outcome {
  require @now <= limit
  claim old @now <= @now <= limit
  claim identical(@script, old @script)
  claim @history == if result is :noticed(notice) { old @history + [notice] } else { old @history }
  claim if result is :paused { @now == limit or (old self).is_idle() }

  spec turn = Turn { before: old self, chosen: (old self).activity(), limit, outcome: result }

  // Only what was chosen gets the processor, and any notice is about that.
  claim match (old self).activity() {
    :handler(kernel, interrupt) => turn.only_handler_ran(self, kernel, interrupt)
    :task(task) => turn.only_task_ran(self, task)
    :idle => result is :paused and identical(self, old self)
  }

  // All of the time that passes goes to what was chosen, which is done when it has had just what
  // the script says. A task takes its steps in order, and its job ends only at `end`.
  claim match (old self).activity() {
    :handler(kernel, interrupt) => @handler_got_the_time(old self, kernel, interrupt, result)
    :task(task) => @task_followed_its_script(old self, task, result)
    :idle => true
  }

  // rules/urgent.stet
  claim turn.keeps_ordinary_work_behind_urgent(self)
  claim turn.starts_urgent_handler_at_once(self)
  claim turn.lets_urgent_handler_finish(self)
  claim turn.passes_ordinary_events_straight_on(self)

  // rules/masks.stet
  claim turn.starts_no_masked_handler()
  claim turn.starts_unnamed_handler_at_once(self)
  claim turn.replays_before_any_ordinary_task(self)
  claim turn.keeps_other_tasks_out_under_mask(self)
  claim turn.masks_only_as_reported(self)

  // Each handler that starts ends once, before the next in its kernel starts.
  claim every kernel: Kernel {
    if result is :noticed(:started(starter, interrupt)) and starter == kernel {
      (old self).running(kernel) is none and @running(kernel) == interrupt
    } else if result is :noticed(:handled(ender, interrupt)) and ender == kernel {
      (old self).running(kernel) == interrupt and @running(kernel) is none
    } else {
      @running(kernel) == (old self).running(kernel)
    }
  }

  // Counts are exact. One falls only as its handler starts, and the ordinary kernel's rises only as
  // the urgent kernel finishes with an event.
  claim every interrupt: InterruptId {
    @owed(:urgent, interrupt)
      == (old self).owed(:urgent, interrupt) - Int(result == :noticed(:started(:urgent, interrupt)))
  }

  claim every interrupt: InterruptId {
    @owed(:ordinary, interrupt)
      == (old self).owed(:ordinary, interrupt)
        - Int(result == :noticed(:started(:ordinary, interrupt)))
        + Int(
          result == :noticed(:handled(:urgent, interrupt))
            and @script.has_ordinary_handler(interrupt)
        )
  }

  // A handler that ends gives each task that's declared on it exactly one job, and so does a
  // message that finds room in its queue. A task gets no other, and loses one only by finishing it.
  claim every id, task in @script.tasks {
    @jobs(id)
      == (old self).jobs(id)
        + Int(result is :noticed(:handled(kernel, interrupt)) and task.is_on(kernel, interrupt))
        + Int(result is :noticed(:sent(_, _, queue, :queued)) and task.source == :queue(queue))
        - Int(result == :noticed(:finished(id)))
  }

  // A task that has the processor and is at a send gets through it at once, in the kernel that it's
  // in, whatever the queue, the reader and the mask are doing.
  claim if (old self).activity() is :task(task)
      and (old self).next_read(task) is none
      and (old self).action(task) is :send(queue) {
    result is :noticed(:sent(sender, _, target, _))
      and sender == task
      and target == queue
      and @now == old @now
      and @kernel_of(task) == (old self).kernel_of(task)
  }

  // A message is lost only at a full queue, and in the way that the queue was declared.
  claim if result is :noticed(:sent(_, _, id, fate)) {
    @script.queues.get(id) is some(queue) and match fate {
      :queued => (old self).waiting(id) < queue.holds
      :overwrote => (old self).waiting(id) == queue.holds and queue.overwrites
      :dropped => (old self).waiting(id) == queue.holds and not queue.overwrites
    }
  }

  // A task changes kernel exactly when that's reported, and the report names the step that it's at,
  // which needs the other kernel.
  claim @scheduler.members.size == old @scheduler.members.size
  claim every task, member in @scheduler.members {
    (member.kernel != (old self).scheduler.members[task].kernel)
      == (result is :noticed(:crossed(moved, _, _)) and moved == task)
  }

  claim if result is :noticed(:crossed(task, to, step)) {
    @is_at(task, step) and @needs(task) == to and @scheduler.members[task].kernel == to
  }

  // A task only gets through any of a step in the kernel that the step needs.
  claim @positions.size == old @positions.size
  claim every task, position in @positions {
    if position != (old self).positions[task] and (old self).needs(task) is some(kernel) {
      task < @scheduler.members.size and (old self).scheduler.members[task].kernel == kernel
    }
  }

  match @activity() {
    :handler(kernel, interrupt) => @step_handler(kernel, interrupt, limit)
    :task(task) => @step_task(task, limit)
    :idle => :paused
  }
}

fn Machine.step_handler(
  edit self,
  kernel: Kernel,
  interrupt: InterruptId,
  limit: Nanos,
) -> Outcome {
  proved require @running(kernel) is none or @running(kernel) == interrupt

  // An event that arrives at this very moment may have to go first, so no handler starts yet. But
  // the urgent kernel also sees the events that it has no handler for, and passes them straight on.
  declared = @script.interrupts[interrupt]
  if @now == limit and declared.has_handler(kernel) { return :paused }
  if @pipeline.stages.of(kernel).running is none {
    @pipeline.start(kernel, interrupt)
    return note(edit @history, :started(kernel, interrupt))
  }

  time = declared.handler_time.of(kernel) else 0
  if not work(time, edit @handler_spent.of(kernel), edit @now, limit) { return :paused }

  @pipeline.finish(kernel)
  @scheduler.add_jobs(declared.wakes.of(kernel))
  if kernel == :urgent and declared.has_handler(:ordinary) { @pipeline.pass_on(interrupt) }
  note(edit @history, :handled(kernel, interrupt))
}

inline fn Machine.step_task(edit self, task: TaskId, limit: Nanos) -> Outcome {
  source = @script.tasks[task].source
  if source is :queue(queue) and not @mailboxes[queue].is_being_read { return @take_message(queue) }

  edit position = @positions[task]
  action = @script.tasks[task].steps[position.step].action

  // After it crosses, the task makes the call when its new kernel chooses to run it.
  if action.kernel(@script.tasks[task].home) is some(to) and to != @scheduler.members[task].kernel {
    return @cross(task, to, position.step)
  }

  match action {
    :compute(time) | :service(_, time) => {
      if not work(time, edit position.spent, edit @now, limit) { return :paused }
      position.step += 1
      :worked
    }
    :send(queue) => {
      position.step += 1
      @send(task, position.step - 1, queue)
    }
    :mask(mask) => {
      position.step += 1
      @masked_by = task
      @pipeline.set_mask(mask)
      note(edit @history, :masked(task, mask))
    }
    :unmask => {
      position.step += 1
      @masked_by = none
      @pipeline.set_mask(none)
      note(edit @history, :unmasked(task))
    }
    :end => {
      position.step = 0
      @finish_job(task)
    }
  }
}

fn Machine.cross(edit self, task: TaskId, to: Kernel, step: Size) -> Outcome {
  @scheduler.move(task, to)
  note(edit @history, :crossed(task, to, step))
}

// A message that overwrites another also takes over the job that the reader owed for it.
fn Machine.send(edit self, task: TaskId, step: Size, id: QueueId) -> Outcome {
  queue = @script.queues[id]
  fate = queue.fate(@mailboxes[id].waiting)
  if fate is :queued {
    prove @script.tasks[queue.reader].source == :queue(id)
    @mailboxes[id].waiting += 1
    @scheduler.add_job(queue.reader)
  }

  note(edit @history, :sent(task, step, id, fate))
}

fn Machine.take_message(edit self, queue: QueueId) -> Outcome {
  proved require not @is_being_read(queue)

  @mailboxes[queue] = Mailbox { waiting: @mailboxes[queue].waiting - 1, is_being_read: true }
  note(edit @history, :read(queue))
}

fn Machine.finish_job(edit self, task: TaskId) -> Outcome {
  proved require @next_read(task) is none

  source = @script.tasks[task].source
  prove every id, queue in @script.queues { (queue.reader == task) == (source == :queue(id)) }
  if source is :queue(queue) { @mailboxes[queue].is_being_read = false }
  @scheduler.finish_job(task)
  note(edit @history, :finished(task))
}

// Returns the outcome of a step that gives a notice.
fn note(edit history: History, notice: Notice) -> Outcome {
  history = proof_only(history + [notice])
  :noticed(notice)
}

// Spends processor time on something that needs `time` in all, and returns whether it's done. If it
// is, `spent` is reset for whatever comes next.
fn work(time: Nanos, edit spent: Nanos, edit now: Nanos, limit: Nanos) -> Bool {
  require spent <= time, now <= limit

  slice = min(time - spent, limit - now)
  now += slice
  spent += slice
  if spent < time { return false }
  spent = 0
  true
}

// Every event that arrived was handled exactly once by the urgent kernel, and exactly once by the
// ordinary one if that has a handler for it. Each message was read, dropped or overwritten. Each
// task finished one job for each of its events, or each message that it read.
pub spec fn is_complete(script: Script, history: [Notice]) -> Bool {
  are_events_done = every kernel: Kernel, interrupt: InterruptId {
    is_meant = kernel == :urgent or script.has_ordinary_handler(interrupt)
    events = if is_meant { history.count_of(:arrived(interrupt)) } else { 0 }
    history.count_of(:started(kernel, interrupt)) == events
      and history.count_of(:handled(kernel, interrupt)) == events
  }

  are_messages_done = every id, queue in script.queues {
    all_sends(history, id)
        == history.count_of(:read(id))
          + sends(history, id, :dropped)
          + sends(history, id, :overwrote)
      and history.count_of(:finished(queue.reader)) == history.count_of(:read(id))
  }

  are_events_done and are_messages_done and every id, task in script.tasks {
    if task.source is :interrupt(interrupt) {
      history.count_of(:finished(id)) == history.count_of(:handled(task.home, interrupt))
    }
  }
}

// How many sends to a queue had this fate.
pub spec fn sends(history: [Notice], queue: Int, fate: Fate) -> Int {
  history.count(notice => notice is :sent(_, _, target, own) and target == queue and own == fate)
}

pub spec fn all_sends(history: [Notice], queue: Int) -> Int {
  sends(history, queue, :queued)
    + sends(history, queue, :overwrote)
    + sends(history, queue, :dropped)
}

spec fn Machine.waiting(self, queue: QueueId) -> Int { @mailboxes.get(queue)?.waiting else 0 }

spec fn Machine.is_being_read(self, queue: QueueId) -> Bool {
  @mailboxes.get(queue)?.is_being_read == true
}

spec fn Machine.arrivals(self, interrupt: InterruptId) -> Int {
  @history.count_of(:arrived(interrupt))
}

// How many of an interrupt's events have ever reached a kernel.
spec fn Machine.reached(self, kernel: Kernel, interrupt: InterruptId) -> Int {
  if kernel == :urgent { return @arrivals(interrupt) }
  if @script.has_ordinary_handler(interrupt) {
    @history.count_of(:handled(:urgent, interrupt))
  } else {
    0
  }
}

spec fn Turn.only_handler_ran(
  self,
  after: Machine,
  kernel: Kernel,
  interrupt: InterruptId,
) -> Bool {
  other: Kernel = if kernel == :urgent { :ordinary } else { :urgent }
  is_its_outcome = @outcome == :paused
    or @outcome == :noticed(:started(kernel, interrupt))
    or @outcome == :noticed(:handled(kernel, interrupt))
  is_its_outcome
    and after.handler_spent.of(other) == @before.handler_spent.of(other)
    and every task: TaskId { @stood_still(after, task) }
}

spec fn Turn.only_task_ran(self, after: Machine, task: TaskId) -> Bool {
  is_its_outcome = match @outcome {
    :paused | :worked => true
    :noticed(:masked(id, _) | :unmasked(id) | :crossed(id, _, _) | :finished(id)) => id == task
    :noticed(:sent(id, _, _, _)) => id == task
    :noticed(:read(queue)) => @before.next_read(task) == queue
    :noticed(:arrived(_) | :started(_, _) | :handled(_, _)) => false
  }

  is_its_outcome
    and identical(after.pipeline.stages, @before.pipeline.stages)
    and after.handler_spent == @before.handler_spent
    and every other: TaskId { other == task or @stood_still(after, other) }
}

spec fn Machine.is_at(self, task: TaskId, step: Size) -> Bool {
  task < @scheduler.members.size and @positions.get(task)?.step == step
}

// The kernel that a task has to be in for the step that it's at.
spec fn Machine.needs(self, task: TaskId) -> Kernel? {
  declared = try @script.tasks.get(task)
  match try @action(task) {
    :compute(_) | :send(_) => none
    :service(kernel, _) => kernel
    :mask(_) | :unmask => Kernel.ordinary
    :end => declared.home
  }
}

spec fn Machine.handler_got_the_time(
  self,
  before: Machine,
  kernel: Kernel,
  interrupt: InterruptId,
  outcome: Outcome,
) -> Bool {
  spent = before.handler_spent.of(kernel) + (@now - before.now)
  if outcome is :noticed(:handled(_, _)) {
    spent == (@script.interrupts.get(interrupt)?.handler_time.of(kernel) else 0)
  } else {
    spent == @handler_spent.of(kernel)
  }
}

spec fn Machine.task_followed_its_script(
  self,
  before: Machine,
  task: TaskId,
  outcome: Outcome,
) -> Bool {
  (some(from), some(to)) = (before.positions.get(task), @positions.get(task)) else return false
  elapsed = @now - before.now
  if before.next_read(task) is some(queue) {
    return outcome == :noticed(:read(queue))
      and @next_read(task) is none
      and to == from
      and elapsed == 0
  }

  action = before.action(task) else return false
  match (action, outcome) {
    (_, :noticed(:crossed(_, _, _))) => to == from and elapsed == 0
    (:compute(time) | :service(_, time), :paused) =>
      to.step == from.step and to.spent == from.spent + elapsed and to.spent < time
    (:compute(time) | :service(_, time), :worked) =>
      to.step == from.step + 1 and to.spent == 0 and from.spent + elapsed == time
    (:mask(wanted), :noticed(:masked(_, mask))) =>
      mask == wanted and to.step == from.step + 1 and to.spent == from.spent and elapsed == 0
    (:unmask, :noticed(:unmasked(_))) =>
      to.step == from.step + 1 and to.spent == from.spent and elapsed == 0
    (:send(queue), :noticed(:sent(_, step, target, _))) => step == from.step
      and target == queue
      and to.step == from.step + 1
      and to.spent == from.spent
      and elapsed == 0
    (:end, :noticed(:finished(_))) => to.step == 0 and to.spent == from.spent and elapsed == 0
    else => false
  }
}
