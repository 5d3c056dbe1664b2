// The processor, and the two kernels that share it. Like a real kernel, it keeps no history. It
// says what happens as notices, and whoever listens can time them.
import ./backlog { Line }
import ./kernel { Kernel, PerKernel }
import ./nanos { Nanos }
import ./pipeline { Pipeline }
import ./scheduler { Scheduler }
import ./script { Action, Script, TaskId }

pub type Notice =
  | arrived(Line)
  | started(Kernel, Line)  // a handler
  | handled(Kernel, Line)
  | masked(TaskId)
  | unmasked(TaskId)
  | crossed(task: TaskId, to: Kernel, step: Size)
  | finished(TaskId)  // a job

// The work that's left would run past the largest time.
pub data OutOfTime {}

// How far a task is through its job. `spent` is the processor time that its step has had.
data Position { step: Size = 0, spent: Nanos = 0 }

pub type Machine {
  pub readonly script: Script,
  pub readonly now: Nanos = 0,
  pub readonly pipeline: Pipeline,
  scheduler: Scheduler,
  positions: List<Position>,
  handler_spent: PerKernel<Nanos> = PerKernel { urgent: 0, ordinary: 0 },
  masked_by: TaskId? = none,
}
  claim @pipeline.is_masked == (@masked_by is not none)

pub fn Machine.new(take script: Script) -> Machine {
  Machine {
    pipeline: Pipeline(script.interrupts.size),
    scheduler: Scheduler(script.tasks.map(task => task.home)),
    positions: List.filled(script.tasks.size, Position {}),
    script,
  }
}

// Runs the machine until an event's time, and then gives it the event.
pub fn Machine.deliver<E>(edit self, time: Nanos, line: Line, tell: fn(Machine, Notice) fails E) {
  require time >= @now

  @run(time, tell)
  @now = time
  @pipeline.raise(line)
  tell(self, :arrived(line))
}

// Runs the machine until it has no work left.
pub fn Machine.drain<E>(edit self, tell: fn(Machine, Notice) fails E) {
  @run(Int.max_value(), tell)
  if @activity() is not :idle { fail OutOfTime {} }
}

fn Machine.run<E>(edit self, limit: Nanos, tell: fn(Machine, Notice) fails E) {
  loop {
    match @step(limit) {
      :paused => return
      :worked => {}
      :noticed(notice) => tell(self, notice)
    }
  }
}

type Activity = handler(Kernel, Line) | task(TaskId) | idle

// Decides who has the processor.
fn Machine.activity(self) -> Activity {
  if @pipeline.due(:urgent) is some(line) { return :handler(:urgent, line) }
  if @scheduler.next(:urgent) is some(task) { return :task(task) }
  if @pipeline.due(:ordinary) is some(line) { return :handler(:ordinary, line) }

  // The ordinary kernel doesn't switch tasks while it's masked.
  if (@masked_by else @scheduler.next(:ordinary)) is some(task) { :task(task) } else { :idle }
}

// `paused` means that nothing more can happen before the limit.
type Outcome = paused | worked | noticed(Notice)

// Does one thing, and doesn't go past `limit`, which is when the next event arrives.
fn Machine.step(edit self, limit: Nanos) -> Outcome {
  match @activity() {
    :handler(kernel, line) => @step_handler(kernel, line, limit)
    :task(task) => @step_task(task, limit)
    :idle => :paused
  }
}

fn Machine.step_handler(edit self, kernel: Kernel, line: Line, limit: Nanos) -> Outcome {
  // An event that arrives at this very moment may be on a lower line, so no handler starts yet.
  if @now == limit { return :paused }
  if @pipeline.stages.of(kernel).running is none {
    @pipeline.start(kernel, line)
    return :noticed(:started(kernel, line))
  }

  // The urgent kernel also sees the events that it has no handler for, and passes them straight on.
  interrupt = @script.interrupts[line]
  time = interrupt.handler_time.of(kernel) else 0
  if not work(time, edit @handler_spent.of(kernel), edit @now, limit) { return :paused }

  @pipeline.finish(kernel)
  for task in interrupt.wakes.of(kernel) { @scheduler.add_job(task) }
  if kernel == :urgent and interrupt.handler_time.ordinary is not none { @pipeline.pass_on(line) }
  :noticed(:handled(kernel, line))
}

fn Machine.step_task(edit self, task: TaskId, limit: Nanos) -> Outcome {
  edit position = @positions[task]
  action = @script.tasks[task].steps[position.step].action

  // After it crosses, the task makes the call when its new kernel chooses to run it.
  if action.kernel(@script.tasks[task].home) is some(to) and to != @scheduler.members[task].kernel {
    @scheduler.move(task, to)
    return :noticed(:crossed(task, to, position.step))
  }

  match action {
    :compute(time) | :service(_, time) => {
      if not work(time, edit position.spent, edit @now, limit) { return :paused }
      position.step += 1
      :worked
    }
    :mask => {
      position.step += 1
      @masked_by = task
      @pipeline.set_masked(true)
      :noticed(:masked(task))
    }
    :unmask => {
      position.step += 1
      @masked_by = none
      @pipeline.set_masked(false)
      :noticed(:unmasked(task))
    }
    :end => {
      position.step = 0
      @scheduler.finish_job(task)
      :noticed(:finished(task))
    }
  }
}

// Spends processor time on something that needs `time` in all, and returns whether it's done. If it
// is, `spent` is reset for whatever comes next.
fn work(time: Nanos, edit spent: Nanos, edit now: Nanos, limit: Nanos) -> Bool {
  require spent <= time, now <= limit

  slice = min(time - spent, limit - now)
  now += slice
  spent += slice
  if spent < time { return false }
  spent = 0
  true
}
