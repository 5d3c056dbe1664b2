// The terms that the rules in this folder share. Each other file has the rules of one subject, as
// spec functions, and machine.stet claims them by name. None of this is built into the program.
part of machine

// One call of `Machine.step`. `chosen` is what `activity` picked, and `limit` is when the next
// event arrives. Each rule compares this with `after`, the machine as the call left it. One that
// doesn't mention `chosen` would catch a mistake in that choice too.
spec data Turn { before: Machine, chosen: Activity, limit: Nanos, outcome: Outcome }

spec fn Turn.elapsed(self, after: Machine) -> Int { after.now - @before.now }

// Events and handlers

// How many of an interrupt's events are waiting for a kernel.
spec fn Machine.owed(self, kernel: Kernel, interrupt: InterruptId) -> Int {
  @pipeline.owed(kernel, interrupt)
}

spec fn Machine.running(self, kernel: Kernel) -> InterruptId? {
  @pipeline.stages.of(kernel).running
}

spec fn Machine.has_events(self, kernel: Kernel) -> Bool {
  @running(kernel) is not none or any interrupt: InterruptId { @owed(kernel, interrupt) > 0 }
}

// Tasks

spec fn Machine.jobs(self, task: TaskId) -> Int { @scheduler.members.get(task)?.jobs else 0 }

spec fn Machine.kernel_of(self, task: TaskId) -> Kernel? { @scheduler.members.get(task)?.kernel }

// What the step that a task is at does.
spec fn Machine.action(self, task: TaskId) -> Action? {
  (try @script.tasks.get(task)).steps.get((try @positions.get(task)).step)?.action
}

// The queue from which a task has to take a message before it can go on.
spec fn Machine.next_read(self, task: TaskId) -> QueueId? {
  :queue(queue) = (try @script.tasks.get(task)).source else return none
  if (try @mailboxes.get(queue)).is_being_read { none } else { queue }
}

// A task has had no time, taken no step or message, not crossed and finished no job.
spec fn Turn.stood_still(self, after: Machine, task: TaskId) -> Bool {
  after.positions.get(task) == @before.positions.get(task)
    and after.next_read(task) == @before.next_read(task)
    and after.kernel_of(task) == @before.kernel_of(task)
    and after.jobs(task) >= @before.jobs(task)
}

spec fn Turn.stood_still_if_ordinary(self, after: Machine, task: TaskId) -> Bool {
  if @before.kernel_of(task) == :ordinary { @stood_still(after, task) }
}
