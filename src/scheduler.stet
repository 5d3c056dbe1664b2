// Which kernel each task belongs to, and which task each kernel would run.
import ./bitmap { Bitmap }
import ./kernel { Kernel, PerKernel }
import ./script { TaskId }

// `jobs` counts the runs that the task owes, including one that has begun.
pub data Member { kernel: Kernel, jobs: Size = 0 }

pub type Scheduler { pub readonly members: List<Member>, ready: PerKernel<Bitmap> }
  claim @ready.urgent.capacity == @members.size and @ready.ordinary.capacity == @members.size
  // A task that has work is in exactly one kernel's ready set, and any other is in neither.
  claim every task, member in @members {
    @ready.urgent.has(task) == (member.jobs > 0 and member.kernel == :urgent)
      and @ready.ordinary.has(task) == (member.jobs > 0 and member.kernel == :ordinary)
  }

pub fn Scheduler.new(homes: [Kernel]) -> Scheduler {
  empty = Bitmap(homes.size)
  Scheduler {
    members: homes.map(kernel => Member { kernel }),
    ready: PerKernel { urgent: empty, ordinary: empty },
  }
}

// Returns the first task that belongs to a kernel and has work.
pub fn Scheduler.next(self, kernel: Kernel) -> TaskId? {
  claim if result is some(task) {
    task < @members.size and @members[task].kernel == kernel and @members[task].jobs > 0
  }

  claim every task, member in @members {
    if member.kernel == kernel and member.jobs > 0 { result is some(first) and first <= task }
  }

  @ready.of(kernel).lowest()
}

pub fn Scheduler.add_job(edit self, task: TaskId) {
  edit member = @members[task]
  member.jobs += 1
  @ready.of(member.kernel).add(task)
}

// Gives a job to each of the tasks.
pub fn Scheduler.add_jobs(edit self, tasks: [TaskId]) {
  claim @members.size == old @members.size
  claim every id, member in @members {
    member.kernel == (old @members)[id].kernel
      and member.jobs == (old @members)[id].jobs + tasks.count_of(id)
  }

  for task in tasks { @add_job(task) }
}

pub fn Scheduler.finish_job(edit self, task: TaskId) {
  edit member = @members[task]
  member.jobs -= 1
  if member.jobs == 0 { @ready.of(member.kernel).remove(task) }
}

// Moves a task to a kernel, with all the jobs that it owes.
pub fn Scheduler.move(edit self, task: TaskId, to: Kernel) {
  edit member = @members[task]
  @ready.of(member.kernel).remove(task)
  member.kernel = to
  if member.jobs > 0 { @ready.of(to).add(task) }
}
