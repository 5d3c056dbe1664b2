// A task belongs to one kernel at a time, and each crossing is reported with its cause.
part of machine

// A task changes kernel exactly when that's reported, and the report names the step that it's at,
// which needs the other kernel.
spec fn Turn.reports_every_crossing(self, after: Machine) -> Bool {
  are_all_reported = every task, member in after.scheduler.members {
    (member.kernel != @before.kernel_of(task))
      == (@outcome is :noticed(:crossed(moved, _, _)) and moved == task)
  }

  are_all_reported
    and if @outcome is :noticed(:crossed(task, to, step)) {
      after.is_at(task, step) and after.needs(task) == to and after.kernel_of(task) == to
    }
}

// A task only gets through any of a step in the kernel that the step needs.
spec fn Turn.takes_steps_in_their_own_kernel(self, after: Machine) -> Bool {
  every task, position in after.positions {
    if position != @before.positions.get(task) and @before.needs(task) is some(kernel) {
      @before.kernel_of(task) == kernel
    }
  }
}

spec fn Machine.is_at(self, task: TaskId, step: Size) -> Bool {
  task < @scheduler.members.size and @positions.get(task)?.step == step
}

// The kernel that a task has to be in for the step that it's at.
spec fn Machine.needs(self, task: TaskId) -> Kernel? {
  declared = try @script.tasks.get(task)
  match try @action(task) {
    :compute(_) | :send(_) => none
    :service(kernel, _) => kernel
    :mask(_) | :unmask => Kernel.ordinary
    :end => declared.home
  }
}
