// One handler or task has the processor at a time, and takes just the time that the script says.
part of machine

// Within a kernel, handlers go before tasks, and the lowest interrupt or task goes first. Only the
// mask changes that.
spec fn Machine.chooses_in_order(self, chosen: Activity) -> Bool {
  match chosen {
    :handler(kernel, interrupt) => if @running(kernel) is none {
      every lower in 0..interrupt {
        @owed(kernel, lower) == 0 or (kernel == :ordinary and @pipeline.holds_back(lower))
      }
    }
    :task(task) => if task != @masked_by {
      @jobs(task) > 0 and not @has_events(:urgent) and every earlier in 0..task {
        @jobs(earlier) == 0 or @kernel_of(earlier) != @kernel_of(task)
      }
    }
    :idle => true
  }
}

// Only what was chosen gets the processor, and any notice is about that.
spec fn Turn.runs_only_the_chosen(self, after: Machine) -> Bool {
  match @chosen {
    :handler(kernel, interrupt) => @only_handler_ran(after, kernel, interrupt)
    :task(task) => @only_task_ran(after, task)
    :idle => @outcome is :paused and identical(after, @before)
  }
}

spec fn Turn.only_handler_ran(
  self,
  after: Machine,
  kernel: Kernel,
  interrupt: InterruptId,
) -> Bool {
  other: Kernel = if kernel == :urgent { :ordinary } else { :urgent }
  is_its_outcome = @outcome == :paused
    or @outcome == :noticed(:started(kernel, interrupt))
    or @outcome == :noticed(:handled(kernel, interrupt))
  is_its_outcome
    and after.handler_spent.of(other) == @before.handler_spent.of(other)
    and every task: TaskId { @stood_still(after, task) }
}

spec fn Turn.only_task_ran(self, after: Machine, task: TaskId) -> Bool {
  is_its_outcome = match @outcome {
    :paused | :worked => true
    :noticed(:masked(id, _) | :unmasked(id) | :crossed(id, _, _) | :finished(id)) => id == task
    :noticed(:sent(id, _, _, _)) => id == task
    :noticed(:read(queue)) => @before.next_read(task) == queue
    :noticed(:arrived(_) | :started(_, _) | :handled(_, _)) => false
  }

  is_its_outcome
    and identical(after.pipeline.stages, @before.pipeline.stages)
    and after.handler_spent == @before.handler_spent
    and every other: TaskId { other == task or @stood_still(after, other) }
}

// All of the time that passes goes to a handler that was chosen, which is done when it has had just
// what the script says.
spec fn Turn.gives_handler_its_time(self, after: Machine) -> Bool {
  :handler(kernel, interrupt) = @chosen else return true
  spent = @before.handler_spent.of(kernel) + @elapsed(after)
  if @outcome is :noticed(:handled(_, _)) {
    spent == (after.script.interrupts.get(interrupt)?.handler_time.of(kernel) else 0)
  } else {
    spent == after.handler_spent.of(kernel)
  }
}

// A task that was chosen takes its steps in order, and its job ends only at `end`. All of the time
// that passes goes to its step, which is done when it has had just what the script says.
spec fn Turn.follows_the_script(self, after: Machine) -> Bool {
  :task(task) = @chosen else return true
  (some(from), some(to)) =
    (@before.positions.get(task), after.positions.get(task)) else return false
  elapsed = @elapsed(after)
  if @before.next_read(task) is some(queue) {
    return @outcome == :noticed(:read(queue))
      and after.next_read(task) is none
      and to == from
      and elapsed == 0
  }

  action = @before.action(task) else return false
  match (action, @outcome) {
    (_, :noticed(:crossed(_, _, _))) => to == from and elapsed == 0
    (:compute(time) | :service(_, time), :paused) =>
      to.step == from.step and to.spent == from.spent + elapsed and to.spent < time
    (:compute(time) | :service(_, time), :worked) =>
      to.step == from.step + 1 and to.spent == 0 and from.spent + elapsed == time
    (:mask(wanted), :noticed(:masked(_, mask))) =>
      mask == wanted and to.step == from.step + 1 and to.spent == from.spent and elapsed == 0
    (:unmask, :noticed(:unmasked(_))) =>
      to.step == from.step + 1 and to.spent == from.spent and elapsed == 0
    (:send(queue), :noticed(:sent(_, step, target, _))) => step == from.step
      and target == queue
      and to.step == from.step + 1
      and to.spent == from.spent
      and elapsed == 0
    (:end, :noticed(:finished(_))) => to.step == 0 and to.spent == from.spent and elapsed == 0
    else => false
  }
}
