// A mask holds back just the ordinary handlers that it covers, and those are replayed first.
part of machine

// No ordinary handler starts under a mask that covers it.
spec fn Turn.starts_no_masked_handler(self) -> Bool {
  if @outcome is :noticed(:started(:ordinary, interrupt)) {
    not @before.pipeline.holds_back(interrupt)
  }
}

// Masking one interrupt never keeps another waiting. Its ordinary handler starts at once, unless
// there's urgent work or another handler goes first.
spec fn Turn.starts_unnamed_handler_at_once(self, after: Machine) -> Bool {
  if @before.pipeline.mask is some(:only(named))
      and not @before.has_urgent_work()
      and @before.running(:ordinary) is none
      and @before.now < @limit {
    every interrupt: InterruptId {
      if interrupt != named and @before.owed(:ordinary, interrupt) > 0 {
        @outcome is :noticed(:started(:ordinary, first))
          and first != named
          and first <= interrupt
          and @elapsed(after) == 0
      }
    }
  }
}

// Unless a mask holds them back, the ordinary kernel's events go before its tasks, and are never
// left behind.
spec fn Machine.chooses_unmasked_events_before_tasks(self, chosen: Activity) -> Bool {
  every interrupt: InterruptId {
    if @owed(:ordinary, interrupt) > 0 and not @pipeline.holds_back(interrupt) {
      match chosen {
        :handler(_, _) => true
        :task(task) => @kernel_of(task) == :urgent
        :idle => false
      }
    }
  }
}

// No ordinary task moves until the replay's last handler has ended. Nor does the one that masked,
// while there's a handler to run for an interrupt that it didn't mask.
spec fn Turn.replays_before_any_ordinary_task(self, after: Machine) -> Bool {
  if @before.has_unmasked_events() {
    every task: TaskId { @stood_still_if_ordinary(after, task) }
  }
}

// While a task has masked, no other ordinary task moves.
spec fn Turn.keeps_other_tasks_out_under_mask(self, after: Machine) -> Bool {
  if @before.masked_by is some(masker) {
    every task: TaskId { task == masker or @stood_still_if_ordinary(after, task) }
  }
}

// Only a task's `mask` and `unmask` steps change the mask, or who has it.
spec fn Turn.masks_only_as_reported(self, after: Machine) -> Bool {
  match @outcome {
    :noticed(:masked(task, mask)) => after.pipeline.mask == mask and after.masked_by == task
    :noticed(:unmasked(_)) => after.pipeline.mask is none and after.masked_by is none
    else => after.pipeline.mask == @before.pipeline.mask and after.masked_by == @before.masked_by
  }
}

// An ordinary handler is running, or an event that no mask holds back is waiting for one.
spec fn Machine.has_unmasked_events(self) -> Bool {
  @running(:ordinary) is not none or any interrupt: InterruptId {
    @owed(:ordinary, interrupt) > 0 and not @pipeline.holds_back(interrupt)
  }
}
