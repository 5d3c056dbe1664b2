// Ordinary work never delays urgent work.
part of machine

// While the urgent kernel has an event or a job, the processor goes to that kernel.
spec fn Machine.chooses_urgent_work_first(self, chosen: Activity) -> Bool {
  if @has_urgent_work() {
    match chosen {
      :handler(kernel, _) => kernel == :urgent
      :task(task) => @kernel_of(task) == :urgent
      :idle => false
    }
  }
}

// Nothing ordinary moves while the urgent kernel has an event or a job.
spec fn Turn.keeps_ordinary_work_behind_urgent(self, after: Machine) -> Bool {
  if @before.has_urgent_work() {
    after.running(:ordinary) == @before.running(:ordinary)
      and after.handler_spent.ordinary == @before.handler_spent.ordinary
      and every task: TaskId { @stood_still_if_ordinary(after, task) }
  }
}

// Whatever the ordinary kernel is doing, a waiting urgent handler starts at once, unless another is
// running.
spec fn Turn.starts_urgent_handler_at_once(self, after: Machine) -> Bool {
  every interrupt: InterruptId {
    if @before.owed(:urgent, interrupt) > 0
        and @before.running(:urgent) is none
        and @before.now < @limit {
      @outcome is :noticed(:started(:urgent, first)) and first <= interrupt and @elapsed(after) == 0
    }
  }
}

// An urgent handler that's running gets all of the processor's time until it's done.
spec fn Turn.lets_urgent_handler_finish(self, after: Machine) -> Bool {
  if @before.running(:urgent) is some(interrupt) and @before.now < @limit {
    end = @before.urgent_end(interrupt)
    interrupt < after.script.interrupts.size
      and if end <= @limit {
        @outcome == :noticed(:handled(:urgent, interrupt))
          and after.now == end
          and after.running(:urgent) is none
          and after.handler_spent.urgent == 0
      } else {
        @outcome is :paused
          and after.running(:urgent) == interrupt
          and after.urgent_end(interrupt) == end
      }
  }
}

// An ordinary event never changes when an urgent job ends. The urgent kernel has no handler for it,
// and passes it on without pausing for the next event. If it did pause, a job that had only its
// `end` left would have to wait for that event's handler too.
spec fn Turn.passes_ordinary_events_straight_on(self, after: Machine) -> Bool {
  if @outcome is :paused and @chosen is :handler(:urgent, interrupt) {
    after.script.interrupts.get(interrupt)?.handler_time.urgent is not none
  }
}

spec fn Machine.has_urgent_work(self) -> Bool {
  @has_events(:urgent)
    or any member in @scheduler.members { member.kernel == :urgent and member.jobs > 0 }
}

// When the running urgent handler will end, if nothing takes the processor from it.
spec fn Machine.urgent_end(self, interrupt: InterruptId) -> Int {
  @now + (@script.interrupts.get(interrupt)?.handler_time.urgent else 0) - @handler_spent.urgent
}
