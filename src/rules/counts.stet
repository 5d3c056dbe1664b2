// No event or job is lost, repeated or made up.
part of machine

// At every moment, each event that has reached a kernel is waiting, being handled or done.
spec fn Machine.accounts_for_every_event(self) -> Bool {
  every kernel: Kernel, interrupt: InterruptId {
    started = @history.count_of(:started(kernel, interrupt))
    handled = @history.count_of(:handled(kernel, interrupt))
    @reached(kernel, interrupt) == @owed(kernel, interrupt) + started
      and started == Int(@running(kernel) == interrupt) + handled
  }
}

// Each event that's done has given each of its tasks a job, which is owed or finished.
spec fn Machine.accounts_for_every_job(self) -> Bool {
  every id, task in @script.tasks {
    if task.source is :interrupt(interrupt) {
      @history.count_of(:handled(task.home, interrupt))
        == @jobs(id) + @history.count_of(:finished(id))
    }
  }
}

// Each handler that starts ends once, before the next in its kernel starts.
spec fn Turn.ends_each_handler_once(self, after: Machine) -> Bool {
  every kernel: Kernel {
    if @outcome is :noticed(:started(starter, interrupt)) and starter == kernel {
      @before.running(kernel) is none and after.running(kernel) == interrupt
    } else if @outcome is :noticed(:handled(ender, interrupt)) and ender == kernel {
      @before.running(kernel) == interrupt and after.running(kernel) is none
    } else {
      after.running(kernel) == @before.running(kernel)
    }
  }
}

// A count of waiting events falls only as its handler starts, and the ordinary kernel's rises only
// as the urgent kernel finishes with an event.
spec fn Turn.counts_events_exactly(self, after: Machine) -> Bool {
  every kernel: Kernel, interrupt: InterruptId {
    has_started = @outcome == :noticed(:started(kernel, interrupt))
    is_passed_on = kernel == :ordinary
      and @outcome == :noticed(:handled(:urgent, interrupt))
      and after.script.has_ordinary_handler(interrupt)
    after.owed(kernel, interrupt)
      == @before.owed(kernel, interrupt) - Int(has_started) + Int(is_passed_on)
  }
}

// A handler that ends gives each task that's declared on it exactly one job, and so does a message
// that finds room in its queue. A task gets no other, and loses one only by finishing it.
spec fn Turn.counts_jobs_exactly(self, after: Machine) -> Bool {
  every id, task in after.script.tasks {
    after.jobs(id)
      == @before.jobs(id)
        + Int(@outcome is :noticed(:handled(kernel, interrupt)) and task.is_on(kernel, interrupt))
        + Int(@outcome is :noticed(:sent(_, _, queue, :queued)) and task.source == :queue(queue))
        - Int(@outcome == :noticed(:finished(id)))
  }
}

// Every event that arrived was handled exactly once by the urgent kernel, and exactly once by the
// ordinary one if that has a handler for it. Each message was read, dropped or overwritten. Each
// task finished one job for each of its events, or each message that it read.
pub spec fn is_complete(script: Script, history: [Notice]) -> Bool {
  are_events_done = every kernel: Kernel, interrupt: InterruptId {
    is_meant = kernel == :urgent or script.has_ordinary_handler(interrupt)
    events = if is_meant { history.count_of(:arrived(interrupt)) } else { 0 }
    history.count_of(:started(kernel, interrupt)) == events
      and history.count_of(:handled(kernel, interrupt)) == events
  }

  are_messages_done = every id, queue in script.queues {
    all_sends(history, id)
        == history.count_of(:read(id))
          + sends(history, id, :dropped)
          + sends(history, id, :overwrote)
      and history.count_of(:finished(queue.reader)) == history.count_of(:read(id))
  }

  are_events_done and are_messages_done and every id, task in script.tasks {
    if task.source is :interrupt(interrupt) {
      history.count_of(:finished(id)) == history.count_of(:handled(task.home, interrupt))
    }
  }
}

spec fn Machine.arrivals(self, interrupt: InterruptId) -> Int {
  @history.count_of(:arrived(interrupt))
}

// How many of an interrupt's events have ever reached a kernel.
spec fn Machine.reached(self, kernel: Kernel, interrupt: InterruptId) -> Int {
  if kernel == :urgent { return @arrivals(interrupt) }
  if @script.has_ordinary_handler(interrupt) {
    @history.count_of(:handled(:urgent, interrupt))
  } else {
    0
  }
}
