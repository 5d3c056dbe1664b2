// A send never waits, and every message is read, or else counted as lost at a full queue.
part of machine

// No queue ever has more waiting than it holds.
spec fn Machine.has_no_overfull_queue(self) -> Bool {
  every id, queue in @script.queues { @waiting(id) <= queue.holds }
}

// Each message that found room is waiting or has been read, unless a later one took its place.
spec fn Machine.accounts_for_every_message(self) -> Bool {
  every id: QueueId {
    sends(@history, id, :queued) == @waiting(id) + @history.count_of(:read(id))
  }
}

// A reader owes a job for each message that's waiting, and has begun one for each that it has read.
spec fn Machine.has_one_job_for_each_message(self) -> Bool {
  every id, queue in @script.queues {
    under_way = Int(@is_being_read(id))
    @jobs(queue.reader) == @waiting(id) + under_way
      and @history.count_of(:read(id)) == under_way + @history.count_of(:finished(queue.reader))
  }
}

// A task that has the processor and is at a send gets through it at once, in the kernel that it's
// in, whatever the queue, the reader and the mask are doing.
spec fn Turn.sends_at_once(self, after: Machine) -> Bool {
  if @chosen is :task(task)
      and @before.next_read(task) is none
      and @before.action(task) is :send(queue) {
    @outcome is :noticed(:sent(sender, _, target, _))
      and sender == task
      and target == queue
      and @elapsed(after) == 0
      and after.kernel_of(task) == @before.kernel_of(task)
  }
}

// A message is lost only at a full queue, and in the way that the queue was declared.
spec fn Turn.loses_messages_only_when_full(self, after: Machine) -> Bool {
  if @outcome is :noticed(:sent(_, _, id, fate)) {
    after.script.queues.get(id) is some(queue) and match fate {
      :queued => @before.waiting(id) < queue.holds
      :overwrote => @before.waiting(id) == queue.holds and queue.overwrites
      :dropped => @before.waiting(id) == queue.holds and not queue.overwrites
    }
  }
}

// How many sends to a queue had this fate.
pub spec fn sends(history: [Notice], queue: Int, fate: Fate) -> Int {
  history.count(notice => notice is :sent(_, _, target, own) and target == queue and own == fate)
}

pub spec fn all_sends(history: [Notice], queue: Int) -> Int {
  sends(history, queue, :queued)
    + sends(history, queue, :overwrote)
    + sends(history, queue, :dropped)
}

spec fn Machine.waiting(self, queue: QueueId) -> Int { @mailboxes.get(queue)?.waiting else 0 }

spec fn Machine.is_being_read(self, queue: QueueId) -> Bool {
  @mailboxes.get(queue)?.is_being_read == true
}
