// The messages that wait in one queue, oldest first.
import ./arrivals { Arrivals }
import ./nanos { Nanos }

// `origin` is the arrival of the event that began it all, through any chain of queues.
pub data Message { origin: Nanos, sent_at: Nanos }

pub type Messages { origins: Arrivals = Arrivals(), send_times: Arrivals = Arrivals() }

pub fn Messages.new() -> Messages { Messages {} }

pub fn Messages.count(self) -> Size { @origins.size }

pub fn Messages.push(edit self, message: Message) {
  @origins.push(message.origin)
  @send_times.push(message.sent_at)
}

pub fn Messages.pop(edit self) -> Message? {
  Message { origin: try @origins.pop(), sent_at: try @send_times.pop() }
}
