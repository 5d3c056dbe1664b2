// The messages that wait in one queue, oldest first.
import ./arrivals { Arrivals }
import ./nanos { Nanos }

// `origin` is the arrival of the event that began it all, through any chain of queues.
pub data Message { origin: Nanos, sent_at: Nanos }

pub type Messages {
  pub readonly origins: Arrivals = Arrivals(),
  pub readonly send_times: Arrivals = Arrivals(),
}
  claim @origins.size == @send_times.size

pub fn Messages.new() -> Messages { Messages {} }

pub fn Messages.count(self) -> Size { @origins.size }

pub fn Messages.push(edit self, message: Message) {
  claim @origins.times() == (old @origins).times() + [message.origin]
  claim @send_times.times() == (old @send_times).times() + [message.sent_at]

  @origins.push(message.origin)
  @send_times.push(message.sent_at)
}

pub fn Messages.pop(edit self) -> Message? {
  claim (result is none) == ((old self).count() == 0)
  claim if result is some(message) {
    [message.origin] + @origins.times() == (old @origins).times()
      and [message.sent_at] + @send_times.times() == (old @send_times).times()
  }

  Message { origin: try @origins.pop(), sent_at: try @send_times.pop() }
}
