// A slow, plain version of the computer, which shares no code with the real one. It goes one
// nanosecond at a time, and keeps every event and message in a list with the time at which it
// arrived.
import ./yards { Op, Pair, Yard, YardKernel, YardTimer, time_text }

data Event { interrupt: Int, arrival: Int }
data Handler { event: Event, left: Int }
data Message { event: Event, sent: Int }

pub data TaskState {
  kernel: YardKernel,
  jobs: List<Event> = [],
  step: Int = 0,
  spent: Int = 0,
  strays: Int = 0,
  missed: Int = 0,
}

pub data HandlerRecord {
  received: Int = 0,
  waits: List<Int> = [],
  deferred: Int = 0,
  most_waiting: Int = 0,
}

pub data QueueRecord {
  sent: Int = 0,
  waits: List<Int> = [],
  dropped: Int = 0,
  overwritten: Int = 0,
  most_waiting: Int = 0,
}

// A line that --trace prints. An incident is printed without it too.
pub data TraceLine { time: Int, text: Text, is_incident: Bool }

pub data Model {
  yard: Yard,
  tasks: List<TaskState>,
  handler_records: List<Pair<HandlerRecord>>,
  responses: List<List<Int>>,
  messages: List<List<Message>>,
  queue_records: List<QueueRecord>,
  now: Int = 0,
  waiting_events: Pair<List<Event>> = Pair { urgent: [], ordinary: [] },
  running: Pair<Handler?> = Pair { urgent: none, ordinary: none },
  masker: Int? = none,
  masked_interrupts: List<Int> = [],
  held_back: List<Int> = [],  // the interrupt of each event that this mask has deferred
  log: List<Text> = [],
  trace: List<TraceLine> = [],
  late_ticks: Int = 0,  // after the last event
  has_given_up: Bool = false,
}

// This stands in for the command's 1,000,000, which would take the model far too long.
pub const tick_limit = 100

type Turn = start(kernel: YardKernel) | handler(kernel: YardKernel) | task(Int) | nobody

// Returns each tick and event that reaches the computer, however busy it is.
pub fn arrivals(yard: Yard) -> List<(Int, Int)> {
  var all = List<(Int, Int)>()
  for now in 0..=yard.end_of_input() {
    all += ticks_at(yard, now)
    all += yard.events.filter(((time, _)) => time == now)
  }

  all
}

fn ticks_at(yard: Yard, now: Int) -> List<(Int, Int)> {
  var ticks = List<(Int, Int)>()
  for interrupt, timer in yard.timers {
    some(YardTimer { from, period }) = timer else continue
    since = now - (from else 0)
    if since >= 0 and since % period == 0 { ticks.push((now, interrupt)) }
  }

  ticks
}

pub fn run(yard: Yard) -> Model {
  events = arrivals(yard)
  var model = Model {
    yard,
    tasks: yard.tasks.map(task => TaskState { kernel: task.home }),
    handler_records: yard.handlers.map(_ => Pair {
      urgent: HandlerRecord {},
      ordinary: HandlerRecord {},
    }),
    responses: yard.tasks.map(_ => List<Int>()),
    messages: yard.queues.map(_ => List<Message>()),
    queue_records: yard.queues.map(_ => QueueRecord {}),
  }

  loop {
    // What takes no time goes before this moment's events, but handlers start after them.
    while not model.is_handler_next() and model.try_instant_turn() {}
    for (time, interrupt) in events {
      if time == model.now { model.arrive(interrupt) }
    }

    // After the last event, timers go on for as long as there's anything to do.
    if yard.until is none and model.now > yard.end_of_input() and model.turn() is not :nobody {
      for (_, interrupt) in ticks_at(yard, model.now) {
        model.late_ticks += 1
        if model.late_ticks > tick_limit { return Model { ..model, has_given_up: true } }
        model.arrive(interrupt)
      }
    }

    while model.try_instant_turn() {}
    if model.turn() is :nobody and events.all(((time, _)) => time <= model.now) { return model }

    model.pass_nanosecond()
  }
}

fn Model.arrive(edit self, interrupt: Int) {
  @receive(:urgent, Event { interrupt, arrival: @now })
  @say("i{interrupt} arrived")
  @show("i{interrupt} arrived")
}

fn Model.say(edit self, what: Str) { @log.push("{@now}: {what}") }

fn Model.show(edit self, take text: Text, is_incident: Bool = false) {
  @trace.push(TraceLine { time: @now, text, is_incident })
}

fn Model.receive(edit self, kernel: YardKernel, event: Event) {
  @waiting_events.of(kernel).push(event)
  is_held = @is_held(kernel, event)
  edit record = @handler_records[event.interrupt].of(kernel)
  record.received += 1
  if is_held { record.deferred += 1 }
  waiting = @waiting_events.of(kernel).count(other => other.interrupt == event.interrupt)
  record.most_waiting = max(record.most_waiting, waiting)
}

fn Model.is_held(self, kernel: YardKernel, event: Event) -> Bool {
  kernel == :ordinary and @masked_interrupts.has(event.interrupt)
}

fn Model.turn(self) -> Turn {
  for kernel in YardKernel.all {
    if @running.of(kernel) is not none { return :handler(kernel) }
    if @waiting_events.of(kernel).any(event => not @is_held(kernel, event)) {
      return :start(kernel)
    }

    if kernel == :ordinary and @masker is some(task) { return :task(task) }
    var best: Int? = none
    for id, state in @tasks {
      if state.kernel != kernel or not @has_work(id) { continue }
      if best is some(other) and @yard.tasks[other].priority >= @yard.tasks[id].priority {
        continue
      }

      best = id
    }

    if best is some(task) { return :task(task) }
  }

  :nobody
}

fn Model.has_work(self, id: Int) -> Bool {
  not @tasks[id].jobs.is_empty()
    or (@yard.tasks[id].cause is :message(queue) and not @messages[queue].is_empty())
}

// Returns the position of the waiting event that a kernel serves next.
fn Model.next_event_at(self, kernel: YardKernel) -> Int {
  @waiting_events.of(kernel)
      .find_min_by(event => (@is_held(kernel, event), event.interrupt, event.arrival))
    else panic("empty")
}

// This is false if the next event is only to be passed on.
fn Model.is_handler_next(self) -> Bool {
  :start(kernel) = @turn() else return false
  event = @waiting_events.of(kernel)[@next_event_at(kernel)]
  @yard.handlers[event.interrupt].of(kernel) is not none
}

fn Model.try_instant_turn(edit self) -> Bool {
  match @turn() {
    :start(kernel) => {
      event = @waiting_events.of(kernel).remove(@next_event_at(kernel))
      @running.of(kernel) = Handler {
        event,
        left: @yard.handlers[event.interrupt].of(kernel) else 0,
      }

      @handler_records[event.interrupt].of(kernel).waits.push(@now - event.arrival)
      @say("i{event.interrupt} started {kernel.name}")
      if @yard.handlers[event.interrupt].of(kernel) is not none {
        wait = time_text(@now - event.arrival)
        @show("i{event.interrupt}'s {kernel.name} handler started, after {wait}")
      }

      @finish_handler_if_done(kernel)
      true
    }
    :task(task) => @try_instant_step(task)
    :handler(_) | :nobody => false
  }
}

fn Model.finish_handler_if_done(edit self, kernel: YardKernel) {
  some(Handler { event, left: 0 }) = @running.of(kernel) else return
  @running.of(kernel) = none
  @say("i{event.interrupt} handled {kernel.name}")
  for id, task in @yard.tasks {
    if task.cause == :event(event.interrupt) and task.home == kernel { @tasks[id].jobs.push(event) }
  }

  is_passed_on = kernel == :urgent and @yard.handlers[event.interrupt].ordinary is not none
  if is_passed_on { @receive(:ordinary, event) }
  if is_passed_on and @is_held(:ordinary, event) {
    @held_back.push(event.interrupt)
    @show(
      "i{event.interrupt} was deferred: {@held_back.count(held => held == event.interrupt)} waiting"
    )
  } else if @yard.handlers[event.interrupt].of(kernel) is not none {
    @show("i{event.interrupt}'s {kernel.name} handler ended")
  }
}

fn Model.try_instant_step(edit self, id: Int) -> Bool {
  if @yard.tasks[id].cause is :message(queue) and @tasks[id].jobs.is_empty() {
    @take_message(id, queue)
    return true
  }

  op = @yard.tasks[id].ops[@tasks[id].step]
  needed = match op {
    :compute(_) | :send(_) => @tasks[id].kernel
    :call(kernel, _) => kernel
    :mask(_) | :unmask => YardKernel.ordinary
    :end => @yard.tasks[id].home
  }

  if needed != @tasks[id].kernel {
    @tasks[id].kernel = needed
    @say("t{id} crossed to {needed.name} for {op.text()}")
    if needed == :ordinary { @tasks[id].strays += 1 }
    move = if needed == :ordinary { "strayed into the ordinary" } else { "returned to the urgent" }
    cause = "{op.text()} (line {@yard.line_number(id, @tasks[id].step)})"
    @show("t{id} {move} kernel: {cause}", is_incident: true)
    return true
  }

  match op {
    :compute(time) | :call(_, time) => if @tasks[id].spent < time { return false }
    :send(queue) => @send(id, queue)
    :mask(named) => {
      @masker = id
      @masked_interrupts = List.filled_by(@yard.handlers.size, interrupt => interrupt)
      var text = "t{id} masked"
      if named is some(interrupt) {
        @masked_interrupts = [interrupt]
        text += " i{interrupt}"
      }

      @say(text)
      @show(text)
    }
    :unmask => {
      @masker = none
      @masked_interrupts.clear()
      @say("t{id} unmasked")
      @show_replay(id)
    }
    :end => {
      event = @tasks[id].jobs.remove(0)
      @responses[id].push(@now - event.arrival)
      @say("t{id} finished")
      @show_response(id, @now - event.arrival)
    }
  }

  @tasks[id].step = (@tasks[id].step + 1) % @yard.tasks[id].ops.size
  @tasks[id].spent = 0
  true
}

fn Model.take_message(edit self, id: Int, queue: Int) {
  message = @messages[queue].remove(0)
  @tasks[id].jobs.push(message.event)
  @queue_records[queue].waits.push(@now - message.sent)
  @say("q{queue} was read")
  @show("t{id} read from q{queue}, after {time_text(@now - message.sent)}")
}

// This always adds the message, and then removes one if there are too many.
fn Model.send(edit self, id: Int, queue: Int) {
  @queue_records[queue].sent += 1
  @messages[queue].push(Message { event: @tasks[id].jobs[0], sent: @now })
  waiting = @messages[queue].size
  if waiting <= @yard.queues[queue].holds {
    @queue_records[queue].most_waiting = max(@queue_records[queue].most_waiting, waiting)
    @say("t{id} sent to q{queue}: queued")
    @show("t{id} sent to q{queue}: {waiting} waiting")
  } else if @yard.queues[queue].overwrites {
    @messages[queue].remove(0)
    @queue_records[queue].overwritten += 1
    @say("t{id} sent to q{queue}: overwrote")
    @show("t{id} overwrote the oldest message in q{queue}")
  } else {
    @messages[queue].pop()
    @queue_records[queue].dropped += 1
    @say("t{id} sent to q{queue}: dropped")
    line = @yard.line_number(id, @tasks[id].step)
    @show("t{id} dropped a message: q{queue} was full (line {line})", is_incident: true)
  }
}

// This lists what was said to be deferred, where the real trace reads the kernel's counters.
fn Model.show_replay(edit self, id: Int) {
  var text = "t{id} unmasked", separator = ", replaying"
  for interrupt in 0..@yard.handlers.size {
    count = @held_back.count(held => held == interrupt)
    if count == 0 { continue }
    text += "{separator} {count} i{interrupt}"
    separator = ","
  }

  @held_back.clear()
  @show(text)
}

fn Model.show_response(edit self, id: Int, response: Int) {
  took = time_text(response)
  @show("t{id} finished, after {took}")
  if @yard.tasks[id].deadline is some(deadline) and deadline < response {
    @tasks[id].missed += 1
    @show("t{id} missed its deadline of {time_text(deadline)}: it took {took}", is_incident: true)
  }
}

fn Model.pass_nanosecond(edit self) {
  turn = @turn()
  @now += 1
  match turn {
    :handler(kernel) => {
      if edit @running.of(kernel) is some(handler) { handler.left -= 1 }
      @finish_handler_if_done(kernel)
    }
    :task(id) => @tasks[id].spent += 1
    :start(_) | :nobody => {}
  }
}
