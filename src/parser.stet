// Reads a script. README.md describes the format.
import graph { Graph }
import ./kernel { Kernel, PerKernel }
import ./nanos { Nanos }
import ./script { Action, Capacity, Interrupt, Queue, Script, Source, Step, Task, Timer }

pub data InvalidLine { number: Int, message: Text }

// What's wrong with the line that's being read.
type Mistake { message: Text }

type Parser {
  interrupts: List<Interrupt> = [],
  queues: List<DeclaredQueue> = [],
  sources: Map<Text, Source> = Map(),
  services: Map<Text, (Kernel, Nanos)> = Map(),
  tasks: Map<Text, Task> = Map(),
  open: OpenTask? = none,
}

type DeclaredQueue { queue: Queue, line_number: Int, has_reader: Bool = false }

// A task whose `end` hasn't been read yet.
type OpenTask { task: Task, line_number: Int, is_masked: Bool = false }

pub fn parse(text: Str) -> Script fails InvalidLine {
  var parser = Parser {}
  for index, line in text.lines() {
    check_line_ending(line, index + 1)
    words = line.cut('#').0.words().list()
    if words.is_empty() { continue }
    parser.read_line(words, index + 1) catch mistake {
      fail InvalidLine { number: index + 1, message: mistake.message }
    }
  }

  if parser.open is some(open) {
    fail InvalidLine { number: open.line_number, message: "task {open.task.name} has no end" }
  }

  if parser.queues.first_where(declared => not declared.has_reader) is some(unread) {
    fail InvalidLine {
      number: unread.line_number,
      message: "queue {unread.queue.name} has no reader",
    }
  }

  queues = parser.queues.map(declared => declared.queue)
  result = Script(parser.interrupts, queues, parser.tasks.values())
  check_sends(result)
  result
}

// Refuses a send that would let ordinary work delay urgent work, or a run go on forever. This needs
// the whole script, since a reader may be declared below its senders.
fn check_sends(script: Script) {
  loops = loop_numbers(script)
  for task in script.tasks {
    for step in task.steps {
      :send(target) = step.action else continue
      queue = script.queues[target]
      if task.home == :ordinary and script.tasks[queue.reader].home == :urgent {
        message = "an ordinary task can't send to {queue.name}, which has an urgent reader"
        fail InvalidLine { number: step.line_number, message }
      }

      if task.source is :queue(own) and loops[own] is not none and loops[own] == loops[target] {
        message = "queues can't form a loop, and a send to {queue.name} leads back to this task"
        fail InvalidLine { number: step.line_number, message }
      }
    }
  }
}

// Gives each queue that's in a loop a number, which it shares with the other queues in that loop.
fn loop_numbers(script: Script) -> List<Int?> {
  Graph
    .of(script.queues, (edit targets, queue) => {
      for step in script.tasks[queue.reader].steps {
        if step.action is :send(target) { targets.add(target) }
      }
    })
    .cycles()
}

// CR alone doesn't end a line, so a comment before it would silently hide the lines after it.
pub fn check_line_ending(line: [u8], number: Int) {
  if line.trim().has('\r') {
    fail InvalidLine {
      number,
      message: "a line has to end with LF or CR LF, and not with CR alone",
    }
  }
}

fn Parser.read_line(edit self, words: [Str], line_number: Int) {
  if @open.take() is some(open) { return @read_step(open, words, line_number) }
  match words {
    ["interrupt", name, ..] => @read_interrupt(name, words[2..])
    ["queue", name, ..] => @read_queue(name, words[2..], line_number)
    ["service", name, ..] => @read_service(name, words[2..])
    ["task", name, ..] => @open = OpenTask { task: @read_task(name, words[2..]), line_number }
    else => fail Mistake { message: "expected interrupt, queue, service or task, and then a name" }
  }
}

fn Parser.read_interrupt(edit self, name: Str, words: [Str]) {
  check_name(name, is_taken: @sources.has(name))
  settings = read_settings(words, ["urgent", "ordinary", "every", "from"])
  handler_time = PerKernel { urgent: settings.time("urgent"), ordinary: settings.time("ordinary") }
  if handler_time.urgent is none and handler_time.ordinary is none {
    fail Mistake { message: "an interrupt needs an urgent handler, an ordinary one or both" }
  }

  @sources[name] = :interrupt(@interrupts.size)
  @interrupts.push(Interrupt { name, handler_time, timer: read_timer(settings) })
}

fn read_timer(settings: Settings) -> Timer? {
  from = settings.time("from")
  period = settings.time("every") else {
    if from is not none { fail Mistake { message: "from needs every" } }
    return none
  }

  if period == 0 { fail Mistake { message: "a timer's period can't be zero" } }
  Timer { from, period }
}

fn Parser.read_queue(edit self, name: Str, words: [Str], line_number: Int) {
  check_name(name, is_taken: @sources.has(name))
  (digits, overwrites) = match words {
    ["holds", digits] => (digits, false)
    ["holds", digits, "overwrite"] => (digits, true)
    else => fail Mistake { message: "expected queue {name} holds N [overwrite]" }
  }

  some(holds) = read_capacity(digits) else fail Mistake {
    message: "{name} has to hold a whole number of messages, from 1 to {Int.max_value()}",
  }

  @sources[name] = :queue(@queues.size)
  @queues.push(DeclaredQueue { queue: Queue { name, holds, overwrites }, line_number })
}

fn read_capacity(word: Str) -> Capacity? { Capacity.of(try word.parse_digits(10)) }

fn Parser.read_service(edit self, name: Str, words: [Str]) {
  check_name(name, is_taken: @services.has(name))
  [kernel, time] = words else fail Mistake { message: "expected service NAME KERNEL TIME" }
  @services[name] = (read_kernel(kernel), read_time(time))
}

fn Parser.read_task(edit self, name: Str, words: [Str]) -> Task {
  check_name(name, is_taken: @tasks.has(name))
  home = read_kernel(words.first() else "")
  settings = read_settings(words[1..], ["on", "priority", "deadline"])
  source_name = settings.values.get("on")
    else fail Mistake { message: "a task needs on INTERRUPT or on QUEUE" }
  source = @attach(source_name, home)
  priority = (settings.values.get("priority") else "0").parse_digits(10)
    else fail Mistake { message: "a priority is a whole number, 0 or more" }
  Task { name, home, source, priority, deadline: settings.time("deadline") }
}

// Finds what's to wake a new task. If that's a queue, the task becomes its reader.
fn Parser.attach(edit self, name: Str, home: Kernel) -> Source {
  source = @sources.get(name)
    else fail Mistake { message: "no interrupt or queue {name} is declared above" }
  match source {
    :interrupt(interrupt) => if not @interrupts[interrupt].has_handler(home) {
      fail Mistake { message: "{name} has no {home.name} handler to wake this task" }
    }
    :queue(queue) => {
      if @queues[queue].has_reader {
        fail Mistake { message: "queue {name} already has a reader" }
      }

      @queues[queue].has_reader = true
    }
  }

  source
}

fn Parser.read_step(edit self, take open: OpenTask, words: [Str], line_number: Int) {
  action = @read_action(words)
  if open.refusal(action) is some(message) { fail Mistake { message } }
  open.task.steps.push(Step { action, call: words.join(" "), line_number })
  if action is :mask(_) | :unmask { open.is_masked = action is :mask(_) }
  if action is :end { @tasks[open.task.name] = open.task } else { @open = open }
}

fn Parser.read_action(self, words: [Str]) -> Action {
  match words {
    ["compute", time] => :compute(read_time(time))
    ["call", name] => {
      (kernel, time) = @services.get(name)
        else fail Mistake { message: "no service {name} is declared above" }
      :service(kernel, time)
    }
    ["send", name] => {
      some(:queue(queue)) = @sources.get(name)
        else fail Mistake { message: "no queue {name} is declared above" }
      :send(queue)
    }
    ["mask"] => :mask(:all)
    ["mask", name] => {
      some(:interrupt(interrupt)) = @sources.get(name)
        else fail Mistake { message: "no interrupt {name} is declared above" }
      :mask(:only(interrupt))
    }
    ["mask", ..] => fail Mistake { message: "mask takes one name at most: {words[1..].join(" ")}" }
    ["unmask"] => :unmask
    ["end"] => :end
    else => fail Mistake {
      message: "expected compute TIME, call SERVICE, send QUEUE, mask [INTERRUPT], unmask or end",
    }
  }
}

// Says why a task can't do this next. A task that left the ordinary kernel or ended while it was
// masked would leave nobody there to unmask it.
fn OpenTask.refusal(self, action: Action) -> Str? {
  match action {
    :service(:urgent, _) if @task.home == :ordinary =>
      "an ordinary task can't call an urgent service"
    :service(:urgent, _) if @is_masked => "unmask before calling an urgent service"
    :mask(_) if @is_masked => "this task has already masked"
    :unmask if not @is_masked => "this task hasn't masked"
    :end if @is_masked => "unmask before the end"
    else => none
  }
}

// The pairs of words, such as `priority 5`, that end a declaration.
type Settings { values: Map<Text, Text> }

fn read_settings(words: [Str], keys: [Str]) -> Settings {
  var values = Map<Text, Text>()
  for at in 0..words.size by 2 {
    key = words[at]
    if not keys.has(key) {
      fail Mistake { message: "{key} isn't one of {keys.join(", ")}" }
    }

    if values.has(key) { fail Mistake { message: "{key} is given twice" } }
    values[key] = words.get(at + 1) else fail Mistake { message: "{key} needs a value" }
  }

  Settings { values }
}

fn Settings.time(self, key: Str) -> Nanos? { read_time(try @values.get(key)) }

fn read_time(word: Str) -> Nanos {
  nanos.parse(word) else fail Mistake { message: "{word} isn't a time such as 40us or 1.5ms" }
}

fn read_kernel(word: Str) -> Kernel {
  Kernel.from_name(word) else fail Mistake { message: "expected urgent or ordinary after the name" }
}

fn check_name(name: Str, is_taken: Bool) {
  if not name.bytes.all(byte => byte.is_letter() or byte.is_digit() or byte is '_' | '-' | '.') {
    fail Mistake { message: "a name has only ASCII letters, digits, _, - and ." }
  }

  if is_taken { fail Mistake { message: "{name} is already declared" } }
}
