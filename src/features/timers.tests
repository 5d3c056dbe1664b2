// Timers: when they stop, and their two limits.
import random
import server/scenarios { CommandResult }
import ../main { refusal, run_script, run_with_files, run_yard, with_small_limit }
import ../nanos
import ../yards { Pair, Yard, each_small_yard }

with scenarios

test "with --until, timers run with no events file" {
  script = "interrupt a urgent 1us every 1ms\ninterrupt b ordinary 1us"
  stdout = """
    Interrupt  Kernel    Received  Handled  Deferred  Most waiting  Best wait  Mean wait  Worst wait
    a          urgent        1001     1001         0             1        0ns        0ns         0ns
    b          ordinary         0        0         0             0          -          -           -

    0 missed deadlines, 0 stray calls

    """
  expect run_with_files("yard --until 1s", [("yard", script)]) == CommandResult { stdout }
}

test "a timer delays the last event's job, unless --until has stopped it" {
  script = """
    interrupt tick urgent 200us every 1ms from 500us
    interrupt wheel urgent 0ns
    task brake urgent on wheel deadline 3100us
      compute 3ms
    end
    """
  late = """
    0.003800000s  brake missed its deadline of 3.1ms: it took 3.8ms

    Interrupt  Kernel  Received  Handled  Deferred  Most waiting  Best wait  Mean wait  Worst wait
    tick       urgent         4        4         0             1        0ns        0ns         0ns
    wheel      urgent         1        1         0             1        0ns        0ns         0ns

    Task   Kernel  Jobs  Strays  Missed  Best response  Mean response  Worst response  Deadline
    brake  urgent     1       0       1          3.8ms          3.8ms           3.8ms     3.1ms

    1 missed deadline, 0 stray calls

    """
  on_time = """
    Interrupt  Kernel  Received  Handled  Deferred  Most waiting  Best wait  Mean wait  Worst wait
    tick       urgent         0        0         0             0          -          -           -
    wheel      urgent         1        1         0             1        0ns        0ns         0ns

    Task   Kernel  Jobs  Strays  Missed  Best response  Mean response  Worst response  Deadline
    brake  urgent     1       0       0            3ms            3ms             3ms     3.1ms

    0 missed deadlines, 0 stray calls

    """
  expect run_script(script, "0s wheel\n") == CommandResult { exit_code: 1, stdout: late }
  expect run_script(script, "0s wheel\n", "--until 0s") == CommandResult { stdout: on_time }
}

test "ticks after the last event can be deferred, and none arrives just as the work ends" {
  script = """
    interrupt clock ordinary 100us every 1ms from 1ms
    interrupt clerk ordinary 100us
    task payroll ordinary on clerk
      mask
      compute 2700us
      unmask
    end
    """
  stdout = """
    0.000000000s  clerk arrived
    0.000000000s  clerk's ordinary handler started, after 0ns
    0.000100000s  clerk's ordinary handler ended
    0.000100000s  payroll masked
    0.001000000s  clock arrived
    0.001000000s  clock was deferred: 1 waiting
    0.002000000s  clock arrived
    0.002000000s  clock was deferred: 2 waiting
    0.002800000s  payroll unmasked, replaying 2 clock
    0.002800000s  clock's ordinary handler started, after 1.8ms
    0.002900000s  clock's ordinary handler ended
    0.002900000s  clock's ordinary handler started, after 900us
    0.003000000s  clock's ordinary handler ended
    0.003000000s  payroll finished, after 3ms

    Interrupt  Kernel    Received  Handled  Deferred  Most waiting  Best wait  Mean wait  Worst wait
    clock      ordinary         2        2         2             2      900us     1.35ms       1.8ms
    clerk      ordinary         1        1         0             1        0ns        0ns         0ns

    Task     Kernel    Jobs  Strays  Missed  Best response  Mean response  Worst response  Deadline
    payroll  ordinary     1       0       0            3ms            3ms             3ms         -

    0 missed deadlines, 0 stray calls

    """
  expect run_script(script, "0s clerk\n", "--trace") == CommandResult { stdout }
}

test "with no events, timers tick until the work that began at 0 is done" {
  script = """
    interrupt fast urgent 100us every 1ms
    interrupt slow ordinary 50us every 10ms
    task audit ordinary on slow deadline 2.2ms
      compute 2ms
    end
    """
  stdout = """
    0.002350000s  audit missed its deadline of 2.2ms: it took 2.35ms

    Interrupt  Kernel    Received  Handled  Deferred  Most waiting  Best wait  Mean wait  Worst wait
    fast       urgent           3        3         0             1        0ns        0ns         0ns
    slow       ordinary         1        1         0             1      100us      100us       100us

    Task   Kernel    Jobs  Strays  Missed  Best response  Mean response  Worst response  Deadline
    audit  ordinary     1       0       1         2.35ms         2.35ms          2.35ms     2.2ms

    1 missed deadline, 0 stray calls

    """
  expect run_script(script, "") == CommandResult { exit_code: 1, stdout }
}

test "a handler of 0ns that's still waiting is work, so the next tick arrives" {
  script = """
    interrupt tick urgent 1us every 1s from 1ms
    interrupt a urgent 1ms
    interrupt b urgent 0ns
    """
  expect run_script(script, "0s a").stdout.lines()[1].words().get(2) == "0"
  expect run_script(script, "0s a\n0s b").stdout.lines()[1].words().get(2) == "1"
}

test "timers that never leave the processor idle are stopped" {
  script = """
    interrupt tick urgent 2ms every 1ms
    interrupt wheel urgent 4us
    """
  message = "the processor is still busy 1,000,000 ticks after the last event, so give --until"
  expect run_script(script, "5ms wheel\n") == refusal(message)
}

// Returns a script whose clock is declared with these words.
fn clocked_yard(timer: Str) -> Text {
  """
    interrupt wheel urgent 4us
    interrupt clock ordinary 10us {timer}
    task brake urgent on wheel deadline 200us
      compute 60us
    end
    """
}

const unix_events = "1799280000.010s wheel\n1799280000.021s wheel\n"

test "events with Unix times are refused at once, if a quick timer has no from" {
  mistake =
    "standard input, line 1: 1799280000.01s is more than 100,000,000 periods of clock after 0, "
      + "so say when that timer starts, as with from 1799280000.01s"
  expect run_script(clocked_yard("every 4ms"), unix_events, each("", "--trace")) == refusal(mistake)
}

test "events with Unix times run if the timer has a from" {
  stdout = """
    Interrupt  Kernel    Received  Handled  Deferred  Most waiting  Best wait  Mean wait  Worst wait
    wheel      urgent           2        2         0             1        0ns        0ns         0ns
    clock      ordinary         6        6         0             1        0ns        0ns         0ns

    Task   Kernel  Jobs  Strays  Missed  Best response  Mean response  Worst response  Deadline
    brake  urgent     2       0       0           64us           64us            64us     200us

    0 missed deadlines, 0 stray calls

    """
  expect run_script(clocked_yard("every 4ms from 1799280000s"), unix_events)
    == CommandResult { stdout }
}

test "events with Unix times run if a timer with no from is slow" {
  stdout = """
    Interrupt  Kernel    Received  Handled  Deferred  Most waiting  Best wait  Mean wait  Worst wait
    wheel      urgent           2        2         0             1        0ns        0ns         0ns
    clock      ordinary     20826    20826         0             1        0ns        0ns         0ns

    Task   Kernel  Jobs  Strays  Missed  Best response  Mean response  Worst response  Deadline
    brake  urgent     2       0       0           64us           64us            64us     200us

    0 missed deadlines, 0 stray calls

    """
  expect run_script(clocked_yard("every 86400s"), unix_events) == CommandResult { stdout }
}

// Returns the time and the words of each line that --trace prints before the summary.
fn Yard.trace(self) -> List<(Int, Text)> {
  run_yard(self, is_tracing: true).stdout.lines().filter_map(line => {
    (time, words) = line.cut_text("  ")
    (Int(try nanos.parse(time)), Text(try words))
  })
}

test "nothing is spared a tick: a run goes just as it does with a later --until" (seed: u32) {
  yard = Yard { ..each_small_yard(seed), until: none }
  with_small_limit(() => {
    trace = yard.trace()
    longer = Yard { ..yard, until: (trace.last()?.0 else 0) + 100 }
    expect longer.trace().first_items(trace.size) == trace
  })
}

// Returns the lines of the trace that say that an urgent task finished.
fn Yard.urgent_finish_lines(self) -> List<(Int, Text)> {
  @trace().filter(((_, words)) => {
    (task, some(_)) = words.cut_text(" finished") else return false
    @tasks[task.trim_prefix("t").to_int() else panic("not a task")].home == :urgent
  })
}

test "if no task strays, adding an ordinary event never moves an urgent job's end" (seed: u32) {
  var yard = Yard { ..each_small_yard(seed), until: none }.without_strays()
  var rng = random.new(seed + (2 << 32))
  yard.handlers.push(Pair { urgent: none, ordinary: rng.below(50) })
  yard.timers.push(none)
  interrupts = List.filled_by(yard.handlers.size, interrupt => interrupt)
  ordinary = interrupts.filter(interrupt => yard.handlers[interrupt].urgent is none)
  added = (max(yard.end_of_input() + rng.below(200) - 100, 0), ordinary[rng.below(ordinary.size)])
  busier = Yard { ..yard, events: (yard.events + [added]).sorted_by(((time, _)) => time) }
  with_small_limit(() => {
    // Whichever run lasts longer has more ticks, and so may have more jobs at its end.
    (before, after) = (yard.urgent_finish_lines(), busier.urgent_finish_lines())
    expect after.first_items(before.size) == before.first_items(after.size)
  })
}
