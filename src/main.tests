// These tests run the real main on a simulated machine.
import random { Rng }
import server/scenarios { CommandResult, run_command, start_command, write_file }
import ./model
import ./printout
import ./yards { Yard, large_yard, random_yard }

const yard_script: Str = embed "../examples/yard.script"
const yard_events: Str = embed "../examples/yard.events"
const yard_report: Str = embed "../examples/yard.report"
const cured_script: Str = embed "../examples/yard-queue.script"
const cured_report: Str = embed "../examples/yard-queue.report"

// Runs the command on a new machine, which has just these files.
fn run_with_files(arguments: Str, files: [(Str, Str)], input: Str = "") -> CommandResult {
  var result = CommandResult {}
  scenarios.run(main, autostart: false, () => {
    for (name, text) in files { write_file(name, text) }
    result = run_command(arguments, input: input)
  })

  result
}

// Runs the command on a script, in a file named yard, with the events on standard input.
fn run_script(script: Str, events: Str, options: Str = "") -> CommandResult {
  run_with_files("yard - {options}", [("yard", script)], events)
}

// Many random yards never go idle, so they get the plain model's limit on late ticks.
fn with_small_limit(scene: fn()) {
  scenarios.run(() => run_tool(model.tick_limit), autostart: false, scene)
}

test "the example gives its report, with its events in a file or on standard input" with scenarios {
  expected = CommandResult { exit_code: 1, stdout: yard_report }
  expect run_with_files("yard events", [("yard", yard_script), ("events", yard_events)]) == expected
  expect run_script(yard_script, yard_events) == expected
}

test "the example, cured with a queue, meets its deadlines" with scenarios {
  expect run_script(cured_script, yard_events) == CommandResult { stdout: cured_report }
}

test "if the example's payroll masks only clerk, the clock never waits" with scenarios {
  result = run_script(yard_script.replace("  mask\n", "  mask clerk\n"), yard_events)
  rows = summary_rows(result.stdout.lines())
  expect rows.has("clock ordinary 58 58 0 1 0ns 0ns 0ns")

  // Other ordinary tasks still wait, and so does one that has strayed.
  expect result.exit_code == 1 and rows.has("route urgent 3 3 1 451us 12.233666ms 35.799ms 2ms")
}

test "straying alone doesn't change the exit code" with scenarios {
  result = run_script(yard_script, yard_events, "--until 50ms")
  expect result.exit_code == 0 and result.stdout.ends_with("\n0 missed deadlines, 1 stray call\n")
}

test "with --until, timers run with no events file" with scenarios {
  script = "interrupt a urgent 1us every 1ms\ninterrupt b ordinary 1us"
  stdout = """
    Interrupt  Kernel    Received  Handled  Deferred  Most waiting  Best wait  Mean wait  Worst wait
    a          urgent        1001     1001         0             1        0ns        0ns         0ns
    b          ordinary         0        0         0             0          -          -           -

    0 missed deadlines, 0 stray calls

    """
  expect run_with_files("yard --until 1s", [("yard", script)]) == CommandResult { stdout }
}

test "an empty script gets no tables" with scenarios {
  expect run_with_files("empty empty", [("empty", "")])
    == CommandResult { stdout: "0 missed deadlines, 0 stray calls\n" }
}

test "a trace shows each event, handler, mask and job among the incidents" with scenarios {
  script = """
    interrupt wheel urgent 2ns ordinary 3ns
    interrupt disk ordinary 1ns
    interrupt key urgent 1ns
    task rogue urgent on key deadline 50ns
      mask
      compute 50ns
      unmask
    end
    """
  output = run_script(script, "0ns key\n10ns disk\n20ns wheel\n30ns disk", "--trace").stdout
  expect output.cut_text("\n\n").0 == """
    0.000000000s  key arrived
    0.000000000s  key's urgent handler started, after 0ns
    0.000000001s  key's urgent handler ended
    0.000000001s  rogue strayed into the ordinary kernel: mask (line 5)
    0.000000001s  rogue masked
    0.000000010s  disk arrived
    0.000000010s  disk was deferred: 1 waiting
    0.000000020s  wheel arrived
    0.000000020s  wheel's urgent handler started, after 0ns
    0.000000022s  wheel was deferred: 1 waiting
    0.000000030s  disk arrived
    0.000000030s  disk was deferred: 2 waiting
    0.000000053s  rogue unmasked, replaying 1 wheel, 2 disk
    0.000000053s  wheel's ordinary handler started, after 33ns
    0.000000056s  wheel's ordinary handler ended
    0.000000056s  disk's ordinary handler started, after 46ns
    0.000000057s  disk's ordinary handler ended
    0.000000057s  disk's ordinary handler started, after 27ns
    0.000000058s  disk's ordinary handler ended
    0.000000058s  rogue returned to the urgent kernel: end (line 8)
    0.000000058s  rogue finished, after 58ns
    0.000000058s  rogue missed its deadline of 50ns: it took 58ns
    """
}

test "a response counts from its own event, through a chain that overwrites" with scenarios {
  script = """
    interrupt key urgent 1ns
    queue first holds 1 overwrite
    queue second holds 1
    task press urgent on key
      send first
    end
    task relay ordinary on first
      compute 20ns
      send second
      send second
    end
    task show ordinary on second
    end
    """
  output = run_script(script, "0ns key\n5ns key\n10ns key", "--trace").stdout
  timeline = output.cut_text("\n\n").0.lines().filter(line => not line.contains("key"))
  expect timeline.join("\n") == """
    0.000000001s  press sent to first: 1 waiting
    0.000000001s  press finished, after 1ns
    0.000000001s  relay read from first, after 0ns
    0.000000006s  press sent to first: 1 waiting
    0.000000006s  press finished, after 1ns
    0.000000011s  press overwrote the oldest message in first
    0.000000011s  press finished, after 1ns
    0.000000023s  relay sent to second: 1 waiting
    0.000000023s  relay dropped a message: second was full (line 10)
    0.000000023s  relay finished, after 23ns
    0.000000023s  relay read from first, after 12ns
    0.000000043s  relay dropped a message: second was full (line 9)
    0.000000043s  relay dropped a message: second was full (line 10)
    0.000000043s  relay finished, after 33ns
    0.000000043s  show read from second, after 20ns
    0.000000043s  show finished, after 43ns
    """
}

fn Yard.run_command(self, is_tracing: Bool = false) -> CommandResult {
  write_file("random", @script())
  until = @until.map(time => " --until {time}ns") else ""
  trace_flag = if is_tracing { " --trace" } else { "" }
  run_command("random -{until}{trace_flag}", input: @events_file())
}

test "every crossing in the plain model is printed, and no other" (seed: u32) with scenarios {
  yard = random_yard(seed)
  with_small_limit(() => {
    script_lines = yard.script().lines().map(line => Text(line))
    var crossings = List<Text>()
    for line in yard.run_command().stdout.lines() {
      (before, some(cause)) = line.cut_text(" kernel: ") else continue
      (call, some(number)) = cause.trim_suffix(")").cut_text(" (line ") else panic("no line")
      [time, task, verb, _, _, kernel] = before.words().list() else panic("not a crossing")
      expect script_lines[(number.to_int() else 0) - 1] == call
      expect (verb == "strayed") == (kernel == "ordinary")
      crossings.push("{nanos.parse(time) else -1}: {task} crossed to {kernel} for {call}")
    }

    expect crossings == model.run(yard).log.filter(line => line.contains("crossed"))
  })
}

// The fixed examples check the tables' headings and padding, which this leaves out.
fn summary_rows(lines: [Str]) -> List<Text> {
  lines
    .filter(
      line => line.words().first() is some(word) and word is not "Interrupt" | "Task" | "Queue"
    )
    .map(line => line.words().list().join(" "))
}

fn expect_plain_output(yard: Yard) {
  expected = model.run(yard)

  // If there's no summary to compare, there is with an --until.
  if expected.has_given_up { expect_plain_output(yard.with_timers_stopped()) }
  with_small_limit(() => {
    for is_tracing in [true, false] {
      result = yard.run_command(is_tracing)
      lines = result.stdout.lines()
      timeline = printout.timeline(expected, is_tracing)
      expect lines.first_items(timeline.size).map(line => Text(line)) == timeline
      if expected.has_given_up {
        expect lines.size == timeline.size
        expect result.exit_code == 2 and result.stderr.ends_with("give --until\n")
        continue
      }

      expect summary_rows(lines[timeline.size..]) == printout.summary(expected)
      has_missed = expected.tasks.any(task => task.missed > 0)
      has_dropped = expected.queue_records.any(queue => queue.dropped > 0)
      expect result.exit_code == Int(has_missed or has_dropped)
      expect result.stderr.is_empty()
    }
  })
}

test "the output is the plain model's for a small yard" (seed: u32) with scenarios {
  expect_plain_output(random_yard(seed))
}

test "the output is the plain model's for a large yard" (seed: u32) with scenarios {
  expect_plain_output(large_yard(seed))
}

test "the output is the plain model's for a small yard with queues" (seed: u32) with scenarios {
  expect_plain_output(random_yard(seed).with_queues(seed))
}

test "the output is the plain model's for a large yard with queues" (seed: u32) with scenarios {
  expect_plain_output(large_yard(seed).with_queues(seed))
}

test "the output is the plain model's for a small yard with named masks" (seed: u32)
    with scenarios {
  yard = each(random_yard(seed), random_yard(seed).with_queues(seed))
  expect_plain_output(yard.with_named_masks(seed))
}

test "the output is the plain model's for a large yard with named masks" (seed: u32)
    with scenarios {
  expect_plain_output(large_yard(seed).with_named_masks(seed))
}

// Returns the time and the words of each line that --trace prints before the summary.
fn Yard.trace(self) -> List<(Int, Text)> {
  @run_command(is_tracing: true).stdout.lines().filter_map(line => {
    (time, words) = line.cut_text("  ")
    (Int(try nanos.parse(time)), Text(try words))
  })
}

fn each_yard_with_no_until(seed: Int) -> Yard {
  yard = Yard { ..random_yard(seed), until: none }
  each(yard, yard.with_queues(seed).with_named_masks(seed), Yard { ..yard, events: [] })
}

test "nothing is spared a tick: a run goes just as it does with a later --until" (seed: u32)
    with scenarios {
  yard = each_yard_with_no_until(seed)
  with_small_limit(() => {
    trace = yard.trace()
    longer = Yard { ..yard, until: (trace.last()?.0 else 0) + 100 }
    expect longer.trace().first_items(trace.size) == trace
  })
}

fn Yard.urgent_job_ends(self) -> List<(Int, Text)> {
  @trace().filter(((_, words)) => {
    (task, some(_)) = words.cut_text(" finished") else return false
    @tasks[task.trim_prefix("t").to_int() else panic("not a task")].home == 0
  })
}

test "if no task strays, adding an ordinary event never moves an urgent job's end" (seed: u32)
    with scenarios {
  var yard = each_yard_with_no_until(seed), rng = random.new(seed + (2 << 32))
  for edit task in yard.tasks {
    if task.home == 0 {
      task.ops.retain(op => op is :compute(_) | :call(0, _) | :send(_) | :end)
    }
  }

  yard.handlers.push([none, rng.below(50)])
  yard.timers.push(none)
  lines = List.filled_by(yard.handlers.size, line => line)
  ordinary = lines.filter(line => yard.handlers[line][0] is none)
  added = (max(yard.end_of_input() + rng.below(200) - 100, 0), ordinary[rng.below(ordinary.size)])
  busier = Yard { ..yard, events: (yard.events + [added]).sorted_by(((time, _)) => time) }
  with_small_limit(() => {
    // Whichever run lasts longer has more ticks, and so may have more jobs at its end.
    (before, after) = (yard.urgent_job_ends(), busier.urgent_job_ends())
    expect after.first_items(before.size) == before.first_items(after.size)
  })
}

fn refusal(message: Str) -> CommandResult {
  CommandResult { exit_code: 2, stderr: "two-kernels: {message}\n" }
}

test "a mistake in the command line is refused" with scenarios {
  files: List<(Str, Str)> = [("yard", yard_script), ("events", yard_events)]
  expect run_with_files("yard", files) == refusal("give EVENTS, --until or both (see --help)")
  expect run_with_files("yard --until 3", files)
    == refusal("--until must be a time such as 40us or 1.5s (see --help)")
  expect run_with_files(each("x events", "yard x"), files)
    == refusal("\"x\": no such file or folder")
}

test "a mistake in a script or its events is refused, with its file and line" with scenarios {
  expect run_with_files("events events", [("events", yard_events)])
    == refusal("events, line 2: expected interrupt, queue, service or task, and then a name")
  expect run_with_files("yard yard", [("yard", yard_script)])
    == refusal("yard, line 3: expected TIME INTERRUPT")
  expect run_script(yard_script, "1ms axle")
    == refusal("standard input, line 1: the script has no interrupt axle")
}

test "work that would run past the largest time is refused" with scenarios {
  expect run_script("interrupt a urgent 9000000000s", "0s a\n0s a")
    == refusal("the work runs past the largest time, which is about 292 years")
}

test "a file whose lines end with CR alone isn't taken for one long comment" with scenarios {
  (cr_yard, cr_events) = (yard_script.replace("\n", "\r"), yard_events.replace("\n", "\r"))
  mistake = "line 1: a line has to end with LF or CR LF, and not with CR alone"
  expect run_with_files("yard events", [("yard", yard_script), ("events", cr_events)])
    == refusal("events, {mistake}")
  expect run_with_files("yard --until 1s", [("yard", cr_yard)]) == refusal("yard, {mistake}")
}

// Gives some lines a comment, and ends each in one of the ways that are listed.
fn retyped(text: Str, endings: [Str], edit rng: Rng) -> Text {
  var result = ""
  for line in text.lines() {
    comment = if rng.chance(0.8) { " # a note" } else { "" }
    result += "{line}{comment}{endings[rng.below(endings.size)]}"
  }

  result
}

test "comments and line endings never hide a line" (seed: u32) with scenarios {
  yard = Yard { ..random_yard(seed), until: none }
  var rng = random.new(seed)
  with_small_limit(() => {
    plain = yard.run_command(is_tracing: true)
    write_file("script", retyped(yard.script(), ["\n", "\r\n", "\r\r\n"], edit rng))
    write_file("events", retyped(yard.events_file(), ["\n", "\r\n", "\r\r\n"], edit rng))
    expect run_command("script events --trace") == plain

    // CR alone is refused wherever another line follows it.
    for (name, text) in [("events", yard.events_file()), ("script", yard.script())] {
      odd = retyped(text, ["\n", "\n", "\n", "\r"], edit rng)
      write_file(name, odd)
      result = run_command("script events --trace")
      if odd.trim_end().find('\r') is some(at) {
        expect result.exit_code == 2
        expect result.stderr.starts_with("two-kernels: {name}, line {odd[..at].count("\n") + 1}: ")
      } else {
        expect result == plain
      }

      write_file(name, text)
    }
  })
}

test "the command ends with 141 if whatever reads its report goes away" with scenarios {
  scenarios.run(main, autostart: false, () => {
    write_file("yard", yard_script)
    write_file("events", yard_events)
    process = start_command("yard events")
    process.close_output()
    expect process.wait_for_exit(1m) == 141
  })
}

test "a full queue drops a message, which makes the exit code 1" with scenarios {
  script = """
    interrupt scale urgent 6us
    interrupt clerk ordinary 30us
    service set_switch urgent 25us
    service write_log ordinary 300us
    queue log holds 2
    queue spare holds 1000000000000
    task route urgent on scale priority 80 deadline 2ms
      compute 120us
      send log
      call set_switch
    end
    task logger ordinary on log priority 5
      call write_log
    end
    task archive ordinary on spare
    end
    task payroll ordinary on clerk
      mask
      compute 40ms
      unmask
    end
    """
  stdout = """
    0.130126000s  route dropped a message: log was full (line 9)

    Interrupt  Kernel    Received  Handled  Deferred  Most waiting  Best wait  Mean wait  Worst wait
    scale      urgent           4        4         0             1        0ns        0ns         0ns
    clerk      ordinary         1        1         0             1        0ns        0ns         0ns

    Task     Kernel    Jobs  Strays  Missed  Best response  Mean response  Worst response  Deadline
    route    urgent       4       0       0          151us          151us           151us       2ms
    logger   ordinary     3       0       0          451us       17.439ms        30.783ms         -
    archive  ordinary     0       0       0              -              -               -         -
    payroll  ordinary     1       0       0       41.083ms       41.083ms        41.083ms         -

    Queue  Reader           Holds  Sent  Read  Dropped  Overwritten  Most waiting  Best wait  Mean wait  Worst wait
    log    logger               2     4     3        1            0             2       25us   17.013ms    30.357ms
    spare  archive  1000000000000     0     0        0            0             0          -          -           -

    0 missed deadlines, 0 stray calls, 1 dropped message

    """
  expect run_script(script, "10ms scale\n100ms clerk\n110ms scale\n120ms scale\n130ms scale\n")
    == CommandResult { exit_code: 1, stdout }
}

test "a queue that overwrites keeps the newest messages" with scenarios {
  script = """
    interrupt wheel urgent 5us
    queue speed holds 2 overwrite
    task measure urgent on wheel
      compute 10us
      send speed
    end
    task display ordinary on speed deadline 2ms
      compute 1ms
    end
    """
  stdout = """
    0.000000000s  wheel arrived
    0.000000000s  wheel's urgent handler started, after 0ns
    0.000005000s  wheel's urgent handler ended
    0.000015000s  measure sent to speed: 1 waiting
    0.000015000s  measure finished, after 15us
    0.000015000s  display read from speed, after 0ns
    0.000100000s  wheel arrived
    0.000100000s  wheel's urgent handler started, after 0ns
    0.000105000s  wheel's urgent handler ended
    0.000115000s  measure sent to speed: 1 waiting
    0.000115000s  measure finished, after 15us
    0.000200000s  wheel arrived
    0.000200000s  wheel's urgent handler started, after 0ns
    0.000205000s  wheel's urgent handler ended
    0.000215000s  measure sent to speed: 2 waiting
    0.000215000s  measure finished, after 15us
    0.000300000s  wheel arrived
    0.000300000s  wheel's urgent handler started, after 0ns
    0.000305000s  wheel's urgent handler ended
    0.000315000s  measure overwrote the oldest message in speed
    0.000315000s  measure finished, after 15us
    0.001060000s  display finished, after 1.06ms
    0.001060000s  display read from speed, after 845us
    0.002060000s  display finished, after 1.86ms
    0.002060000s  display read from speed, after 1.745ms
    0.003060000s  display finished, after 2.76ms
    0.003060000s  display missed its deadline of 2ms: it took 2.76ms

    Interrupt  Kernel  Received  Handled  Deferred  Most waiting  Best wait  Mean wait  Worst wait
    wheel      urgent         4        4         0             1        0ns        0ns         0ns

    Task     Kernel    Jobs  Strays  Missed  Best response  Mean response  Worst response  Deadline
    measure  urgent       4       0       0           15us           15us            15us         -
    display  ordinary     3       0       1         1.06ms     1.893333ms          2.76ms       2ms

    Queue  Reader   Holds  Sent  Read  Dropped  Overwritten  Most waiting  Best wait  Mean wait  Worst wait
    speed  display      2     4     3        0            1             2        0ns  863.333us     1.745ms

    1 missed deadline, 0 stray calls, 0 dropped messages

    """
  expect run_script(script, "0s wheel\n100us wheel\n200us wheel\n300us wheel\n", "--trace")
    == CommandResult { exit_code: 1, stdout }
}

test "a reader preempts its sender, strays and sends on" with scenarios {
  script = """
    interrupt scale urgent 10us
    service write_log ordinary 300us
    service set_switch urgent 25us
    queue weights holds 1
    queue bills holds 4
    task weigh urgent on scale priority 10
      compute 40us
      send weights
      send weights
      send weights
    end
    task route urgent on weights priority 20 deadline 700us
      call write_log
      send bills
      call set_switch
    end
    task billing ordinary on bills deadline 2ms
      compute 1ms
    end
    """
  stdout = """
    0.001000000s  scale arrived
    0.001000000s  scale's urgent handler started, after 0ns
    0.001010000s  scale's urgent handler ended
    0.001050000s  weigh sent to weights: 1 waiting
    0.001050000s  route read from weights, after 0ns
    0.001050000s  route strayed into the ordinary kernel: call write_log (line 13)
    0.001050000s  weigh sent to weights: 1 waiting
    0.001050000s  weigh dropped a message: weights was full (line 10)
    0.001050000s  weigh finished, after 50us
    0.001350000s  route sent to bills: 1 waiting
    0.001350000s  route returned to the urgent kernel: call set_switch (line 15)
    0.001375000s  route finished, after 375us
    0.001375000s  route read from weights, after 325us
    0.001375000s  route strayed into the ordinary kernel: call write_log (line 13)
    0.001675000s  route sent to bills: 2 waiting
    0.001675000s  route returned to the urgent kernel: call set_switch (line 15)
    0.001700000s  route finished, after 700us
    0.001700000s  billing read from bills, after 350us
    0.002700000s  billing finished, after 1.7ms
    0.002700000s  billing read from bills, after 1.025ms
    0.003700000s  billing finished, after 2.7ms
    0.003700000s  billing missed its deadline of 2ms: it took 2.7ms

    Interrupt  Kernel  Received  Handled  Deferred  Most waiting  Best wait  Mean wait  Worst wait
    scale      urgent         1        1         0             1        0ns        0ns         0ns

    Task     Kernel    Jobs  Strays  Missed  Best response  Mean response  Worst response  Deadline
    route    urgent       2       2       0          375us        537.5us           700us     700us
    weigh    urgent       1       0       0           50us           50us            50us         -
    billing  ordinary     2       0       1          1.7ms          2.2ms           2.7ms       2ms

    Queue    Reader   Holds  Sent  Read  Dropped  Overwritten  Most waiting  Best wait  Mean wait  Worst wait
    weights  route        1     3     2        1            0             1        0ns    162.5us       325us
    bills    billing      4     2     2        0            0             2      350us    687.5us     1.025ms

    1 missed deadline, 2 stray calls, 1 dropped message

    """
  expect run_script(script, "1ms scale\n", "--trace") == CommandResult { exit_code: 1, stdout }
}

test "a masked task sends, and its reader waits for the replay" with scenarios {
  script = """
    interrupt clerk ordinary 10us
    interrupt disk ordinary 50us
    queue slips holds 2
    task payroll ordinary on clerk
      mask
      send slips
      compute 1ms
      send slips
      send slips
      unmask
    end
    task printer ordinary on slips priority 5
      compute 200us
    end
    """
  stdout = """
    0.000000000s  clerk arrived
    0.000000000s  clerk's ordinary handler started, after 0ns
    0.000010000s  clerk's ordinary handler ended
    0.000010000s  payroll masked
    0.000010000s  payroll sent to slips: 1 waiting
    0.000500000s  disk arrived
    0.000500000s  disk was deferred: 1 waiting
    0.001010000s  payroll sent to slips: 2 waiting
    0.001010000s  payroll dropped a message: slips was full (line 9)
    0.001010000s  payroll unmasked, replaying 1 disk
    0.001010000s  disk's ordinary handler started, after 510us
    0.001060000s  disk's ordinary handler ended
    0.001060000s  printer read from slips, after 1.05ms
    0.001260000s  printer finished, after 1.26ms
    0.001260000s  printer read from slips, after 250us
    0.001460000s  printer finished, after 1.46ms
    0.001460000s  payroll finished, after 1.46ms

    Interrupt  Kernel    Received  Handled  Deferred  Most waiting  Best wait  Mean wait  Worst wait
    clerk      ordinary         1        1         0             1        0ns        0ns         0ns
    disk       ordinary         1        1         1             1      510us      510us       510us

    Task     Kernel    Jobs  Strays  Missed  Best response  Mean response  Worst response  Deadline
    printer  ordinary     2       0       0         1.26ms         1.36ms          1.46ms         -
    payroll  ordinary     1       0       0         1.46ms         1.46ms          1.46ms         -

    Queue  Reader   Holds  Sent  Read  Dropped  Overwritten  Most waiting  Best wait  Mean wait  Worst wait
    slips  printer      2     3     2        1            0             2      250us      650us      1.05ms

    0 missed deadlines, 0 stray calls, 1 dropped message

    """
  expect run_script(script, "0s clerk\n500us disk\n", "--trace")
    == CommandResult { exit_code: 1, stdout }
}

test "a message is taken before the events of the same instant arrive" with scenarios {
  script = """
    interrupt wheel urgent 10us
    queue log holds 1
    task brake urgent on wheel
      compute 90us
      send log
    end
    task logger ordinary on log
      compute 1ms
    end
    """
  stdout = """
    0.000000000s  wheel arrived
    0.000000000s  wheel's urgent handler started, after 0ns
    0.000010000s  wheel's urgent handler ended
    0.000100000s  brake sent to log: 1 waiting
    0.000100000s  brake finished, after 100us
    0.000100000s  logger read from log, after 0ns
    0.000100000s  wheel arrived
    0.000100000s  wheel's urgent handler started, after 0ns
    0.000110000s  wheel's urgent handler ended
    0.000200000s  brake sent to log: 1 waiting
    0.000200000s  brake finished, after 100us
    0.001200000s  logger finished, after 1.2ms
    0.001200000s  logger read from log, after 1ms
    0.002200000s  logger finished, after 2.1ms

    Interrupt  Kernel  Received  Handled  Deferred  Most waiting  Best wait  Mean wait  Worst wait
    wheel      urgent         2        2         0             1        0ns        0ns         0ns

    Task    Kernel    Jobs  Strays  Missed  Best response  Mean response  Worst response  Deadline
    brake   urgent       2       0       0          100us          100us           100us         -
    logger  ordinary     2       0       0          1.2ms         1.65ms           2.1ms         -

    Queue  Reader  Holds  Sent  Read  Dropped  Overwritten  Most waiting  Best wait  Mean wait  Worst wait
    log    logger      1     2     2        0            0             1        0ns      500us         1ms

    0 missed deadlines, 0 stray calls, 0 dropped messages

    """
  expect run_script(script, "0s wheel\n100us wheel\n", "--trace") == CommandResult { stdout }
}

test "an ordinary task may not send to an urgent reader" with scenarios {
  script = """
    interrupt scale urgent 6us ordinary 10us
    queue orders holds 4
    task clerk ordinary on scale
      send orders
    end
    task route urgent on orders
      compute 120us
    end
    """
  mistake = "yard, line 4: an ordinary task can't send to orders, which has an urgent reader"
  expect run_script(script, "1ms scale\n") == refusal(mistake)
}

test "queues may not form a loop" with scenarios {
  script = """
    interrupt scale urgent 6us
    queue retry_in holds 1
    queue retry_out holds 1
    task route urgent on scale
      send retry_in
    end
    task ask ordinary on retry_in
      send retry_out
    end
    task answer ordinary on retry_out
      send retry_in
    end
    """
  mistake =
    "yard, line 8: queues can't form a loop, and a send to retry_out leads back to this task"
  expect run_script(script, "1ms scale\n") == refusal(mistake)
}

test "a queue needs a reader" with scenarios {
  script = """
    interrupt scale urgent 6us
    queue journal holds 4
    task route urgent on scale
      send journal
    end
    """
  mistake = "yard, line 2: queue journal has no reader"
  expect run_script(script, "1ms scale\n") == refusal(mistake)
}

test "an overwrite prints nothing without --trace, and doesn't change the exit code"
    with scenarios {
  script = """
    interrupt a urgent 1us
    queue q holds 1 overwrite
    task s urgent on a
      send q
      send q
    end
    task r ordinary on q
    end
    """
  result = run_script(script, "0s a")
  expect result.exit_code == 0 and result.stdout.starts_with("Interrupt ")
  expect summary_rows(result.stdout.lines()).has("q r 1 2 1 0 1 1 0ns 0ns 0ns")
}

test "a named mask defers its own interrupt, and lets the clock through" with scenarios {
  script = """
    interrupt clock ordinary 10us every 4ms
    interrupt clerk ordinary 30us
    task payroll ordinary on clerk
      compute 5ms
      mask clerk
      compute 40ms
      unmask
    end
    """
  stdout = """
    Interrupt  Kernel    Received  Handled  Deferred  Most waiting  Best wait  Mean wait  Worst wait
    clock      ordinary        23       23         0             1        0ns        0ns         0ns
    clerk      ordinary         2        2         1             1        0ns    12.57ms     25.14ms

    Task     Kernel    Jobs  Strays  Missed  Best response  Mean response  Worst response  Deadline
    payroll  ordinary     2       0       0        45.17ms       57.725ms         70.28ms         -

    0 missed deadlines, 0 stray calls

    """
  events = "1ms clerk\n21ms clerk\n"
  expect run_script(script, events) == CommandResult { stdout }
}

test "a named mask lets other handlers run, but their tasks wait for the replay" with scenarios {
  script = """
    interrupt disk ordinary 50us
    interrupt printer ordinary 20us
    interrupt clerk ordinary 10us
    task payroll ordinary on clerk
      mask disk
      compute 1ms
      unmask
      compute 100us
    end
    task spool ordinary on printer priority 5
      compute 200us
    end
    """
  stdout = """
    0.000000000s  clerk arrived
    0.000000000s  clerk's ordinary handler started, after 0ns
    0.000010000s  clerk's ordinary handler ended
    0.000010000s  payroll masked disk
    0.000200000s  disk arrived
    0.000200000s  disk was deferred: 1 waiting
    0.000400000s  printer arrived
    0.000400000s  printer's ordinary handler started, after 0ns
    0.000410000s  disk arrived
    0.000410000s  disk was deferred: 2 waiting
    0.000420000s  printer's ordinary handler ended
    0.001030000s  payroll unmasked, replaying 2 disk
    0.001030000s  disk's ordinary handler started, after 830us
    0.001080000s  disk's ordinary handler ended
    0.001080000s  disk's ordinary handler started, after 670us
    0.001130000s  disk's ordinary handler ended
    0.001330000s  spool finished, after 930us
    0.001430000s  payroll finished, after 1.43ms

    Interrupt  Kernel    Received  Handled  Deferred  Most waiting  Best wait  Mean wait  Worst wait
    disk       ordinary         2        2         2             2      670us      750us       830us
    printer    ordinary         1        1         0             1        0ns        0ns         0ns
    clerk      ordinary         1        1         0             1        0ns        0ns         0ns

    Task     Kernel    Jobs  Strays  Missed  Best response  Mean response  Worst response  Deadline
    spool    ordinary     1       0       0          930us          930us           930us         -
    payroll  ordinary     1       0       0         1.43ms         1.43ms          1.43ms         -

    0 missed deadlines, 0 stray calls

    """
  events = "0s clerk\n200us disk\n400us printer\n410us disk\n"
  expect run_script(script, events, "--trace") == CommandResult { stdout }
}

test "named and plain masks follow one another" with scenarios {
  script = """
    interrupt disk ordinary 50us
    interrupt printer ordinary 20us
    interrupt clerk ordinary 10us
    task payroll ordinary on clerk
      mask disk
      compute 100us
      unmask
      mask
      compute 100us
      unmask
      mask printer
      compute 100us
      unmask
    end
    """
  stdout = """
    0.000000000s  clerk arrived
    0.000000000s  clerk's ordinary handler started, after 0ns
    0.000010000s  clerk's ordinary handler ended
    0.000010000s  payroll masked disk
    0.000050000s  printer arrived
    0.000050000s  disk arrived
    0.000050000s  disk was deferred: 1 waiting
    0.000050000s  printer's ordinary handler started, after 0ns
    0.000070000s  printer's ordinary handler ended
    0.000130000s  payroll unmasked, replaying 1 disk
    0.000130000s  disk's ordinary handler started, after 80us
    0.000180000s  disk's ordinary handler ended
    0.000180000s  payroll masked
    0.000200000s  printer arrived
    0.000200000s  disk arrived
    0.000200000s  disk was deferred: 1 waiting
    0.000200000s  printer was deferred: 1 waiting
    0.000280000s  payroll unmasked, replaying 1 disk, 1 printer
    0.000280000s  disk's ordinary handler started, after 80us
    0.000330000s  disk's ordinary handler ended
    0.000330000s  printer's ordinary handler started, after 130us
    0.000350000s  printer's ordinary handler ended
    0.000350000s  payroll masked printer
    0.000400000s  printer arrived
    0.000400000s  disk arrived
    0.000400000s  printer was deferred: 1 waiting
    0.000400000s  disk's ordinary handler started, after 0ns
    0.000450000s  disk's ordinary handler ended
    0.000500000s  payroll unmasked, replaying 1 printer
    0.000500000s  printer's ordinary handler started, after 100us
    0.000520000s  printer's ordinary handler ended
    0.000520000s  payroll finished, after 520us

    Interrupt  Kernel    Received  Handled  Deferred  Most waiting  Best wait  Mean wait  Worst wait
    disk       ordinary         3        3         2             1        0ns   53.333us        80us
    printer    ordinary         3        3         2             1        0ns   76.666us       130us
    clerk      ordinary         1        1         0             1        0ns        0ns         0ns

    Task     Kernel    Jobs  Strays  Missed  Best response  Mean response  Worst response  Deadline
    payroll  ordinary     1       0       0          520us          520us           520us         -

    0 missed deadlines, 0 stray calls

    """
  events =
    "0s clerk\n50us printer\n50us disk\n200us printer\n200us disk\n400us printer\n400us disk\n"
  expect run_script(script, events, "--trace") == CommandResult { stdout }
}

test "a named mask makes an urgent task stray" with scenarios {
  script = """
    interrupt scale urgent 6us
    interrupt disk ordinary 50us
    interrupt printer ordinary 20us
    service write_log ordinary 300us
    service set_switch urgent 25us
    task route urgent on scale deadline 500us
      compute 120us
      mask disk
      call write_log
      unmask
      call set_switch
    end
    """
  stdout = """
    0.001126000s  route strayed into the ordinary kernel: mask disk (line 8)
    0.001496000s  route returned to the urgent kernel: call set_switch (line 11)
    0.001521000s  route missed its deadline of 500us: it took 521us

    Interrupt  Kernel    Received  Handled  Deferred  Most waiting  Best wait  Mean wait  Worst wait
    scale      urgent           1        1         0             1        0ns        0ns         0ns
    disk       ordinary         1        1         1             1      246us      246us       246us
    printer    ordinary         1        1         0             1        0ns        0ns         0ns

    Task   Kernel  Jobs  Strays  Missed  Best response  Mean response  Worst response  Deadline
    route  urgent     1       1       1          521us          521us           521us     500us

    1 missed deadline, 1 stray call

    """
  events = "1ms scale\n1.2ms disk\n1.3ms printer\n"
  expect run_script(script, events) == CommandResult { exit_code: 1, stdout }
}

test "a mask can't name an interrupt that's declared below" with scenarios {
  script = """
    interrupt clerk ordinary 10us
    task payroll ordinary on clerk
      mask tape
      unmask
    end
    interrupt tape ordinary 50us
    """
  expect run_script(script, "1ms clerk\n")
    == refusal("yard, line 3: no interrupt tape is declared above")
}

test "named masks don't nest" with scenarios {
  script = """
    interrupt clerk ordinary 10us
    interrupt disk ordinary 50us
    task payroll ordinary on clerk
      mask disk
      mask clerk
      unmask
    end
    """
  expect run_script(script, "1ms clerk\n") == refusal("yard, line 5: this task has already masked")
}

test "a timer delays the last event's job, unless --until has stopped it" with scenarios {
  script = """
    interrupt tick urgent 200us every 1ms from 500us
    interrupt wheel urgent 0ns
    task brake urgent on wheel deadline 3100us
      compute 3ms
    end
    """
  late = """
    0.003800000s  brake missed its deadline of 3.1ms: it took 3.8ms

    Interrupt  Kernel  Received  Handled  Deferred  Most waiting  Best wait  Mean wait  Worst wait
    tick       urgent         4        4         0             1        0ns        0ns         0ns
    wheel      urgent         1        1         0             1        0ns        0ns         0ns

    Task   Kernel  Jobs  Strays  Missed  Best response  Mean response  Worst response  Deadline
    brake  urgent     1       0       1          3.8ms          3.8ms           3.8ms     3.1ms

    1 missed deadline, 0 stray calls

    """
  on_time = """
    Interrupt  Kernel  Received  Handled  Deferred  Most waiting  Best wait  Mean wait  Worst wait
    tick       urgent         0        0         0             0          -          -           -
    wheel      urgent         1        1         0             1        0ns        0ns         0ns

    Task   Kernel  Jobs  Strays  Missed  Best response  Mean response  Worst response  Deadline
    brake  urgent     1       0       0            3ms            3ms             3ms     3.1ms

    0 missed deadlines, 0 stray calls

    """
  expect run_script(script, "0s wheel\n") == CommandResult { exit_code: 1, stdout: late }
  expect run_script(script, "0s wheel\n", "--until 0s") == CommandResult { stdout: on_time }
}

test "ticks after the last event can be deferred, and none arrives just as the work ends"
    with scenarios {
  script = """
    interrupt clock ordinary 100us every 1ms from 1ms
    interrupt clerk ordinary 100us
    task payroll ordinary on clerk
      mask
      compute 2700us
      unmask
    end
    """
  stdout = """
    0.000000000s  clerk arrived
    0.000000000s  clerk's ordinary handler started, after 0ns
    0.000100000s  clerk's ordinary handler ended
    0.000100000s  payroll masked
    0.001000000s  clock arrived
    0.001000000s  clock was deferred: 1 waiting
    0.002000000s  clock arrived
    0.002000000s  clock was deferred: 2 waiting
    0.002800000s  payroll unmasked, replaying 2 clock
    0.002800000s  clock's ordinary handler started, after 1.8ms
    0.002900000s  clock's ordinary handler ended
    0.002900000s  clock's ordinary handler started, after 900us
    0.003000000s  clock's ordinary handler ended
    0.003000000s  payroll finished, after 3ms

    Interrupt  Kernel    Received  Handled  Deferred  Most waiting  Best wait  Mean wait  Worst wait
    clock      ordinary         2        2         2             2      900us     1.35ms       1.8ms
    clerk      ordinary         1        1         0             1        0ns        0ns         0ns

    Task     Kernel    Jobs  Strays  Missed  Best response  Mean response  Worst response  Deadline
    payroll  ordinary     1       0       0            3ms            3ms             3ms         -

    0 missed deadlines, 0 stray calls

    """
  expect run_script(script, "0s clerk\n", "--trace") == CommandResult { stdout }
}

test "with no events, timers tick until the work that began at 0 is done" with scenarios {
  script = """
    interrupt fast urgent 100us every 1ms
    interrupt slow ordinary 50us every 10ms
    task audit ordinary on slow deadline 2.2ms
      compute 2ms
    end
    """
  stdout = """
    0.002350000s  audit missed its deadline of 2.2ms: it took 2.35ms

    Interrupt  Kernel    Received  Handled  Deferred  Most waiting  Best wait  Mean wait  Worst wait
    fast       urgent           3        3         0             1        0ns        0ns         0ns
    slow       ordinary         1        1         0             1      100us      100us       100us

    Task   Kernel    Jobs  Strays  Missed  Best response  Mean response  Worst response  Deadline
    audit  ordinary     1       0       1         2.35ms         2.35ms          2.35ms     2.2ms

    1 missed deadline, 0 stray calls

    """
  expect run_script(script, "") == CommandResult { exit_code: 1, stdout }
}

test "timers that never leave the processor idle are stopped" with scenarios {
  script = """
    interrupt tick urgent 2ms every 1ms
    interrupt wheel urgent 4us
    """
  message = "the processor is still busy 1,000,000 ticks after the last event, so give --until"
  expect run_script(script, "5ms wheel\n") == refusal(message)
}

test "a handler of 0ns that's still waiting is work, so the next tick arrives" with scenarios {
  script = """
    interrupt tick urgent 1us every 1s from 1ms
    interrupt a urgent 1ms
    interrupt b urgent 0ns
    """
  expect run_script(script, "0s a").stdout.lines()[1].words().get(2) == "0"
  expect run_script(script, "0s a\n0s b").stdout.lines()[1].words().get(2) == "1"
}

// Returns a script whose clock is declared with these words.
fn clocked_yard(timer: Str) -> Text {
  """
    interrupt wheel urgent 4us
    interrupt clock ordinary 10us {timer}
    task brake urgent on wheel deadline 200us
      compute 60us
    end
    """
}

const unix_events = "1799280000.010s wheel\n1799280000.021s wheel\n"

test "events with Unix times are refused at once, if a quick timer has no from" with scenarios {
  mistake =
    "standard input, line 1: 1799280000.01s is more than 100,000,000 periods of clock after 0, "
      + "so say when that timer starts, as with from 1799280000.01s"
  expect run_script(clocked_yard("every 4ms"), unix_events, each("", "--trace")) == refusal(mistake)
}

test "events with Unix times run if the timer has a from" with scenarios {
  stdout = """
    Interrupt  Kernel    Received  Handled  Deferred  Most waiting  Best wait  Mean wait  Worst wait
    wheel      urgent           2        2         0             1        0ns        0ns         0ns
    clock      ordinary         6        6         0             1        0ns        0ns         0ns

    Task   Kernel  Jobs  Strays  Missed  Best response  Mean response  Worst response  Deadline
    brake  urgent     2       0       0           64us           64us            64us     200us

    0 missed deadlines, 0 stray calls

    """
  expect run_script(clocked_yard("every 4ms from 1799280000s"), unix_events)
    == CommandResult { stdout }
}

test "events with Unix times run if a timer with no from is slow" with scenarios {
  stdout = """
    Interrupt  Kernel    Received  Handled  Deferred  Most waiting  Best wait  Mean wait  Worst wait
    wheel      urgent           2        2         0             1        0ns        0ns         0ns
    clock      ordinary     20826    20826         0             1        0ns        0ns         0ns

    Task   Kernel  Jobs  Strays  Missed  Best response  Mean response  Worst response  Deadline
    brake  urgent     2       0       0           64us           64us            64us     200us

    0 missed deadlines, 0 stray calls

    """
  expect run_script(clocked_yard("every 86400s"), unix_events) == CommandResult { stdout }
}
