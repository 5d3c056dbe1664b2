// These tests run the real main on a simulated machine.
import random { Rng }
import server/scenarios { CommandResult, run_command, start_command, write_file }
import ./model
import ./printout
import ./yards { Yard, large_yard, random_yard }

const yard_script: [u8] = embed "../examples/yard.script"
const yard_events: [u8] = embed "../examples/yard.events"
const yard_report: [u8] = embed "../examples/yard.report"

fn with_tool(scene: fn()) {
  scenarios.run(main, autostart: false, () => {
    write_file("yard", yard_script)
    write_file("events", yard_events)
    scene()
  })
}

test "the example, from a file and from standard input" with scenarios {
  with_tool(() => {
    expected = CommandResult { exit_code: 1, stdout: yard_report.utf8_lossy() }
    expect run_command("yard events") == expected
    expect run_command("yard -", input: yard_events.utf8_lossy()) == expected
  })
}

test "straying alone doesn't change the exit code" with scenarios {
  with_tool(() => {
    result = run_command("yard events --until 50ms")
    expect result.exit_code == 0 and result.stdout.ends_with("\n0 missed deadlines, 1 stray call\n")
  })
}

test "timers alone, and a script with nothing in it" with scenarios {
  with_tool(() => {
    write_file("timer", "interrupt a urgent 1us every 1ms\ninterrupt b ordinary 1us")
    expect run_command("timer --until 1s") == CommandResult {
      stdout: """
        Interrupt  Kernel    Received  Handled  Deferred  Most waiting  Best wait  Mean wait  Worst wait
        a          urgent        1001     1001         0             1        0ns        0ns         0ns
        b          ordinary         0        0         0             0          -          -           -

        0 missed deadlines, 0 stray calls

        """,
    }

    write_file("empty", "")
    expect run_command("empty empty")
      == CommandResult { stdout: "0 missed deadlines, 0 stray calls\n" }
  })
}

test "a trace" with scenarios {
  with_tool(() => {
    write_file(
      "small",
      """
        interrupt wheel urgent 2ns ordinary 3ns
        interrupt disk ordinary 1ns
        interrupt key urgent 1ns
        task rogue urgent on key deadline 50ns
          mask
          compute 50ns
          unmask
        end
        """,
    )
    output =
      run_command("small - --trace", input: "0ns key\n10ns disk\n20ns wheel\n30ns disk").stdout
    expect output.cut_text("\n\n").0 == """
      0.000000000s  key arrived
      0.000000000s  key's urgent handler started, after 0ns
      0.000000001s  key's urgent handler ended
      0.000000001s  rogue strayed into the ordinary kernel: mask (line 5)
      0.000000001s  rogue masked
      0.000000010s  disk arrived
      0.000000010s  disk was deferred: 1 waiting
      0.000000020s  wheel arrived
      0.000000020s  wheel's urgent handler started, after 0ns
      0.000000022s  wheel was deferred: 1 waiting
      0.000000030s  disk arrived
      0.000000030s  disk was deferred: 2 waiting
      0.000000053s  rogue unmasked, replaying 1 wheel, 2 disk
      0.000000053s  wheel's ordinary handler started, after 33ns
      0.000000056s  wheel's ordinary handler ended
      0.000000056s  disk's ordinary handler started, after 46ns
      0.000000057s  disk's ordinary handler ended
      0.000000057s  disk's ordinary handler started, after 27ns
      0.000000058s  disk's ordinary handler ended
      0.000000058s  rogue returned to the urgent kernel: end (line 8)
      0.000000058s  rogue finished, after 58ns
      0.000000058s  rogue missed its deadline of 50ns: it took 58ns
      """
  })
}

test "a response counts from its own event, through a chain that overwrites" with scenarios {
  with_tool(() => {
    write_file(
      "chain",
      """
        interrupt key urgent 1ns
        queue first holds 1 overwrite
        queue second holds 1
        task press urgent on key
          send first
        end
        task relay ordinary on first
          compute 20ns
          send second
          send second
        end
        task show ordinary on second
        end
        """,
    )
    output = run_command("chain - --trace", input: "0ns key\n5ns key\n10ns key").stdout
    expect output.cut_text("\n\n").0.lines().filter(line => not line.contains("key")).join("\n")
      == """
        0.000000001s  press sent to first: 1 waiting
        0.000000001s  press finished, after 1ns
        0.000000001s  relay read from first, after 0ns
        0.000000006s  press sent to first: 1 waiting
        0.000000006s  press finished, after 1ns
        0.000000011s  press overwrote the oldest message in first
        0.000000011s  press finished, after 1ns
        0.000000023s  relay sent to second: 1 waiting
        0.000000023s  relay dropped a message: second was full (line 10)
        0.000000023s  relay finished, after 23ns
        0.000000023s  relay read from first, after 12ns
        0.000000043s  relay dropped a message: second was full (line 9)
        0.000000043s  relay dropped a message: second was full (line 10)
        0.000000043s  relay finished, after 33ns
        0.000000043s  show read from second, after 20ns
        0.000000043s  show finished, after 43ns
        """
  })
}

fn Yard.run_command(self, is_tracing: Bool = false) -> CommandResult {
  write_file("random", @script())
  until = @until.map(time => " --until {time}ns") else ""
  trace_flag = if is_tracing { " --trace" } else { "" }
  run_command("random -{until}{trace_flag}", input: @events_file())
}

test "every crossing in the plain model is printed, and no other" (seed: u32) with scenarios {
  yard = random_yard(seed)
  with_tool(() => {
    script_lines = yard.script().lines().map(line => Text(line))
    var crossings = List<Text>()
    for line in yard.run_command().stdout.lines() {
      (before, some(cause)) = line.cut_text(" kernel: ") else continue
      (call, some(number)) = cause.trim_suffix(")").cut_text(" (line ") else panic("no line")
      [time, task, verb, _, _, kernel] = before.words().list() else panic("not a crossing")
      expect script_lines[(number.to_int() else 0) - 1] == call
      expect (verb == "strayed") == (kernel == "ordinary")
      crossings.push("{nanos.parse(time) else -1}: {task} crossed to {kernel} for {call}")
    }

    expect crossings == model.run(yard).log.filter(line => line.contains("crossed"))
  })
}

// The fixed examples check the tables' headings and padding, which this leaves out.
fn summary_rows(lines: [Str]) -> List<Text> {
  lines
    .filter(
      line => not (line.is_empty() or line.starts_with("Interrupt ") or line.starts_with("Task "))
    )
    .map(line => line.words().list().join(" "))
}

fn expect_plain_output(yard: Yard) {
  expected = model.run(yard)
  with_tool(() => {
    for is_tracing in [true, false] {
      result = yard.run_command(is_tracing)
      lines = result.stdout.lines()
      timeline = printout.timeline(expected, is_tracing)
      expect lines.first_items(timeline.size).map(line => Text(line)) == timeline
      expect summary_rows(lines[timeline.size..]) == printout.summary(expected)
      expect result.exit_code == Int(expected.tasks.any(task => task.missed > 0))
      expect result.stderr.is_empty()
    }
  })
}

test "the trace, the summary and the exit code are the plain model's" (seed: u32) with scenarios {
  expect_plain_output(random_yard(seed))
}

test "so are those of a yard with many interrupts and tasks" (seed: u32) with scenarios {
  expect_plain_output(large_yard(seed))
}

fn refusal(message: Str) -> CommandResult {
  CommandResult { exit_code: 2, stderr: "two-kernels: {message}\n" }
}

test "bad input is refused, with no summary" with scenarios {
  with_tool(() => {
    expect run_command("yard") == refusal("give EVENTS, --until or both (see --help)")
    expect run_command("yard --until 3")
      == refusal("--until must be a time such as 40us or 1.5s (see --help)")
    expect run_command(each("x events", "yard x")) == refusal("\"x\": no such file or folder")
    expect run_command("events events")
      == refusal("events, line 2: expected interrupt, queue, service or task, and then a name")
    expect run_command("yard yard") == refusal("yard, line 3: expected TIME INTERRUPT")
    expect run_command("yard -", input: "1ms axle")
      == refusal("standard input, line 1: the script has no interrupt axle")

    write_file("slow", "interrupt a urgent 9000000000s")
    expect run_command("slow -", input: "0s a\n0s a")
      == refusal("the work runs past the largest time, which is about 292 years")
  })
}

test "a file whose lines end with CR alone isn't taken for one long comment" with scenarios {
  with_tool(() => {
    write_file("cr_yard", yard_script.replace("\n", "\r"))
    write_file("cr_events", yard_events.replace("\n", "\r"))
    mistake = "line 1: a line has to end with LF or CR LF, and not with CR alone"
    expect run_command("yard cr_events") == refusal("cr_events, {mistake}")
    expect run_command("cr_yard --until 1s") == refusal("cr_yard, {mistake}")
  })
}

// Gives some lines a comment, and ends each in one of the ways that are listed.
fn retyped(text: Str, endings: [Str], edit rng: Rng) -> Text {
  var result = ""
  for line in text.lines() {
    comment = if rng.chance(0.8) { " # a note" } else { "" }
    result += "{line}{comment}{endings[rng.below(endings.size)]}"
  }

  result
}

test "comments and line endings never hide a line" (seed: u32) with scenarios {
  yard = Yard { ..random_yard(seed), until: none }
  var rng = random.new(seed)
  with_tool(() => {
    plain = yard.run_command(is_tracing: true)
    write_file("script", retyped(yard.script(), ["\n", "\r\n", "\r\r\n"], edit rng))
    write_file("events", retyped(yard.events_file(), ["\n", "\r\n", "\r\r\n"], edit rng))
    expect run_command("script events --trace") == plain

    // CR alone is refused wherever another line follows it.
    for (name, text) in [("events", yard.events_file()), ("script", yard.script())] {
      odd = retyped(text, ["\n", "\n", "\n", "\r"], edit rng)
      write_file(name, odd)
      result = run_command("script events --trace")
      if odd.trim_end().find('\r') is some(at) {
        expect result.exit_code == 2
        expect result.stderr.starts_with("two-kernels: {name}, line {odd[..at].count("\n") + 1}: ")
      } else {
        expect result == plain
      }

      write_file(name, text)
    }
  })
}

test "a reader that goes away ends the tool with 141" with scenarios {
  with_tool(() => {
    process = start_command("yard events")
    process.close_output()
    expect process.wait_for_exit(1m) == 141
  })
}
