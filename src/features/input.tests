// How the command line and the files are read, and what's refused. parser.tests and feed.tests try
// each kind of bad line.
import random { Rng }
import server/scenarios { CommandResult, run_command, write_file }
import ../main {
  refusal, run_script, run_with_files, run_yard, with_small_limit, yard_events, yard_script,
}
import ../yards { Yard, small_yard }

with scenarios

test "a mistake in the command line is refused" {
  files: List<(Str, Str)> = [("yard", yard_script), ("events", yard_events)]
  expect run_with_files("yard", files) == refusal("give EVENTS, --until or both (see --help)")
  expect run_with_files("yard --until 3", files)
    == refusal("--until must be a time such as 40us or 1.5s (see --help)")
  expect run_with_files(each("x events", "yard x"), files)
    == refusal("\"x\": no such file or folder")
}

test "a mistake in a script or its events is refused, with its file and line" {
  expect run_with_files("events events", [("events", yard_events)])
    == refusal("events, line 2: expected interrupt, queue, service or task, and then a name")
  expect run_with_files("yard yard", [("yard", yard_script)])
    == refusal("yard, line 3: expected TIME INTERRUPT")
  expect run_script(yard_script, "1ms axle")
    == refusal("standard input, line 1: the script has no interrupt axle")
}

test "a bad line of events ends the run after the incidents so far, with no summary" {
  script = """
    interrupt scale urgent 6us
    interrupt clerk ordinary 30us
    service write_log ordinary 300us
    task route urgent on scale priority 80 deadline 2ms
      compute 120us
      call write_log
      call write_log
    end
    task payroll ordinary on clerk
      mask
      compute 10ms
      unmask
    end
    """
  stdout = """
    0.001126000s  route strayed into the ordinary kernel: call write_log (line 6)
    0.001726000s  route returned to the urgent kernel: end (line 8)

    """
  mistake = "standard input, line 3: 4ms is before the previous event, at 5ms"
  expect run_script(script, "1ms scale\n5ms scale\n4ms scale\n")
    == CommandResult { ..refusal(mistake), stdout }
}

test "an event at the --until time arrives, and nothing after the next one is read" {
  script = """
    interrupt clock urgent 10us every 1ms
    interrupt wheel urgent 4us
    task brake urgent on wheel
      compute 2ms
    end
    """
  stdout = """
    Interrupt  Kernel  Received  Handled  Deferred  Most waiting  Best wait  Mean wait  Worst wait
    clock      urgent         3        3         0             1        0ns        0ns         0ns
    wheel      urgent         1        1         0             1       10us       10us        10us

    Task   Kernel  Jobs  Strays  Missed  Best response  Mean response  Worst response  Deadline
    brake  urgent     1       0       0        2.014ms        2.014ms         2.014ms         -

    0 missed deadlines, 0 stray calls

    """
  events = "# one car\r\n2ms wheel\r\n3ms wheel\r\n1ms axle\r\n"
  expect run_with_files("yard events --until 2ms", [("yard", script), ("events", events)])
    == CommandResult { stdout }
}

test "work that would run past the largest time is refused" {
  expect run_script("interrupt a urgent 9000000000s", "0s a\n0s a")
    == refusal("the work runs past the largest time, which is about 292 years")
}

test "a file whose lines end with CR alone isn't taken for one long comment" {
  (cr_yard, cr_events) = (yard_script.replace("\n", "\r"), yard_events.replace("\n", "\r"))
  mistake = "line 1: a line has to end with LF or CR LF, and not with CR alone"
  expect run_with_files("yard events", [("yard", yard_script), ("events", cr_events)])
    == refusal("events, {mistake}")
  expect run_with_files("yard --until 1s", [("yard", cr_yard)]) == refusal("yard, {mistake}")
}

// Gives some lines a comment, and ends each in one of the ways that are listed.
fn retyped(text: Str, endings: [Str], edit rng: Rng) -> Text {
  var result = ""
  for line in text.lines() {
    comment = if rng.chance(0.8) { " # a note" } else { "" }
    result += "{line}{comment}{endings[rng.below(endings.size)]}"
  }

  result
}

test "comments and line endings never hide a line" (seed: u32) {
  yard = Yard { ..small_yard(seed, :plain), until: none }
  var rng = random.new(seed)
  with_small_limit(() => {
    plain = run_yard(yard, is_tracing: true)
    write_file("script", retyped(yard.script(), ["\n", "\r\n", "\r\r\n"], edit rng))
    write_file("events", retyped(yard.events_file(), ["\n", "\r\n", "\r\r\n"], edit rng))
    expect run_command("script events --trace") == plain

    // CR alone is refused wherever another line follows it.
    for (name, text) in [("events", yard.events_file()), ("script", yard.script())] {
      odd = retyped(text, ["\n", "\n", "\n", "\r"], edit rng)
      write_file(name, odd)
      result = run_command("script events --trace")
      if odd.trim_end().find('\r') is some(at) {
        expect result.exit_code == 2
        expect result.stderr.starts_with("two-kernels: {name}, line {odd[..at].count("\n") + 1}: ")
      } else {
        expect result == plain
      }

      write_file(name, text)
    }
  })
}
