// Helpers that run the real command on a simulated machine. The tests that use them are in
// features/, with a file for each subject.
import server/scenarios { CommandResult, run_command, write_file }
import ./model
import ./timers { FixedLimit, LateTicks }
import ./yards { Yard }

pub const yard_script: Str = embed "../examples/yard.script"
pub const yard_events: Str = embed "../examples/yard.events"

// Plays a scene on a new machine, which has the command and no files.
pub fn with_tool(scene: fn()) { scenarios.run(main, autostart: false, scene) }

// Runs the command on a new machine, which has just these files.
pub fn run_with_files(arguments: Str, files: [(Str, Str)], input: Str = "") -> CommandResult {
  var result = CommandResult {}
  with_tool(() => {
    for (name, text) in files { write_file(name, text) }
    result = run_command(arguments, input: input)
  })

  result
}

// Runs the command on a script, in a file named yard, with the events on standard input.
pub fn run_script(script: Str, events: Str, options: Str = "") -> CommandResult {
  run_with_files("yard - {options}", [("yard", script)], events)
}

// Many random yards never go idle, so they get the plain model's limit on late ticks.
pub fn with_small_limit(scene: fn()) {
  scenarios.run(main_with_small_limit, autostart: false, scene)
}

fn main_with_small_limit() -> u8 {
  with LateTicks = FixedLimit { ticks: model.tick_limit } { main() }
}

// Runs the command on a random yard. Call it inside `with_small_limit`.
pub fn run_yard(yard: Yard, is_tracing: Bool = false) -> CommandResult {
  write_file("random", yard.script())
  until = yard.until.map(time => " --until {time}ns") else ""
  trace_flag = if is_tracing { " --trace" } else { "" }
  run_command("random -{until}{trace_flag}", input: yard.events_file())
}

// Returns the rows with one space between cells. It leaves out the tables' headings and padding,
// which the fixed cases check.
pub fn summary_rows(lines: [Str]) -> List<Text> {
  lines
    .filter(
      line => line.words().first() is some(word) and word is not "Interrupt" | "Task" | "Queue"
    )
    .map(line => line.words().list().join(" "))
}

pub fn refusal(message: Str) -> CommandResult {
  CommandResult { exit_code: 2, stderr: "two-kernels: {message}\n" }
}
