// The examples in README.md.
import server/scenarios { CommandResult }
import ../main { run_script, run_with_files, summary_rows, yard_events, yard_script }

const readme: Str = embed "../../README.md"
const first_script: Str = embed "../../examples/first.script"
const first_events: Str = embed "../../examples/first.events"
const yard_report: Str = embed "../../examples/yard.report"
const cured_script: Str = embed "../../examples/yard-queue.script"
const cured_report: Str = embed "../../examples/yard-queue.report"

with scenarios

test "the first run goes just as README.md shows it" {
  result = run_script(first_script, first_events)
  expect result.exit_code == 0
  for shown in [first_script, first_events, result.stdout[..]] {
    expect readme.contains("```\n{shown}```")
  }
}

test "the larger yard gives its report, with its events in a file or on standard input" {
  expected = CommandResult { exit_code: 1, stdout: yard_report }
  expect run_with_files("yard events", [("yard", yard_script), ("events", yard_events)]) == expected
  expect run_script(yard_script, yard_events) == expected
}

test "the larger yard, cured with a queue, meets its deadlines" {
  expect run_script(cured_script, yard_events) == CommandResult { stdout: cured_report }
}

test "if the larger yard's payroll masks only clerk, the clock never waits" {
  result = run_script(yard_script.replace("  mask\n", "  mask clerk\n"), yard_events)
  rows = summary_rows(result.stdout.lines())
  expect rows.has("clock ordinary 58 58 0 1 0ns 0ns 0ns")

  // Other ordinary tasks still wait, and so does one that has strayed.
  expect result.exit_code == 1 and rows.has("route urgent 3 3 1 451us 12.233666ms 35.799ms 2ms")
}
