// Urgent tasks that cross into the ordinary kernel.
import server/scenarios
import ../main { run_script, run_yard, with_small_limit, yard_events, yard_script }
import ../model
import ../nanos
import ../yards { random_yard }

with scenarios

test "straying alone doesn't change the exit code" {
  result = run_script(yard_script, yard_events, "--until 50ms")
  expect result.exit_code == 0 and result.stdout.ends_with("\n0 missed deadlines, 1 stray call\n")
}

test "every crossing in the plain model is printed, and no other" (seed: u32) {
  yard = random_yard(seed)
  with_small_limit(() => {
    script_lines = yard.script().lines().map(line => Text(line))
    var crossings = List<Text>()
    for line in run_yard(yard).stdout.lines() {
      (before, some(cause)) = line.cut_text(" kernel: ") else continue
      (call, some(number)) = cause.trim_suffix(")").cut_text(" (line ") else panic("no line")
      [time, task, verb, _, _, kernel] = before.words().list() else panic("not a crossing")
      expect script_lines[(number.to_int() else 0) - 1] == call
      expect (verb == "strayed") == (kernel == "ordinary")
      crossings.push("{nanos.parse(time) else -1}: {task} crossed to {kernel} for {call}")
    }

    expect crossings == model.run(yard).log.filter(line => line.contains("crossed"))
  })
}
