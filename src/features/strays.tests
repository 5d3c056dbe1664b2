// Urgent tasks that cross into the ordinary kernel.
import server/scenarios { CommandResult }
import ../main { refusal, run_script, run_yard, with_small_limit, yard_events, yard_script }
import ../model
import ../nanos
import ../yards { each_small_yard }

with scenarios

test "a task strays once for two ordinary calls, and its next job waits behind it" {
  script = """
    interrupt scale urgent 6us
    interrupt clerk ordinary 30us
    service write_log ordinary 300us
    task route urgent on scale priority 80 deadline 2ms
      compute 120us
      call write_log
      call write_log
    end
    task payroll ordinary on clerk
      mask
      compute 10ms
      unmask
    end
    """
  stdout = """
    0.001126000s  route strayed into the ordinary kernel: call write_log (line 6)
    0.010762000s  route returned to the urgent kernel: end (line 8)
    0.010762000s  route missed its deadline of 2ms: it took 9.762ms
    0.010882000s  route strayed into the ordinary kernel: call write_log (line 6)
    0.011482000s  route returned to the urgent kernel: end (line 8)
    0.011482000s  route missed its deadline of 2ms: it took 9.482ms

    Interrupt  Kernel    Received  Handled  Deferred  Most waiting  Best wait  Mean wait  Worst wait
    scale      urgent           2        2         0             1        0ns        0ns         0ns
    clerk      ordinary         1        1         0             1        0ns        0ns         0ns

    Task     Kernel    Jobs  Strays  Missed  Best response  Mean response  Worst response  Deadline
    route    urgent       2       2       2        9.482ms        9.622ms         9.762ms       2ms
    payroll  ordinary     1       0       0       11.482ms       11.482ms        11.482ms         -

    2 missed deadlines, 2 stray calls

    """
  expect run_script(script, "0s clerk\n1ms scale\n2ms scale\n")
    == CommandResult { exit_code: 1, stdout }
}

test "straying alone doesn't change the exit code" {
  result = run_script(yard_script, yard_events, "--until 50ms")
  expect result.exit_code == 0 and result.stdout.ends_with("\n0 missed deadlines, 1 stray call\n")
}

test "an ordinary task may not call an urgent service" {
  script = """
    interrupt clerk ordinary 30us
    service set_switch urgent 25us
    task payroll ordinary on clerk
      call set_switch
    end
    """
  expect run_script(script, "0s clerk\n")
    == refusal("yard, line 4: an ordinary task can't call an urgent service")
}

test "every crossing in the plain model is printed, and no other" (seed: u32) {
  yard = each_small_yard(seed)
  with_small_limit(() => {
    script_lines = yard.script().lines().map(line => Text(line))
    var crossings = List<Text>()
    for line in run_yard(yard).stdout.lines() {
      (before, some(cause)) = line.cut_text(" kernel: ") else continue
      (call, some(number)) = cause.trim_suffix(")").cut_text(" (line ") else panic("no line")
      [time, task, verb, _, _, kernel] = before.words().list() else panic("not a crossing")
      expect script_lines[(number.to_int() else 0) - 1] == call
      expect (verb == "strayed") == (kernel == "ordinary")
      crossings.push("{nanos.parse(time) else -1}: {task} crossed to {kernel} for {call}")
    }

    expect crossings == model.run(yard).log.filter(line => line.contains("crossed"))
  })
}
