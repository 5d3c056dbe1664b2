// What goes first when priorities or times are equal.
import server/scenarios { CommandResult }
import ../main { run_script }

with scenarios

test "of equal priorities the first declared preempts, and ending at a deadline is on time" {
  script = """
    interrupt wheel urgent 10us
    interrupt scale urgent 10us
    task brake urgent on wheel priority 5 deadline 110us
      compute 100us
    end
    task route urgent on scale priority 5
      compute 100us
    end
    """
  stdout = """
    Interrupt  Kernel  Received  Handled  Deferred  Most waiting  Best wait  Mean wait  Worst wait
    wheel      urgent         1        1         0             1        0ns        0ns         0ns
    scale      urgent         3        3         0             1        0ns        0ns         0ns

    Task   Kernel  Jobs  Strays  Missed  Best response  Mean response  Worst response  Deadline
    brake  urgent     1       0       0          110us          110us           110us     110us
    route  urgent     3       0       0          110us      146.666us           220us         -

    0 missed deadlines, 0 stray calls

    """
  expect run_script(script, "0s scale\n50us wheel\n1ms scale\n2ms scale\n")
    == CommandResult { stdout }
}

test "a handler of 0ns waits for the events of its instant, and so does the job behind it" {
  script = """
    interrupt scale urgent 3ms
    interrupt wheel urgent 1ms
    interrupt probe urgent 0ns
    task brake urgent on wheel deadline 2ms
    end
    """
  stdout = """
    0.004000000s  brake missed its deadline of 2ms: it took 4ms

    Interrupt  Kernel  Received  Handled  Deferred  Most waiting  Best wait  Mean wait  Worst wait
    scale      urgent         1        1         0             1        0ns        0ns         0ns
    wheel      urgent         1        1         0             1        0ns        0ns         0ns
    probe      urgent         1        1         0             1      3.5ms      3.5ms       3.5ms

    Task   Kernel  Jobs  Strays  Missed  Best response  Mean response  Worst response  Deadline
    brake  urgent     1       0       1            4ms            4ms             4ms       2ms

    1 missed deadline, 0 stray calls

    """
  expect run_script(script, "0s wheel\n500us probe\n1ms scale\n")
    == CommandResult { exit_code: 1, stdout }
}
