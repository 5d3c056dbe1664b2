// Masks, and the events that they defer.
import server/scenarios { CommandResult }
import ../main { refusal, run_script }

with scenarios

test "a named mask defers its own interrupt, and lets the clock through" {
  script = """
    interrupt clock ordinary 10us every 4ms
    interrupt clerk ordinary 30us
    task payroll ordinary on clerk
      compute 5ms
      mask clerk
      compute 40ms
      unmask
    end
    """
  stdout = """
    Interrupt  Kernel    Received  Handled  Deferred  Most waiting  Best wait  Mean wait  Worst wait
    clock      ordinary        23       23         0             1        0ns        0ns         0ns
    clerk      ordinary         2        2         1             1        0ns    12.57ms     25.14ms

    Task     Kernel    Jobs  Strays  Missed  Best response  Mean response  Worst response  Deadline
    payroll  ordinary     2       0       0        45.17ms       57.725ms         70.28ms         -

    0 missed deadlines, 0 stray calls

    """
  events = "1ms clerk\n21ms clerk\n"
  expect run_script(script, events) == CommandResult { stdout }
}

test "a named mask lets other handlers run, but their tasks wait for the replay" {
  script = """
    interrupt disk ordinary 50us
    interrupt printer ordinary 20us
    interrupt clerk ordinary 10us
    task payroll ordinary on clerk
      mask disk
      compute 1ms
      unmask
      compute 100us
    end
    task spool ordinary on printer priority 5
      compute 200us
    end
    """
  stdout = """
    0.000000000s  clerk arrived
    0.000000000s  clerk's ordinary handler started, after 0ns
    0.000010000s  clerk's ordinary handler ended
    0.000010000s  payroll masked disk
    0.000200000s  disk arrived
    0.000200000s  disk was deferred: 1 waiting
    0.000400000s  printer arrived
    0.000400000s  printer's ordinary handler started, after 0ns
    0.000410000s  disk arrived
    0.000410000s  disk was deferred: 2 waiting
    0.000420000s  printer's ordinary handler ended
    0.001030000s  payroll unmasked, replaying 2 disk
    0.001030000s  disk's ordinary handler started, after 830us
    0.001080000s  disk's ordinary handler ended
    0.001080000s  disk's ordinary handler started, after 670us
    0.001130000s  disk's ordinary handler ended
    0.001330000s  spool finished, after 930us
    0.001430000s  payroll finished, after 1.43ms

    Interrupt  Kernel    Received  Handled  Deferred  Most waiting  Best wait  Mean wait  Worst wait
    disk       ordinary         2        2         2             2      670us      750us       830us
    printer    ordinary         1        1         0             1        0ns        0ns         0ns
    clerk      ordinary         1        1         0             1        0ns        0ns         0ns

    Task     Kernel    Jobs  Strays  Missed  Best response  Mean response  Worst response  Deadline
    spool    ordinary     1       0       0          930us          930us           930us         -
    payroll  ordinary     1       0       0         1.43ms         1.43ms          1.43ms         -

    0 missed deadlines, 0 stray calls

    """
  events = "0s clerk\n200us disk\n400us printer\n410us disk\n"
  expect run_script(script, events, "--trace") == CommandResult { stdout }
}

test "a named mask defers an interrupt's ordinary handler, and not its urgent one" {
  script = """
    interrupt wheel urgent 4us ordinary 20us
    interrupt clerk ordinary 30us
    task brake urgent on wheel deadline 200us
      compute 75us
    end
    task payroll ordinary on clerk
      mask wheel
      compute 1ms
      unmask
    end
    """
  stdout = """
    0.000000000s  clerk arrived
    0.000000000s  clerk's ordinary handler started, after 0ns
    0.000030000s  clerk's ordinary handler ended
    0.000030000s  payroll masked wheel
    0.000500000s  wheel arrived
    0.000500000s  wheel's urgent handler started, after 0ns
    0.000504000s  wheel was deferred: 1 waiting
    0.000579000s  brake finished, after 79us
    0.001109000s  payroll unmasked, replaying 1 wheel
    0.001109000s  wheel's ordinary handler started, after 609us
    0.001129000s  wheel's ordinary handler ended
    0.001129000s  payroll finished, after 1.129ms

    Interrupt  Kernel    Received  Handled  Deferred  Most waiting  Best wait  Mean wait  Worst wait
    wheel      urgent           1        1         0             1        0ns        0ns         0ns
    wheel      ordinary         1        1         1             1      609us      609us       609us
    clerk      ordinary         1        1         0             1        0ns        0ns         0ns

    Task     Kernel    Jobs  Strays  Missed  Best response  Mean response  Worst response  Deadline
    brake    urgent       1       0       0           79us           79us            79us     200us
    payroll  ordinary     1       0       0        1.129ms        1.129ms         1.129ms         -

    0 missed deadlines, 0 stray calls

    """
  expect run_script(script, "0s clerk\n500us wheel\n", "--trace") == CommandResult { stdout }
}

test "named and plain masks follow one another" {
  script = """
    interrupt disk ordinary 50us
    interrupt printer ordinary 20us
    interrupt clerk ordinary 10us
    task payroll ordinary on clerk
      mask disk
      compute 100us
      unmask
      mask
      compute 100us
      unmask
      mask printer
      compute 100us
      unmask
    end
    """
  stdout = """
    0.000000000s  clerk arrived
    0.000000000s  clerk's ordinary handler started, after 0ns
    0.000010000s  clerk's ordinary handler ended
    0.000010000s  payroll masked disk
    0.000050000s  printer arrived
    0.000050000s  disk arrived
    0.000050000s  disk was deferred: 1 waiting
    0.000050000s  printer's ordinary handler started, after 0ns
    0.000070000s  printer's ordinary handler ended
    0.000130000s  payroll unmasked, replaying 1 disk
    0.000130000s  disk's ordinary handler started, after 80us
    0.000180000s  disk's ordinary handler ended
    0.000180000s  payroll masked
    0.000200000s  printer arrived
    0.000200000s  disk arrived
    0.000200000s  disk was deferred: 1 waiting
    0.000200000s  printer was deferred: 1 waiting
    0.000280000s  payroll unmasked, replaying 1 disk, 1 printer
    0.000280000s  disk's ordinary handler started, after 80us
    0.000330000s  disk's ordinary handler ended
    0.000330000s  printer's ordinary handler started, after 130us
    0.000350000s  printer's ordinary handler ended
    0.000350000s  payroll masked printer
    0.000400000s  printer arrived
    0.000400000s  disk arrived
    0.000400000s  printer was deferred: 1 waiting
    0.000400000s  disk's ordinary handler started, after 0ns
    0.000450000s  disk's ordinary handler ended
    0.000500000s  payroll unmasked, replaying 1 printer
    0.000500000s  printer's ordinary handler started, after 100us
    0.000520000s  printer's ordinary handler ended
    0.000520000s  payroll finished, after 520us

    Interrupt  Kernel    Received  Handled  Deferred  Most waiting  Best wait  Mean wait  Worst wait
    disk       ordinary         3        3         2             1        0ns   53.333us        80us
    printer    ordinary         3        3         2             1        0ns   76.666us       130us
    clerk      ordinary         1        1         0             1        0ns        0ns         0ns

    Task     Kernel    Jobs  Strays  Missed  Best response  Mean response  Worst response  Deadline
    payroll  ordinary     1       0       0          520us          520us           520us         -

    0 missed deadlines, 0 stray calls

    """
  events =
    "0s clerk\n50us printer\n50us disk\n200us printer\n200us disk\n400us printer\n400us disk\n"
  expect run_script(script, events, "--trace") == CommandResult { stdout }
}

test "a named mask makes an urgent task stray" {
  script = """
    interrupt scale urgent 6us
    interrupt disk ordinary 50us
    interrupt printer ordinary 20us
    service write_log ordinary 300us
    service set_switch urgent 25us
    task route urgent on scale deadline 500us
      compute 120us
      mask disk
      call write_log
      unmask
      call set_switch
    end
    """
  stdout = """
    0.001126000s  route strayed into the ordinary kernel: mask disk (line 8)
    0.001496000s  route returned to the urgent kernel: call set_switch (line 11)
    0.001521000s  route missed its deadline of 500us: it took 521us

    Interrupt  Kernel    Received  Handled  Deferred  Most waiting  Best wait  Mean wait  Worst wait
    scale      urgent           1        1         0             1        0ns        0ns         0ns
    disk       ordinary         1        1         1             1      246us      246us       246us
    printer    ordinary         1        1         0             1        0ns        0ns         0ns

    Task   Kernel  Jobs  Strays  Missed  Best response  Mean response  Worst response  Deadline
    route  urgent     1       1       1          521us          521us           521us     500us

    1 missed deadline, 1 stray call

    """
  events = "1ms scale\n1.2ms disk\n1.3ms printer\n"
  expect run_script(script, events) == CommandResult { exit_code: 1, stdout }
}

test "a mask can't name an interrupt that's declared below" {
  script = """
    interrupt clerk ordinary 10us
    task payroll ordinary on clerk
      mask tape
      unmask
    end
    interrupt tape ordinary 50us
    """
  expect run_script(script, "1ms clerk\n")
    == refusal("yard, line 3: no interrupt tape is declared above")
}

test "named masks don't nest" {
  script = """
    interrupt clerk ordinary 10us
    interrupt disk ordinary 50us
    task payroll ordinary on clerk
      mask disk
      mask clerk
      unmask
    end
    """
  expect run_script(script, "1ms clerk\n") == refusal("yard, line 5: this task has already masked")
}
