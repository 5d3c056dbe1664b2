// Queues, and the tasks that send to them and read them.
import server/scenarios { CommandResult }
import ../main { refusal, run_script, run_with_files, summary_rows }

with scenarios

test "a full queue drops a message, which makes the exit code 1" {
  script = """
    interrupt scale urgent 6us
    interrupt clerk ordinary 30us
    service set_switch urgent 25us
    service write_log ordinary 300us
    queue log holds 2
    queue spare holds 1000000000000
    task route urgent on scale priority 80 deadline 2ms
      compute 120us
      send log
      call set_switch
    end
    task logger ordinary on log priority 5
      call write_log
    end
    task archive ordinary on spare
    end
    task payroll ordinary on clerk
      mask
      compute 40ms
      unmask
    end
    """
  stdout = """
    0.130126000s  route dropped a message: log was full (line 9)

    Interrupt  Kernel    Received  Handled  Deferred  Most waiting  Best wait  Mean wait  Worst wait
    scale      urgent           4        4         0             1        0ns        0ns         0ns
    clerk      ordinary         1        1         0             1        0ns        0ns         0ns

    Task     Kernel    Jobs  Strays  Missed  Best response  Mean response  Worst response  Deadline
    route    urgent       4       0       0          151us          151us           151us       2ms
    logger   ordinary     3       0       0          451us       17.439ms        30.783ms         -
    archive  ordinary     0       0       0              -              -               -         -
    payroll  ordinary     1       0       0       41.083ms       41.083ms        41.083ms         -

    Queue  Reader           Holds  Sent  Read  Dropped  Overwritten  Most waiting  Best wait  Mean wait  Worst wait
    log    logger               2     4     3        1            0             2       25us   17.013ms    30.357ms
    spare  archive  1000000000000     0     0        0            0             0          -          -           -

    0 missed deadlines, 0 stray calls, 1 dropped message

    """
  expect run_script(script, "10ms scale\n100ms clerk\n110ms scale\n120ms scale\n130ms scale\n")
    == CommandResult { exit_code: 1, stdout }
}

test "a queue that overwrites keeps the newest messages" {
  script = """
    interrupt wheel urgent 5us
    queue speed holds 2 overwrite
    task measure urgent on wheel
      compute 10us
      send speed
    end
    task display ordinary on speed deadline 2ms
      compute 1ms
    end
    """
  stdout = """
    0.000000000s  wheel arrived
    0.000000000s  wheel's urgent handler started, after 0ns
    0.000005000s  wheel's urgent handler ended
    0.000015000s  measure sent to speed: 1 waiting
    0.000015000s  measure finished, after 15us
    0.000015000s  display read from speed, after 0ns
    0.000100000s  wheel arrived
    0.000100000s  wheel's urgent handler started, after 0ns
    0.000105000s  wheel's urgent handler ended
    0.000115000s  measure sent to speed: 1 waiting
    0.000115000s  measure finished, after 15us
    0.000200000s  wheel arrived
    0.000200000s  wheel's urgent handler started, after 0ns
    0.000205000s  wheel's urgent handler ended
    0.000215000s  measure sent to speed: 2 waiting
    0.000215000s  measure finished, after 15us
    0.000300000s  wheel arrived
    0.000300000s  wheel's urgent handler started, after 0ns
    0.000305000s  wheel's urgent handler ended
    0.000315000s  measure overwrote the oldest message in speed
    0.000315000s  measure finished, after 15us
    0.001060000s  display finished, after 1.06ms
    0.001060000s  display read from speed, after 845us
    0.002060000s  display finished, after 1.86ms
    0.002060000s  display read from speed, after 1.745ms
    0.003060000s  display finished, after 2.76ms
    0.003060000s  display missed its deadline of 2ms: it took 2.76ms

    Interrupt  Kernel  Received  Handled  Deferred  Most waiting  Best wait  Mean wait  Worst wait
    wheel      urgent         4        4         0             1        0ns        0ns         0ns

    Task     Kernel    Jobs  Strays  Missed  Best response  Mean response  Worst response  Deadline
    measure  urgent       4       0       0           15us           15us            15us         -
    display  ordinary     3       0       1         1.06ms     1.893333ms          2.76ms       2ms

    Queue  Reader   Holds  Sent  Read  Dropped  Overwritten  Most waiting  Best wait  Mean wait  Worst wait
    speed  display      2     4     3        0            1             2        0ns  863.333us     1.745ms

    1 missed deadline, 0 stray calls, 0 dropped messages

    """
  expect run_script(script, "0s wheel\n100us wheel\n200us wheel\n300us wheel\n", "--trace")
    == CommandResult { exit_code: 1, stdout }
}

test "an overwrite prints nothing without --trace, and doesn't change the exit code" {
  script = """
    interrupt a urgent 1us
    queue q holds 1 overwrite
    task s urgent on a
      send q
      send q
    end
    task r ordinary on q
    end
    """
  result = run_script(script, "0s a")
  expect result.exit_code == 0 and result.stdout.starts_with("Interrupt ")
  expect summary_rows(result.stdout.lines()).has("q r 1 2 1 0 1 1 0ns 0ns 0ns")
}

test "overwriting hides a reader that's shut out for longer than its deadline" {
  script = """
    interrupt wheel urgent 5us every 1ms
    interrupt clerk ordinary 10us every 1s
    queue speed holds 1 overwrite
    task measure urgent on wheel
      send speed
    end
    task payroll ordinary on clerk priority 9
      mask
      compute 9500us
      unmask
    end
    task display ordinary on speed deadline 2ms
      compute 100us
    end
    """
  stdout = """
    Interrupt  Kernel    Received  Handled  Deferred  Most waiting  Best wait  Mean wait  Worst wait
    wheel      urgent          11       11         0             1        0ns        0ns         0ns
    clerk      ordinary         1        1         0             1        5us        5us         5us

    Task     Kernel    Jobs  Strays  Missed  Best response  Mean response  Worst response  Deadline
    payroll  ordinary     1       0       0         9.56ms         9.56ms          9.56ms         -
    measure  urgent      11       0       0            5us            5us             5us         -
    display  ordinary     2       0       0          105us        382.5us           660us       2ms

    Queue  Reader   Holds  Sent  Read  Dropped  Overwritten  Most waiting  Best wait  Mean wait  Worst wait
    speed  display      1    11     2        0            9             1        0ns    277.5us       555us

    0 missed deadlines, 0 stray calls, 0 dropped messages

    """
  expect run_with_files("yard --until 10ms", [("yard", script)]) == CommandResult { stdout }
}

test "a response counts from its own event, through a chain that overwrites" {
  script = """
    interrupt key urgent 1ns
    queue first holds 1 overwrite
    queue second holds 1
    task press urgent on key
      send first
    end
    task relay ordinary on first
      compute 20ns
      send second
      send second
    end
    task show ordinary on second
    end
    """
  output = run_script(script, "0ns key\n5ns key\n10ns key", "--trace").stdout
  timeline = output.cut_text("\n\n").0.lines().filter(line => not line.contains("key"))
  expect timeline.join("\n") == """
    0.000000001s  press sent to first: 1 waiting
    0.000000001s  press finished, after 1ns
    0.000000001s  relay read from first, after 0ns
    0.000000006s  press sent to first: 1 waiting
    0.000000006s  press finished, after 1ns
    0.000000011s  press overwrote the oldest message in first
    0.000000011s  press finished, after 1ns
    0.000000023s  relay sent to second: 1 waiting
    0.000000023s  relay dropped a message: second was full (line 10)
    0.000000023s  relay finished, after 23ns
    0.000000023s  relay read from first, after 12ns
    0.000000043s  relay dropped a message: second was full (line 9)
    0.000000043s  relay dropped a message: second was full (line 10)
    0.000000043s  relay finished, after 33ns
    0.000000043s  show read from second, after 20ns
    0.000000043s  show finished, after 43ns
    """
}

test "a reader preempts its sender, strays and sends on" {
  script = """
    interrupt scale urgent 10us
    service write_log ordinary 300us
    service set_switch urgent 25us
    queue weights holds 1
    queue bills holds 4
    task weigh urgent on scale priority 10
      compute 40us
      send weights
      send weights
      send weights
    end
    task route urgent on weights priority 20 deadline 700us
      call write_log
      send bills
      call set_switch
    end
    task billing ordinary on bills deadline 2ms
      compute 1ms
    end
    """
  stdout = """
    0.001000000s  scale arrived
    0.001000000s  scale's urgent handler started, after 0ns
    0.001010000s  scale's urgent handler ended
    0.001050000s  weigh sent to weights: 1 waiting
    0.001050000s  route read from weights, after 0ns
    0.001050000s  route strayed into the ordinary kernel: call write_log (line 13)
    0.001050000s  weigh sent to weights: 1 waiting
    0.001050000s  weigh dropped a message: weights was full (line 10)
    0.001050000s  weigh finished, after 50us
    0.001350000s  route sent to bills: 1 waiting
    0.001350000s  route returned to the urgent kernel: call set_switch (line 15)
    0.001375000s  route finished, after 375us
    0.001375000s  route read from weights, after 325us
    0.001375000s  route strayed into the ordinary kernel: call write_log (line 13)
    0.001675000s  route sent to bills: 2 waiting
    0.001675000s  route returned to the urgent kernel: call set_switch (line 15)
    0.001700000s  route finished, after 700us
    0.001700000s  billing read from bills, after 350us
    0.002700000s  billing finished, after 1.7ms
    0.002700000s  billing read from bills, after 1.025ms
    0.003700000s  billing finished, after 2.7ms
    0.003700000s  billing missed its deadline of 2ms: it took 2.7ms

    Interrupt  Kernel  Received  Handled  Deferred  Most waiting  Best wait  Mean wait  Worst wait
    scale      urgent         1        1         0             1        0ns        0ns         0ns

    Task     Kernel    Jobs  Strays  Missed  Best response  Mean response  Worst response  Deadline
    route    urgent       2       2       0          375us        537.5us           700us     700us
    weigh    urgent       1       0       0           50us           50us            50us         -
    billing  ordinary     2       0       1          1.7ms          2.2ms           2.7ms       2ms

    Queue    Reader   Holds  Sent  Read  Dropped  Overwritten  Most waiting  Best wait  Mean wait  Worst wait
    weights  route        1     3     2        1            0             1        0ns    162.5us       325us
    bills    billing      4     2     2        0            0             2      350us    687.5us     1.025ms

    1 missed deadline, 2 stray calls, 1 dropped message

    """
  expect run_script(script, "1ms scale\n", "--trace") == CommandResult { exit_code: 1, stdout }
}

test "a masked task sends, and its reader waits for the replay" {
  script = """
    interrupt clerk ordinary 10us
    interrupt disk ordinary 50us
    queue slips holds 2
    task payroll ordinary on clerk
      mask
      send slips
      compute 1ms
      send slips
      send slips
      unmask
    end
    task printer ordinary on slips priority 5
      compute 200us
    end
    """
  stdout = """
    0.000000000s  clerk arrived
    0.000000000s  clerk's ordinary handler started, after 0ns
    0.000010000s  clerk's ordinary handler ended
    0.000010000s  payroll masked
    0.000010000s  payroll sent to slips: 1 waiting
    0.000500000s  disk arrived
    0.000500000s  disk was deferred: 1 waiting
    0.001010000s  payroll sent to slips: 2 waiting
    0.001010000s  payroll dropped a message: slips was full (line 9)
    0.001010000s  payroll unmasked, replaying 1 disk
    0.001010000s  disk's ordinary handler started, after 510us
    0.001060000s  disk's ordinary handler ended
    0.001060000s  printer read from slips, after 1.05ms
    0.001260000s  printer finished, after 1.26ms
    0.001260000s  printer read from slips, after 250us
    0.001460000s  printer finished, after 1.46ms
    0.001460000s  payroll finished, after 1.46ms

    Interrupt  Kernel    Received  Handled  Deferred  Most waiting  Best wait  Mean wait  Worst wait
    clerk      ordinary         1        1         0             1        0ns        0ns         0ns
    disk       ordinary         1        1         1             1      510us      510us       510us

    Task     Kernel    Jobs  Strays  Missed  Best response  Mean response  Worst response  Deadline
    printer  ordinary     2       0       0         1.26ms         1.36ms          1.46ms         -
    payroll  ordinary     1       0       0         1.46ms         1.46ms          1.46ms         -

    Queue  Reader   Holds  Sent  Read  Dropped  Overwritten  Most waiting  Best wait  Mean wait  Worst wait
    slips  printer      2     3     2        1            0             2      250us      650us      1.05ms

    0 missed deadlines, 0 stray calls, 1 dropped message

    """
  expect run_script(script, "0s clerk\n500us disk\n", "--trace")
    == CommandResult { exit_code: 1, stdout }
}

test "a message is taken before the events of the same instant arrive" {
  script = """
    interrupt wheel urgent 10us
    queue log holds 1
    task brake urgent on wheel
      compute 90us
      send log
    end
    task logger ordinary on log
      compute 1ms
    end
    """
  stdout = """
    0.000000000s  wheel arrived
    0.000000000s  wheel's urgent handler started, after 0ns
    0.000010000s  wheel's urgent handler ended
    0.000100000s  brake sent to log: 1 waiting
    0.000100000s  brake finished, after 100us
    0.000100000s  logger read from log, after 0ns
    0.000100000s  wheel arrived
    0.000100000s  wheel's urgent handler started, after 0ns
    0.000110000s  wheel's urgent handler ended
    0.000200000s  brake sent to log: 1 waiting
    0.000200000s  brake finished, after 100us
    0.001200000s  logger finished, after 1.2ms
    0.001200000s  logger read from log, after 1ms
    0.002200000s  logger finished, after 2.1ms

    Interrupt  Kernel  Received  Handled  Deferred  Most waiting  Best wait  Mean wait  Worst wait
    wheel      urgent         2        2         0             1        0ns        0ns         0ns

    Task    Kernel    Jobs  Strays  Missed  Best response  Mean response  Worst response  Deadline
    brake   urgent       2       0       0          100us          100us           100us         -
    logger  ordinary     2       0       0          1.2ms         1.65ms           2.1ms         -

    Queue  Reader  Holds  Sent  Read  Dropped  Overwritten  Most waiting  Best wait  Mean wait  Worst wait
    log    logger      1     2     2        0            0             1        0ns      500us         1ms

    0 missed deadlines, 0 stray calls, 0 dropped messages

    """
  expect run_script(script, "0s wheel\n100us wheel\n", "--trace") == CommandResult { stdout }
}

test "an ordinary task may not send to an urgent reader" {
  script = """
    interrupt scale urgent 6us ordinary 10us
    queue orders holds 4
    task clerk ordinary on scale
      send orders
    end
    task route urgent on orders
      compute 120us
    end
    """
  mistake = "yard, line 4: an ordinary task can't send to orders, which has an urgent reader"
  expect run_script(script, "1ms scale\n") == refusal(mistake)
}

test "queues may not form a loop" {
  script = """
    interrupt scale urgent 6us
    queue retry_in holds 1
    queue retry_out holds 1
    task route urgent on scale
      send retry_in
    end
    task ask ordinary on retry_in
      send retry_out
    end
    task answer ordinary on retry_out
      send retry_in
    end
    """
  mistake =
    "yard, line 8: queues can't form a loop, and a send to retry_out leads back to this task"
  expect run_script(script, "1ms scale\n") == refusal(mistake)
}

test "a queue needs a reader" {
  script = """
    interrupt scale urgent 6us
    queue journal holds 4
    task route urgent on scale
      send journal
    end
    """
  mistake = "yard, line 2: queue journal has no reader"
  expect run_script(script, "1ms scale\n") == refusal(mistake)
}
