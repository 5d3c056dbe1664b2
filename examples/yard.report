0.010126000s  route strayed into the ordinary kernel: call write_log (line 20)
0.010426000s  route returned to the urgent kernel: call set_switch (line 21)
0.110126000s  route strayed into the ordinary kernel: call write_log (line 20)
0.145774000s  route returned to the urgent kernel: call set_switch (line 21)
0.145799000s  route missed its deadline of 2ms: it took 35.799ms
0.210126000s  route strayed into the ordinary kernel: call write_log (line 20)
0.210426000s  route returned to the urgent kernel: call set_switch (line 21)

Interrupt  Kernel    Received  Handled  Deferred  Most waiting  Best wait   Mean wait  Worst wait
wheel      urgent           6        6         0             1        0ns         0ns         0ns
wheel      ordinary         6        6         2             2       79us  6.750666ms    24.334ms
scale      urgent           3        3         0             1        0ns         0ns         0ns
clock      ordinary        58       58        10            10        0ns  3.348103ms    37.374ms
clerk      ordinary         1        1         0             1       10us        10us        10us

Task         Kernel    Jobs  Strays  Missed  Best response  Mean response  Worst response  Deadline
brake        urgent       6       0       0           79us           79us            79us     200us
route        urgent       3       3       1          451us    12.233666ms        35.799ms       2ms
count_axles  ordinary     6       0       0          149us        6.974ms        24.849ms         -
payroll      ordinary     1       0       0       46.199ms       46.199ms        46.199ms         -

1 missed deadline, 3 stray calls
