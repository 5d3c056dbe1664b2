Interrupt  Kernel    Received  Handled  Deferred  Most waiting  Best wait   Mean wait  Worst wait
wheel      urgent           6        6         0             1        0ns         0ns         0ns
wheel      ordinary         6        6         2             2       79us     6.759ms    24.359ms
scale      urgent           3        3         0             1        0ns         0ns         0ns
clock      ordinary        58       58        10            10        0ns  3.352413ms    37.399ms
clerk      ordinary         1        1         0             1       10us        10us        10us

Task         Kernel    Jobs  Strays  Missed  Best response  Mean response  Worst response  Deadline
brake        urgent       6       0       0           79us           79us            79us     200us
route        urgent       3       0       0          151us          151us           151us       2ms
count_axles  ordinary     6       0       0          149us        6.874ms        24.549ms         -
logger       ordinary     3       0       0          451us       12.267ms        35.899ms         -
payroll      ordinary     1       0       0       46.199ms       46.199ms        46.199ms         -

Queue  Reader  Holds  Sent  Read  Dropped  Overwritten  Most waiting  Best wait  Mean wait  Worst wait
log    logger      2     3     3        0            0             1       25us   11.841ms    35.473ms

0 missed deadlines, 0 stray calls, 0 dropped messages
