# The first car rolls down while the office is quiet.
10ms     scale
21ms     wheel
29.5ms   wheel

# The second comes in the middle of the payroll.
100ms    clerk
110ms    scale
121ms    wheel
129.5ms  wheel

# The third comes when that's over.
210ms    scale
221ms    wheel
229.5ms  wheel
