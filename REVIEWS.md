# Reviews

## 2027-01-07, after named masks (d6e67da)
No bug was found.

### What was tried
- 20,000 random scripts, against a separate model that was written for this review. They had up to 4,200 interrupts, named and plain masks, queues, strays, timers, `--until`, ties and steps that take no time. Every line, figure and exit code agreed. The 14 given cases pass too.
- `mask` with a queue, a service, a task, two names, an urgent-only interrupt and interrupts named `all` or `mask`. Each way to nest masks, and an urgent call or `end` under one. Loops of queues.
- The largest time and priority, malformed times, a byte-order mark, CR LF, a comment of 100 MB, links, named pipes, a slow pipe, the same file twice, and the program's own output as its input. A full disk and closed streams.
- 200,000 tasks on one interrupt, a job with 300,000 masks, and 23 million sends. Each took 5 s or less. The slowest run was `--trace` with 100,000 interrupts and 200,000 `unmask`s, at 22 s against 0.5 s without it. With 5,000 interrupts it took 1.4 s.

### For the owner to decide
README.md or NOTES.md describes each of these, but they could hurt a user.

1. **Should timers keep ticking until the last event's jobs have ended?** Without `--until` they stop at the last event, so those jobs run with no timer in their way, and a missed deadline can go unreported.

       interrupt tick urgent 200us every 1ms from 500us
       interrupt wheel urgent 0ns
       interrupt clerk ordinary 1us
       task brake urgent on wheel deadline 3100us
         compute 3ms
       end

   With the one event `0s wheel`, `brake` takes 3ms and the exit code is 0. With `--until 1s`, it takes 3.8ms and misses its deadline. Adding the event `1s clerk` does the same, although rule 2 in NOTES.md says that ordinary interrupts never change when an urgent job ends. As it stands, that rule holds only between runs that stop at the same time.
2. **Should `mask NAME` be refused if that interrupt has only an urgent handler?** It's accepted, and `--trace` prints `t masked wheel`, but the handler runs under the mask and nothing is deferred. Someone who masks their device to keep its handler out gets no warning. This goes with the open question in NOTES.md.

The owner has already settled these three, which still behave as NOTES.md says:
- With `--until`, one mistyped time hides all the events after it. In the example yard, `1ms wheel`, `9s wheel`, `100ms clerk`, `110ms scale` and `--until 1s` report no missed deadline and give no warning. In order, the same events miss one.
- A mask, even a named one, can make an urgent task that never strays miss its deadline, by changing when one of higher priority returns from straying.
- Memory grows with a backlog of uneven events. 10 million wheel events under one mask took 408 MB.
