# Reviews

## 2027-01-07, after named masks (d6e67da)
No bug was found.

### What was tried
- 20,000 random scripts, against a separate model that was written for this review. They had up to 4,200 interrupts, named and plain masks, queues, strays, timers, `--until`, ties and steps that take no time. Every line, figure and exit code agreed. The 14 given cases pass too.
- `mask` with a queue, a service, a task, two names, an urgent-only interrupt and interrupts named `all` or `mask`. Each way to nest masks, and an urgent call or `end` under one. Loops of queues.
- The largest time and priority, malformed times, a byte-order mark, CR LF, a comment of 100 MB, links, named pipes, a slow pipe, the same file twice, and the program's own output as its input. A full disk and closed streams.
- 200,000 tasks on one interrupt, a job with 300,000 masks, and 23 million sends. Each took 5 s or less. The slowest run was `--trace` with 100,000 interrupts and 200,000 `unmask`s, at 22 s against 0.5 s without it. With 5,000 interrupts it took 1.4 s.

### For the owner to decide
README.md or NOTES.md describes each of these, but they could hurt a user.

1. **Should timers keep ticking until the last event's jobs have ended?** Without `--until` they stop at the last event, so those jobs run with no timer in their way, and a missed deadline can go unreported.

       interrupt tick urgent 200us every 1ms from 500us
       interrupt wheel urgent 0ns
       interrupt clerk ordinary 1us
       task brake urgent on wheel deadline 3100us
         compute 3ms
       end

   With the one event `0s wheel`, `brake` takes 3ms and the exit code is 0. With `--until 1s`, it takes 3.8ms and misses its deadline. Adding the event `1s clerk` does the same, although rule 2 in NOTES.md says that ordinary interrupts never change when an urgent job ends. As it stands, that rule holds only between runs that stop at the same time.
2. **Should `mask NAME` be refused if that interrupt has only an urgent handler?** It's accepted, and `--trace` prints `t masked wheel`, but the handler runs under the mask and nothing is deferred. Someone who masks their device to keep its handler out gets no warning. This goes with the open question in NOTES.md.

The owner has already settled these three, which still behave as NOTES.md says:
- With `--until`, one mistyped time hides all the events after it. In the example yard, `1ms wheel`, `9s wheel`, `100ms clerk`, `110ms scale` and `--until 1s` report no missed deadline and give no warning. In order, the same events miss one.
- A mask, even a named one, can make an urgent task that never strays miss its deadline, by changing when one of higher priority returns from straying.
- Memory grows with a backlog of uneven events. 10 million wheel events under one mask took 408 MB.

## 2027-01-07, a second look at the same code (58acfb5)
No bug was found. This review looked where the one above didn't.

### What was tried
- Rules 10 and 11, against builds from before queues (ec6dcaf) and before named masks (9b166b7). The output was the same on random scripts and on 5 million events, and the example yards take 1 to 2% fewer instructions now.
- 10,000 random scripts, each compared with changed copies of itself: times multiplied by up to 10^14, moved close to the largest time and written in mixed units; names replaced by keywords such as `end`, `on` and `1ms`; and an unrelated interrupt added whose handlers take 0ns. Only the last changed a result, and only at exact ties (question 3).
- 30,000 scripts and events files with words damaged, and both example scripts and their events cut short at every byte. None panicked.
- Repeated, swapped and malformed arguments, odd file names, Latin-1, UTF-16, NUL bytes and terminal escapes.
- Non-blocking pipes, a terminal, a live feed, stopping and resuming, and a limit on the report's size. An events file that's replaced, deleted, emptied or appended to during the run. Each gave the right report or an error.

### For the owner to decide
README.md or NOTES.md allows each of these, or can be read to, but they could hurt a user.

1. **Should a queue give its memory back once it has been read?** Memory goes by the most that each queue ever held, added up, and not by what's waiting now, as README.md and NOTES.md suggest. 100,000 uneven messages that pile up under a mask take 4 MB in one queue. If they then pass down a chain of queues, with readers of equal priority declared in order, no more than 100,000 ever wait, but 10 queues take 18 MB and 300 take 471 MB. A million messages take 29 MB in one queue and 158 MB in ten. It takes a long chain or a huge backlog to matter, so it isn't counted as a bug.
2. **Should there be a warning when the first event is far later than a timer's start?** Timers start at 0, so a sensor log with Unix times seems to hang. The example yard with the events `1799280000.010s scale` and `1799280000.021s wheel` printed nothing in 30 s. One idle day takes 3 s, so it would need about 17 hours. With `from 1799280000s` on the clock, it takes 2 ms.
3. **Should a handler of 0ns count as a step that takes no time?** Now it waits for that instant's events, like any handler, and so does the task behind it. So a handler that costs nothing can cost a deadline:

       interrupt scale urgent 3ms
       interrupt wheel urgent 1ms
       interrupt probe urgent 0ns
       task brake urgent on wheel deadline 2ms
       end

   With `0s wheel` and `1ms scale`, `brake` takes 1ms. Adding `500us probe` makes it take 4ms and miss. This needs an exact tie, which round numbers make likely: 596 of the 10,000 scripts changed, and none of 10,000 with no ties.
4. **Should an overwritten message that's already past its reader's deadline count as a miss?** Take a 1ms timer that sends to `queue q holds 1 overwrite`, an ordinary reader with `deadline 2ms`, and a mask of 40ms. The reader is shut out for all 40ms, yet its worst response is 551us, no deadline is missed and the exit code is 0. Only `Overwritten`, at 39, shows it.
