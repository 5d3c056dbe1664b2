# Notes

## Open questions about the spec
There are none.

## Rules that must always hold
1. The ordinary kernel never delays an urgent interrupt, however long it masks, and even if it masks that interrupt by name. Only other urgent handlers can.
2. The urgent kernel sees every event first, and nothing ordinary runs while it has work to do. If no task strays, ordinary tasks and interrupts never change when an urgent job ends.
3. No ordinary handler starts under a plain `mask`, or under one that names its interrupt. A named mask holds back no other handler.
4. After an `unmask`, every event that either kind of mask deferred is replayed, exactly once, before any ordinary task goes on.
5. A task belongs to one kernel at a time, and a service runs only in its own kernel.
6. Every crossing is reported, with the call that caused it, and none is made up.
7. Reported times are exact, and are counted from the event's arrival, through any chain of queues. Only a message's wait counts from its send.
8. Every message sent is either read exactly once, in order, or counted as dropped or overwritten. No queue ever has more than its N waiting.
9. A send never waits and never crosses, however slow or masked the reader is.
10. A valid script with no queue pays nothing for queues: its output doesn't mention them, and it runs as fast as without them.
11. A valid script with no named mask pays nothing for named masks, in its output or its speed.
12. Without `--until`, no handler or job in a summary was spared a tick that fell due before it ended.

## Other rules
- Of two tasks with the same priority, the one that's declared first is the higher, and preempts the other.
- A script is refused if an ordinary task calls an urgent service.
- A task that has strayed goes back at its next call of an urgent service, or at the end of its script. Until then it's an ordinary task, and masking delays it.
- Only the call that crosses is a stray. Of two ordinary calls in a row, just the first is reported and counted in `stray calls`.
- A task that has strayed keeps its priority, among the ordinary kernel's tasks. Its later jobs wait behind the one that strayed.
- Masking can delay an urgent task that never strays, by way of one that does. It changes when the stray task returns or sends, and so when urgent tasks of lower priority are preempted, which may then miss a deadline. It never changes when an urgent handler runs.
- Deferred events are replayed in the order in which their interrupts are declared, and not in order of arrival.
- Crossing, switching tasks, `mask`, `unmask`, `send`, taking a message and `end` take no time, and nor does passing on an event that has no urgent handler.
- Steps that take no time go before the events that arrive at the same instant, and so does passing on an earlier event that has no urgent handler. Handlers start after all of that instant's events, even those that take 0ns.
- The replay after `unmask` counts toward the task's response, even if only `end` is left.
- Masks don't nest, whether they're plain or named. A script is refused if a task calls an urgent service or ends while it's masked, or if its kernel has no handler for its interrupt.
- A job that ends just at its deadline is on time. A late job runs to its end, and is reported then.
- At one instant, timers tick in the order that they're declared, before the events from the file.
- Without `--until`, ticks at the last event's instant arrive before it, and so don't count toward the limit of 1,000,000. With no events, nor do the ticks at 0.
- After the last event, a tick arrives only if there's still work once the steps that take no time have gone. A handler of 0ns that's waiting is such work. If one tick of an instant arrives, they all do, unless the limit ends the run.
- Events and ticks at exactly the `--until` time arrive, and reading stops at the first later event. Nothing after that is checked, so an event that's out of order there is left out with no warning. All the work that's left then runs to its end, and every waiting message is read.
- `Most waiting` includes an event that's served at once, or a message that's taken at once, so it's at least 1 if any arrived.
- Waiting events keep their arrival times, so that waits are exact, and memory grows with a backlog of uneven ones. For events, jobs and messages alike, it goes by what's waiting now, and not by the most that ever waited, a queue's N or the length of the run.
- Times are whole nanoseconds, up to about 292 years. A finer or larger one is refused, as is a run that would go past the largest or start a handler at it, even one that takes 0ns. Only a mean is rounded, downward.
- Only the first event is held to the limit of 100,000,000 periods. A long gap after it, or a distant `--until`, is simulated tick by tick.
- A bad line of events ends the run with no summary, though earlier incidents have been printed.

### Named masks
- `mask` takes one name at most, which has to be an interrupt that's declared above, and not a queue. `unmask` takes none.
- It holds back only the ordinary handler, and may name an interrupt that has none. Then it defers nothing, but it still keeps other ordinary tasks out, and can make a task stray.
- Other interrupts' ordinary handlers go ahead of the task that masked, and aren't counted as deferred. The ordinary tasks that they wake wait for the `unmask` and its replay.
- The named interrupt's event is deferred if the mask is on when the urgent kernel has finished with it, as with a plain `mask`.

### Queues
- A queue has one reader, and shares its name with no interrupt or other queue. It may share it with a task or a service.
- N is from 1 to 9,223,372,036,854,775,807, the largest whole number that the program reads anywhere.
- A send to a full queue drops the new message, which is always printed and makes the exit code 1. With `overwrite` it discards the oldest waiting one, which only `--trace` prints, and the exit code doesn't change. An overwritten message is never a missed deadline, however old it is.
- A reader takes a message only when it gets the processor with no job under way. That frees the message's place, and it can no longer be overwritten.
- A reader that preempts its sender delays the sender's response, even if only `end` is left.
- A script is refused if a task that's declared ordinary sends to an urgent reader. An urgent task may do so even while it has strayed or masked.
- A script is refused if its queues form a loop, even one that no message would ever enter.
