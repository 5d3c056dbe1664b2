# Notes

## Open questions about the spec
There are none.

## Rules that must always hold
1. The ordinary kernel never delays an urgent interrupt, however long it masks, and even if it masks that interrupt by name. Only other urgent handlers can.
2. The urgent kernel sees every event first, and nothing ordinary runs while it has work to do. If no task strays, ordinary tasks and interrupts never change when an urgent job ends.
3. A plain `mask` keeps every ordinary handler from starting, and a named one only its own interrupt's. After the `unmask`, every event that was deferred is replayed, exactly once, before any ordinary task goes on.
4. A task belongs to one kernel at a time, and a service runs only in its own kernel. Every crossing is reported, with the call that caused it, and none is made up.
5. Reported times are exact, and are counted from the event's arrival, through any chain of queues. Only a message's wait counts from its send.
6. Every message sent is either read exactly once, in order, or counted as dropped or overwritten. No queue ever has more than its N waiting.
7. A send never waits and never crosses, however slow or masked the reader is.
8. Without `--until`, no handler or job in a summary was spared a tick that fell due before it ended.

## Other rules
These are the ones that SPEC.md and README.md don't give.

### Tasks
- A script is refused if a task's kernel has no handler for its interrupt.
- Of two tasks with the same priority, the one that's declared first is the higher, and preempts the other.
- A task that has strayed is an ordinary task until its next call of an urgent service, or its `end`. It keeps its priority, and its later jobs wait behind the one that strayed.
- Only the call that crosses is a stray. Of two ordinary calls in a row, just the first is reported and counted.
- A task's response includes whatever goes ahead of it when only `end` is left, such as the replay after its `unmask`, or a reader that its `send` woke.
- A job that ends just at its deadline is on time. A late job runs to its end, and is reported then.

### Masks
- An event is deferred if a mask covers it when the urgent kernel has finished with it. Deferred events are replayed in the order in which their interrupts are declared, and not in order of arrival.
- A mask may name an interrupt that has no ordinary handler. Then it defers nothing, but it still keeps other ordinary tasks out, and can make a task stray.
- Masking can delay an urgent task that never strays, by way of one that does. It changes when the stray task returns or sends, and so when urgent tasks of lower priority are preempted, which may then miss a deadline.

### Queues
- A queue shares its name with no interrupt or other queue. It may share it with a task or a service.
- N is at most 9,223,372,036,854,775,807, the largest whole number that the program reads anywhere.
- Taking a message frees its place in the queue, and it can no longer be overwritten.
- An urgent task may send to an urgent reader even while it has strayed or masked.

### Time
- Times are whole nanoseconds, up to about 292 years. A finer or larger one is refused, as is a run that would go past the largest or start a handler at it, even one that takes 0ns.
- Crossing, switching tasks, `mask`, `unmask`, taking a message and `end` take no time, and nor does passing on an event that has no urgent handler.
- At one instant, the steps that take no time go first, along with passing on earlier events. Then timers tick, in the order that they're declared, and then the events from the file arrive. Handlers start after all of those, even handlers that take 0ns.

### Events and timers
- Events and ticks at exactly the `--until` time arrive, and reading stops at the first later event. Nothing after that is checked, so an event that's out of order there is left out with no warning. All the work that's left then runs to its end, and every waiting message is read.
- After the last event, a tick arrives only if there's still work once the steps that take no time have gone. A handler of 0ns that's waiting is such work. If one tick of an instant arrives, they all do, unless the limit ends the run.
- Ticks at the last event's instant, or at 0 if there are no events, don't count toward the limit of 1,000,000.
- Only the first event is held to the limit of 100,000,000 periods. A long gap after it, or a distant `--until`, is simulated tick by tick.

### The report
- `Most waiting` includes an event that's served at once, or a message that's taken at once, so it's at least 1 if any arrived.
- Only a mean is rounded, downward.
- A bad line of events ends the run with no summary, though earlier incidents have been printed.
