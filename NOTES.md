# Notes

## Open questions about the spec
- **May an ordinary task call an urgent service?** It would have to enter the urgent kernel, where it could delay urgent work. So a script that does this is refused.
- **When does a task that strayed go back?** At its next call of an urgent service, or at the end of its script. Until then it's an ordinary task, and masking delays it.
- **In what order are deferred events replayed?** Counters don't remember the order of arrival, so interrupts are replayed in the order in which they're declared.
- **May masking delay an urgent task that never strays?** It can, by way of one that does. A mask holds the stray task back, and when that returns it preempts urgent tasks of lower priority, which may then miss a deadline that they'd have met. The alternative is for a returning task to wait behind them until its job ends.
- **Is each ordinary call a stray, or only the one that crosses?** A task that calls two ordinary services in a row crosses once, so only the first is reported and counted in `stray calls`. The alternative is a line for each call.
- **Should events after `--until` be checked?** Reading stops at the first later event, so that an endless pipe can be cut short. If the file is out of order after that, an event that was due is left out with no warning. The alternative is to read a file to its end.
- **Must memory stay fixed for a backlog of uneven events?** Their arrival times are kept so that waits are exact, and so memory grows with that backlog. Counters alone would give exact counts, but only approximate best and worst times.
- **Does the very last nanosecond matter?** A handler that would start at the largest time is refused as running past it, even if it takes 0ns. Allowing it would need a special case in the machine, for a run of 292 years.

## Rules that must always hold
1. The ordinary kernel never delays an urgent interrupt, however long it masks. Only other urgent handlers can.
2. The urgent kernel sees every event first, and nothing ordinary runs while it has work to do. If no task strays, ordinary tasks and interrupts never change when an urgent job ends.
3. No ordinary handler starts while the ordinary kernel is masked.
4. Once it unmasks, every deferred event is replayed, exactly once, before any ordinary task goes on.
5. A task belongs to one kernel at a time, and a service runs only in its own kernel.
6. Every crossing is reported, with the call that caused it, and none is made up.
7. Reported times are exact, and are counted from the event's arrival.

## Other rules
- Of two tasks with the same priority, the one that's declared first is the higher, and preempts the other.
- A task that has strayed keeps its priority, among the ordinary kernel's tasks. Its later jobs wait behind the one that strayed.
- Masking can change when a stray task returns, and so when it preempts urgent tasks of lower priority. It never changes when an urgent handler runs.
- Crossing, switching tasks, `mask`, `unmask` and `end` take no time, and nor does passing on an event that has no urgent handler.
- Steps that take no time go before the events that arrive at the same instant, and so does passing on an earlier event that has no urgent handler. Handlers start after all of that instant's events.
- The replay after `unmask` counts toward the task's response, even if only `end` is left.
- Masks don't nest. A script is refused if a task calls an urgent service or ends while it's masked, or if its kernel has no handler for its interrupt.
- A job that ends just at its deadline is on time. A late job runs to its end, and is reported then.
- At one instant, timers tick in the order that they're declared, before the events from the file. With no events and no `--until`, only the ticks at 0 arrive.
- Events and ticks at exactly the `--until` time arrive, and reading stops at the first later event. All the work that's left then runs to its end.
- `Most waiting` includes an event that's served at once, so it's at least 1 if any arrived.
- Times are whole nanoseconds, up to about 292 years. A finer or larger one is refused, as is a run that would go past the largest or start a handler at it. Only a mean is rounded, downward.
- A bad line of events ends the run with no summary, though earlier incidents have been printed.
