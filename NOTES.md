# Notes

## Open questions about the spec
- **May an ordinary task call an urgent service?** It would have to enter the urgent kernel, where it could delay urgent work. So a script that does this is refused.
- **When does a task that strayed go back?** At its next call of an urgent service, or at the end of its script. Until then it's an ordinary task, and masking delays it.
- **In what order are deferred events replayed?** Counters don't remember the order of arrival, so interrupts are replayed in the order in which they're declared.

## Rules that must always hold
1. The ordinary kernel never delays an urgent interrupt, however long it masks. Only other urgent handlers can.
2. The urgent kernel sees every event first, and nothing ordinary runs while it has work to do.
3. No ordinary handler starts while the ordinary kernel is masked.
4. Once it unmasks, every deferred event is replayed, exactly once, before any ordinary task goes on.
5. A task belongs to one kernel at a time, and a service runs only in its own kernel.
6. Every crossing is reported, with the call that caused it, and none is made up.
7. Reported times are exact, and are counted from the event's arrival.
