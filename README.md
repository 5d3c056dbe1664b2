# Two Kernels, One Processor

`two-kernels` simulates a small real-time ("urgent") kernel that runs ahead of a general-purpose ("ordinary") one. The urgent kernel sees every interrupt first. When the ordinary kernel masks interrupts it only sets a flag, and its events wait in bitmaps and counters until it unmasks. The command reports response times, and every time that an urgent task strays into an ordinary service.

    stet build -o tmp/two-kernels
    tmp/two-kernels examples/yard.script examples/yard.events

In [the example](examples/yard.script), a freight yard's payroll masks for 40ms while a car rolls by. `brake` still responds in 79us. But `route` writes to a log, so it has to wait for the payroll, and sets its switch too late:

```
0.010126000s  route strayed into the ordinary kernel: call write_log (line 20)
0.010426000s  route returned to the urgent kernel: call set_switch (line 21)
0.110126000s  route strayed into the ordinary kernel: call write_log (line 20)
0.145774000s  route returned to the urgent kernel: call set_switch (line 21)
0.145799000s  route missed its deadline of 2ms: it took 35.799ms
0.210126000s  route strayed into the ordinary kernel: call write_log (line 20)
0.210426000s  route returned to the urgent kernel: call set_switch (line 21)

Interrupt  Kernel    Received  Handled  Deferred  Most waiting  Best wait   Mean wait  Worst wait
wheel      urgent           6        6         0             1        0ns         0ns         0ns
wheel      ordinary         6        6         2             2       79us  6.750666ms    24.334ms
scale      urgent           3        3         0             1        0ns         0ns         0ns
clock      ordinary        58       58        10            10        0ns  3.348103ms    37.374ms
clerk      ordinary         1        1         0             1       10us        10us        10us

Task         Kernel    Jobs  Strays  Missed  Best response  Mean response  Worst response  Deadline
brake        urgent       6       0       0           79us           79us            79us     200us
route        urgent       3       3       1          451us    12.233666ms        35.799ms       2ms
count_axles  ordinary     6       0       0          149us        6.974ms        24.849ms         -
payroll      ordinary     1       0       0       46.199ms       46.199ms        46.199ms         -

1 missed deadline, 3 stray calls
```

Waits and responses are counted from the event's arrival. A wait ends when the handler starts, and a response when the task reaches its `end`. `Deferred` counts the events that reached the ordinary kernel while it had masked them.

A task can also mask just one interrupt. If the payroll says `mask clerk`, only `clerk` is deferred, and the clock never waits. Other ordinary tasks still wait for the `unmask`, though, so `route` is as late as before.

The usual cure for that is to leave a message for an ordinary task to log. In [the cured yard](examples/yard-queue.script), `route` sends to a queue and always responds in 151us. [Its report](examples/yard-queue.report) has a third table, which shows that one place in the queue would have done:

    tmp/two-kernels examples/yard-queue.script examples/yard.events

```
Queue  Reader  Holds  Sent  Read  Dropped  Overwritten  Most waiting  Best wait  Mean wait  Worst wait
log    logger      2     3     3        0            0             1       25us   11.841ms    35.473ms

0 missed deadlines, 0 stray calls, 0 dropped messages
```

`Sent` counts every send. A message's wait runs from its send until it's taken, and only those that were read have one. A reader's response, and so its deadline, counts from the event that began it all, through any chain of queues. Each dropped message is printed, as in `route dropped a message: log was full (line 9)`, and an overwrite only with `--trace`. A script with no queue gets no queue table and no count of dropped messages.

Take care with `overwrite`: an overwritten message is never a missed deadline. A reader that's shut out for far longer than its deadline may then get only fresh messages, so it misses nothing and the exit code is 0. That shows only under `Overwritten`.

`--trace` also prints each event, handler, mask, message and job. `--until TIME` says when events and timers stop. `-` reads the events from standard input:

    echo '1ms clerk' | tmp/two-kernels examples/yard.script - --until 20ms --trace

Without `--until`, timers go on ticking after the last event, until the processor first has nothing to do. With no events, that's counted from the ticks at 0. If the work ends just as a tick is due, that tick doesn't arrive. Timers may never leave the processor idle, so at most 1,000,000 ticks, of all timers together, arrive after the last event. If another is needed, the command stops with exit code 2 and no summary, and says to give `--until`.

A timer with no `from` starts at 0, which is far too early for a log with Unix times. So if the first event comes more than 100,000,000 of its periods after 0, the command refuses at once, with exit code 2, and names the first such timer. A timer with any `from`, even `from 0s`, is never refused for this, and nor is an event after `--until`.

The exit code is 0 if all went well, 1 if a deadline was missed or a message was dropped, 2 for bad input and 3 if the report couldn't be written. If its reader goes away, as after `| head`, the command ends quietly with 141.

## Input
A time is a number and a unit (`ns`, `us`, `ms` or `s`), such as `1.5ms`. `#` begins a comment. Lines end with LF or CR LF, and a CR in the middle of one is refused. An events file has a line `TIME INTERRUPT` for each event, in order of time.

A script declares these, each before it's used. KERNEL is `urgent` or `ordinary`.

| Declaration | Meaning |
|-|-|
| `interrupt NAME [urgent TIME] [ordinary TIME] [every TIME [from TIME]]` | An interrupt, with how long its handler takes in one kernel or both. `every` makes it a timer, which starts at 0 or at `from`. |
| `service NAME KERNEL TIME` | A call that one kernel provides, and how long it takes. |
| `queue NAME holds N [overwrite]` | A queue with room for N waiting messages, where N is at least 1. When it's full, a new message is dropped, or with `overwrite`, the oldest is discarded. |
| `task NAME KERNEL on INTERRUPT [priority N] [deadline TIME]` | A task, with its steps on the lines below. It runs them once (a *job*) each time that its kernel has handled the interrupt. The priority is 0 unless given. |
| `task NAME KERNEL on QUEUE [priority N] [deadline TIME]` | A queue's one reader. When it gets the processor with no job under way, it takes the oldest message, and runs a job for it. |

| Step | Runs in |
|-|-|
| `compute TIME` | whichever kernel the task is in |
| `call SERVICE` | the service's kernel |
| `send QUEUE`, which takes no time | whichever kernel the task is in, masked or not |
| `mask [INTERRUPT]`, and later `unmask` | the ordinary kernel |
| `end`, which comes last and waits for the next event | the task's own kernel |

A plain `mask` holds back every ordinary handler, and a named one holds back only that interrupt's. Neither holds back an urgent handler, and masks don't nest. An ordinary task may not send to an urgent reader, and queues may not form a loop.

A task crosses to the other kernel when its next step needs that. The processor goes to the first of these that has work, and takes it from any below:
1. Urgent handlers, one at a time, in the order that their interrupts are declared.
2. Tasks in the urgent kernel, highest priority first.
3. Ordinary handlers, in the same way as urgent ones, apart from those that a mask holds back.
4. Tasks in the ordinary kernel, highest priority first. While one has masked, with or without a name, no other of these runs.

[NOTES.md](NOTES.md) has the finer rules.

## What's proved, and what's only tested
The *machine* is the simulated processor and its two kernels. It gives a *notice* of each thing that happens, and the report is made from those.

These are proved of everything that the machine does, for every script (the claims are in src/machine.stet and the modules under it):
- If an urgent event is waiting and no urgent handler is running, an urgent handler starts as soon as that instant's events have all arrived. It then has the processor until it's done, whatever is masked.
- An event that has no urgent handler is passed on as soon as its turn comes, and in no time.
- Nothing ordinary runs while the urgent kernel has an event or a job.
- No ordinary task runs while an ordinary handler is running, or while an event that isn't masked waits for one. So a replay always goes first.
- While a task has masked, with or without a name, no other ordinary task runs.
- No ordinary handler starts under a plain mask, or under one that names its interrupt. A mask covers just what its step says, and lasts until the next `unmask` or `mask`. That the `unmask` always comes first is only tested.
- Under a named mask, another interrupt's ordinary handler starts as soon as that instant's events have all arrived, unless there's urgent work or another handler goes first.
- Within a kernel, waiting events that aren't masked are served in the order that their interrupts are declared. Tasks run by priority, unless one has masked.
- Only one handler or task runs, and all the time that passes is its own. A handler or a step takes just the time that the script gives it, and a task takes its steps in order.
- A handler that ends gives exactly one job to each task that's declared on it, and none to any other.
- A task belongs to one kernel at a time, and a service runs only in its own kernel.
- Every crossing gets a notice, which names the call that caused it, and none is made up.
- A task that has the processor gets through a send at once and without crossing, whatever the reader and the mask are doing.
- No queue has more than N waiting. A message is dropped or overwritten only when N are, and only in the way that its queue was declared.
- A reader has work exactly when a message waits or its job is under way. It takes a message, in no time, before each job.

These are proved for a whole run, through the code that the command calls (src/main.stet and src/tally.stet have the last three):
- The clock skips ahead to the next event only when there's nothing to do.
- In a run that finishes, each event that was given to the machine was handled exactly once in each kernel that has a handler for it. As many messages were read, dropped or overwritten as were sent to each queue. Each task finished exactly one job for each of its events, or for each message that it read, and nothing is left waiting. The machine gives up only at the largest time.
- Without `--until`, a run doesn't finish while any timer's next tick is due before the work ended. Working out when each tick is due, and that none arrives once the processor is idle, is only tested.
- Every notice reaches the code that counts and prints, once and in order, before the machine goes on. Each crossing and each dropped message prints one line.
- A summary is printed only for a run that finished. The counts behind its columns `Handled`, `Jobs`, `Strays`, `Sent`, `Read`, `Dropped` and `Overwritten` are exactly those of the notices.

The lists that hold arrival times and waiting messages are also proved to give back just what was put in them, in order (src/arrivals.stet and src/messages.stet), and an overwrite to discard only the oldest. That each message is given the right times, and how little memory these take, is only tested.

The proofs begin with a script that has been read and an event that's given to the machine. They end at those counts and at the call that prints, and they say nothing of a run that panics or never ends. So the rest is only tested: reading scripts and events, timers and their two limits, `--until`, ties between equal priorities, waits, responses, missed deadlines, `Deferred` and the other figures, the words of each line and the tables' layout, the exit code, and that a run ends without a panic.

Five rules hold only because a script that would break them is refused, so they're only tested too: an ordinary task never enters the urgent kernel, it never sends to an urgent reader, queues form no loop, masks don't nest, and a task unmasks before it leaves the ordinary kernel or ends.

On random scripts with timers and `--until`, of up to 144 interrupts and 144 tasks, with and without queues and named masks, the command is compared with a plain model that goes a nanosecond at a time. That covers every line with and without `--trace`, every cell of the summary, and the exit code. There the limit on ticks after the last event is 100, and test/large.sh tries the real one. Other tests take the ordinary work away, and check that no urgent handler's times change, and that if no task strays, no urgent job's do, even if it sends to an ordinary reader. Two more check that a run goes just as it does with a later `--until`, and that if no task strays, adding an ordinary event never moves an urgent job's end. At run time, each handler, job and message is checked to have an arrival time behind it, and each queue to have one reader.

## Size
Events are read as a stream. Seven hours of a busy yard (16 million interrupts) take about 3.5 seconds and under 1 MB. The kernels' counters never grow, but an exact wait needs the arrival time of each event that's still waiting. Evenly spaced events share one entry, so 100 million ticks under one mask, or a burst of 10 million events at one instant, also take under 1 MB. Uneven ones take 12 bytes or more for each handler and task that they wait for: a backlog of 10 million uneven wheel events in the example yard took 350 MB.

A queue's memory goes by the messages that are waiting, and not by N or the length of the run. 100 million sends to a queue that overwrites took under 1 MB, and a backlog of 10 million uneven messages took 440 MB. Events, jobs and messages all give their memory back as they're served, so 100,000 messages that pass down a chain of queues take 6 MB, whether it has 10 queues or 300.

Interrupts that have nothing waiting add next to nothing to the cost of a trace. With 100,000 of them declared, tracing 200,000 jobs that mask and unmask takes 0.4 seconds.
