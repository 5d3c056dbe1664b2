# Two Kernels, One Processor

`two-kernels` tells you whether urgent work will meet its deadlines on a computer that also runs slow, ordinary software. It simulates a small real-time ("urgent") kernel that runs ahead of a general-purpose ("ordinary") one. The urgent kernel sees every interrupt first. When the ordinary kernel masks interrupts it only sets a flag, and its events wait until it unmasks.

You give the command a script, which describes the computer's interrupts and tasks, and a list of events. It reports how quickly each task responded, and every time that an urgent task strayed into the ordinary kernel.

## A first run
This script, [examples/first.script](examples/first.script), describes a freight yard's computer. It has to brake a rolling car within 200us of a wheel sensor's interrupt. It also runs the payroll, which masks interrupts for a whole millisecond.

```
interrupt wheel urgent 4us       # an axle passes a sensor
interrupt clerk ordinary 30us    # someone in the office presses a key

task brake urgent on wheel deadline 200us
  compute 75us
end

task payroll ordinary on clerk
  mask
  compute 1ms
  unmask
end
```

The events, in [examples/first.events](examples/first.events), say when each interrupt arrives:

```
0s     clerk
500us  wheel
600us  clerk
```

Build the command, and run it on those two files:

    stet build -o tmp/two-kernels
    tmp/two-kernels examples/first.script examples/first.events

```
Interrupt  Kernel    Received  Handled  Deferred  Most waiting  Best wait  Mean wait  Worst wait
wheel      urgent           1        1         0             1        0ns        0ns         0ns
clerk      ordinary         2        2         1             1        0ns    254.5us       509us

Task     Kernel    Jobs  Strays  Missed  Best response  Mean response  Worst response  Deadline
brake    urgent       1       0       0           79us           79us            79us     200us
payroll  ordinary     2       0       0        1.139ms        1.339ms         1.539ms         -

0 missed deadlines, 0 stray calls
```

The wheel arrives while the payroll has masked, but `brake` still responds in 79us, which is 4us for the handler and 75us for the task. The second `clerk` is an ordinary event, so it's deferred until the `unmask`. Add `--trace` to see each event, handler, mask, message and job as it happens.

## A task that strays, and its cure
In [a larger yard](examples/yard.script), the urgent task `route` writes to a log, which is a service of the ordinary kernel. That makes it *stray* into that kernel, where it has to wait for the payroll, so it sets a switch too late.

    tmp/two-kernels examples/yard.script examples/yard.events

[The report](examples/yard.report) begins with each crossing between the kernels and each missed deadline. These are the lines for the second car:

```
0.110126000s  route strayed into the ordinary kernel: call write_log (line 20)
0.145774000s  route returned to the urgent kernel: call set_switch (line 21)
0.145799000s  route missed its deadline of 2ms: it took 35.799ms
```

The usual cure is to leave a message for an ordinary task to log. In [the cured yard](examples/yard-queue.script), `route` sends to a queue, and always responds in 151us.

    tmp/two-kernels examples/yard-queue.script examples/yard.events

[That report](examples/yard-queue.report) ends with a third table, which shows that one place in the queue would have been enough:

```
Queue  Reader  Holds  Sent  Read  Dropped  Overwritten  Most waiting  Best wait  Mean wait  Worst wait
log    logger      2     3     3        0            0             1       25us   11.841ms    35.473ms

0 missed deadlines, 0 stray calls, 0 dropped messages
```

## Scripts
A time is a number and a unit (`ns`, `us`, `ms` or `s`), such as `1.5ms`. In scripts and events files, `#` begins a comment. Lines end with LF or CR LF, and a CR in the middle of one is refused.

A script declares the following, each before it's used. KERNEL is `urgent` or `ordinary`.

| Declaration | Meaning |
|-|-|
| `interrupt NAME [urgent TIME] [ordinary TIME] [every TIME [from TIME]]` | An interrupt, with how long its handler takes in one kernel or both. `every` makes it a timer, which starts at 0 or at `from`. |
| `service NAME KERNEL TIME` | A call that one kernel provides, and how long it takes. |
| `queue NAME holds N [overwrite]` | A queue with room for N waiting messages, where N is at least 1. When it's full, a new message is dropped, or with `overwrite`, the oldest is discarded. |
| `task NAME KERNEL on INTERRUPT [priority N] [deadline TIME]` | A task, with its steps on the lines below. It runs them once (a *job*) each time that its kernel has handled the interrupt. The priority is 0 unless given. |
| `task NAME KERNEL on QUEUE [priority N] [deadline TIME]` | A queue's one reader. When it gets the processor with no job under way, it takes the oldest message, and runs a job for it. |

| Step | Runs in |
|-|-|
| `compute TIME` | whichever kernel the task is in |
| `call SERVICE` | the service's kernel |
| `send QUEUE`, which takes no time | whichever kernel the task is in, masked or not |
| `mask [INTERRUPT]`, and later `unmask` | the ordinary kernel |
| `end`, which comes last and waits for the next event | the task's own kernel |

A task crosses to the other kernel when its next step needs that. The processor goes to the first of these that has work, and takes it from any below:
1. Urgent handlers, one at a time, in the order that their interrupts are declared.
2. Tasks in the urgent kernel, highest priority first.
3. Ordinary handlers, in the same way as urgent ones, apart from those that a mask holds back.
4. Tasks in the ordinary kernel, highest priority first. While one has masked, with or without a name, no other of these runs.

### Masks
A plain `mask` holds back every ordinary handler, and a named one holds back only that interrupt's. Neither holds back an urgent handler. If the larger yard's payroll says `mask clerk`, the clock's handler never waits. Other ordinary tasks still wait for the `unmask`, though, so `route` is as late as before.

### Queues
A dropped message is always printed, as in `route dropped a message: log was full (line 9)`, and makes the exit code 1. An overwritten one is printed only with `--trace`, and doesn't change the exit code.

**Take care with `overwrite`,** because an overwritten message is never a missed deadline. A reader that's shut out for far longer than its deadline may then get only fresh messages, so it misses nothing and the exit code is 0. In the summary, that shows only under `Overwritten`.

### Scripts that are refused
- An ordinary task may not call an urgent service, or send to an urgent reader.
- Masks don't nest, whether they're plain or named. A task has to unmask before it calls an urgent service or ends.
- Each queue needs exactly one reader. Queues may not form a loop, even one that no message would enter.

## Events and timers
An events file has a line `TIME INTERRUPT` for each event, in order of time. Give `-` in its place to read the events from standard input. `--until TIME` says when events and timers stop, and with that you may leave the events out.

    echo '1ms clerk' | tmp/two-kernels examples/yard.script - --until 20ms --trace

Without `--until`, timers go on ticking after the last event, until the processor first has nothing to do. With no events, that's counted from the ticks at 0. If the work ends just as a tick is due, that tick doesn't arrive.

There are two limits on timers, and passing either one ends the run with exit code 2 and no summary.
- Timers may never leave the processor idle. So without `--until`, at most 1,000,000 ticks, of all timers together, arrive after the last event. If another is needed, the command says to give `--until`.
- A timer with no `from` starts at 0, which is far too early for a log with Unix times. So if the first event comes more than 100,000,000 of its periods after 0, the command refuses at once, and names the first such timer. A timer with any `from`, even `from 0s`, is never refused for this, and nor is an event after `--until`.

## The report
Waits and responses are counted from the event's arrival. A wait ends when the handler starts, and a response when the task reaches its `end`. `Deferred` counts the events that reached the ordinary kernel while it had masked them.

`Sent` counts every send. A message's wait runs from its send until it's taken, so only those that were read have one. A reader's response, and so its deadline, counts from the event that began it all, through any chain of queues. A script with no queue gets no queue table and no count of dropped messages.

The exit code is 0 if all went well, 1 if a deadline was missed or a message was dropped, 2 for bad input and 3 if the report couldn't be written. If its reader goes away, as after `| head`, the command ends quietly with 141.

[NOTES.md](NOTES.md) has the finer rules, such as what goes first in a tie.

## What's proved, and what's only tested
These are the rules that you rely on most, and they're proved for every script:
1. **Ordinary work never delays an urgent handler, whatever is masked.** Nothing ordinary runs while the urgent kernel has an event or a job.
2. **Deferred events are replayed with exact counts.** No ordinary handler starts under a mask that covers it, and after the `unmask`, the replay goes before any ordinary task. In a run that finishes, each event was handled exactly once in each kernel that has a handler for it.
3. **A task belongs to one kernel at a time.** A service runs only in its own kernel. Every crossing is reported with the call that caused it, and none is made up.
4. **A send never waits or crosses, and no message goes uncounted.** No queue has more than N waiting. In a run that finishes, as many messages were read, dropped or overwritten as were sent.

The times in the report are only tested. So are missed deadlines, the exit code, and the reading of scripts and events.

### The other proofs
- Handlers and tasks get the processor one at a time, in the order given under Scripts. So a named mask holds back no other interrupt's handler, though it keeps other ordinary tasks out. A mask covers just what its step says, and lasts until the next `unmask` or `mask`.
- Each handler and step takes just the time that the script gives it, and a task takes its steps in order. An event with no urgent handler is passed on in no time. The clock skips ahead only when there's nothing to do.
- In a run that finishes, each task did exactly one job for each of its events, or for each message that it read, and nothing is left waiting.
- A message is dropped or overwritten only at a full queue, and only in the way that the queue was declared. The lists that hold arrival times and messages give back just what was put in them, in order, and an overwrite discards only the oldest.
- Without `--until`, a run doesn't finish while any timer's next tick is due before the work ended.
- Each crossing and each dropped message prints one line. A summary is printed only for a run that finished, and the counts behind `Handled`, `Jobs`, `Strays`, `Sent`, `Read`, `Dropped` and `Overwritten` are exactly those of what happened.

### What's only tested
The proofs begin with a script that has been read, and with each event or tick as it's given to the simulated processor. They end at those counts and at the call that prints, and they say nothing of a run that panics or never ends. So all of these are only tested:
- reading scripts and events, and the rules under "Scripts that are refused"
- when each tick is due, that none arrives once the processor is idle, both limits on timers, and `--until`
- ties between equal priorities
- waits, responses, missed deadlines, `Deferred` and the other figures
- the words of each line, the tables' layout and the exit code
- speed, memory, and that a run ends without a panic

The main test compares the command with a plain model, which goes a nanosecond at a time, on random scripts of up to 144 interrupts and 144 tasks, with and without queues and named masks. It covers every line with and without `--trace`, every cell of the summary, and the exit code. There the limit on ticks after the last event is 100, and test/large.sh tries the real one. Other tests add or remove ordinary work, and check that no urgent handler moves, and that if no task strays, no urgent job does either. Another checks that a run goes just as it does with a later `--until`. Each run also checks that every handler, job and message has an arrival time behind it, and that each queue has one reader.

## Size
Events are read as a stream, so seven hours of a busy yard (16 million interrupts) take about 3.5 seconds and under 1 MB.

Memory goes by the events, jobs and messages that are waiting now, and not by the most that ever waited, a queue's N or the length of the run. Each keeps its arrival time, so that waits are exact, but evenly spaced times share one entry. So 100 million ticks under one mask take under 1 MB, while a backlog of 10 million uneven wheel events in the larger yard takes about 350 MB, and one of 10 million uneven messages about 450 MB.

Interrupts that have nothing waiting add next to nothing to the cost of a trace. With 100,000 of them declared, tracing 200,000 jobs that mask and unmask takes about 0.4 seconds.

## Finding your way in the code
| Where in src/ | What's there |
|-|-|
| main.stet | The command's options, files and exit code |
| parser.stet, script.stet | Reading a script, and what it describes |
| feed.stet, timers.stet | Events and ticks in order of time, and the end of a run |
| machine.stet | The processor and its two kernels, built on pipeline.stet and scheduler.stet |
| rules/ | What's proved of the machine, with a file for each subject |
| run.stet, tally.stet, report.stet | Counting, timing and printing what the machine does |
| features/ | Tests of the whole command, with a file for each feature |
| yards.tests, model.tests, printout.tests | Random scripts, the plain model and what it should print |

`stet prove` checks the proofs. `stet test --scripts` runs the tests, and also the scripts in test/, which try the built command.
