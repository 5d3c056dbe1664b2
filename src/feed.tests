import random
import ./model
import ./yards { small_yard }

const plain = "interrupt wheel urgent 1us\n"

const timed =
  plain + "interrupt a urgent 0ns every 10ns\ninterrupt b urgent 0ns every 15ns from 5ns"

fn arrivals(script: Str, events: Str, until: Nanos? = none) -> List<(Nanos, InterruptId)> {
  var feed = Feed(parser.parse(script), until), all = List<(Nanos, InterruptId)>()
  for text in events.lines() {
    feed.read_line(text, (time, interrupt) => all.push((time, interrupt))) catch PastTheEnd(_) {
      break
    }
  }

  feed.tick_to_end_of_input((time, interrupt) => all.push((time, interrupt)))
  all
}

test "comments and blank lines are skipped, and an event may be repeated" {
  expect arrivals(plain, "# cars\n\n1us wheel\n \t1000ns\twheel # again") == [(1000, 0), (1000, 0)]
}

test "timers fire up to and including the last event's time" {
  expect arrivals(timed, "7ns wheel\n20ns wheel")
    == [(0, 1), (5, 2), (7, 0), (10, 1), (20, 1), (20, 2), (20, 0)]
  expect arrivals(timed, "") == [(0, 1)]
}

test "--until extends the timers, or cuts the events short" {
  expect arrivals(timed, "7ns wheel", until: 19) == [(0, 1), (5, 2), (7, 0), (10, 1)]
  expect arrivals(timed, "7ns wheel\n8ns wheel\nunread", until: 7) == [(0, 1), (5, 2), (7, 0)]
}

test "a timer stops before the largest time" {
  expect arrivals("interrupt a urgent 0ns every 5000000000s", "", until: Int.max_value())
    == [(0, 0), (5_000_000_000_000_000_000, 0)]
}

test "ticks and events arrive as they do in the plain model" (seed: u32) {
  yard = small_yard(seed, :plain)
  expect arrivals(yard.script(), yard.events_file(), yard.until.map(time => Nanos(time)))
    == model.arrivals(yard).map(((time, interrupt)) => (Nanos(time), InterruptId(interrupt)))
}

fn expect_refused(line: Str, message: Str) {
  expect arrivals(plain, "2ms wheel\n\n{line}") fails InvalidLine { number: 3, message }
}

test "a bad line of events is refused, with its number and the reason" {
  expect_refused(each("3ms", "3ms wheel wheel"), "expected TIME INTERRUPT")
  expect_refused("3 wheel", "3 isn't a time such as 40us or 1.5ms")
  expect_refused("3ms axle", "the script has no interrupt axle")
  expect_refused("1ms wheel", "1ms is before the previous event, at 2ms")
}

data Began {}

// Returns why the first event is refused, or none if anything is delivered or it's never reached.
fn first_refusal(script: Str, time: Nanos, until: Nanos?) -> Text? {
  var feed = Feed(parser.parse(script), until)
  feed.read_line("# The first event needn't be on the first line.", (_, _) => {})
  feed.read_line("{time}ns wheel", (_, _) => fail Began {}) catch e {
    match e {
      InvalidLine(bad) => return bad.message
      Began(_) | PastTheEnd(_) => {}
    }
  }

  none
}

test "no timer without a from ticks for over 100,000,000 periods before the first event" (
  seed: u32,
) {
  var rng = random.new(seed), script = Text(plain), limits = List<(Text, i128)>()
  var times: List<Nanos> = [0, Int.max_value()]
  for id in 0..rng.below(5) {
    period = 1 + rng.below(10.pow(rng.below(19)))
    from = ["", "", " from 0s", " from 7ns"][rng.below(4)]
    script += "interrupt t{id} urgent 0ns every {period}ns{from}\n"
    limit = i128(period) * 100_000_000
    if from.is_empty() { limits.push(("t{id}", limit)) }
    if limit < Int.max_value() { times += [Nanos(limit), Nanos(limit + 1)] }
  }

  for time in times {
    slow = limits.first_where(((_, limit)) => time > limit)
    for until in [none, some(time)] {
      refusal = first_refusal(script, time, until)
      expect (refusal is none) == (slow is none)
      if (refusal, slow) is (some(message), some((name, _))) {
        expect message.contains(" {name} ") and message.contains("from")
      }
    }

    if time > 0 { expect first_refusal(script, time, until: time - 1) is none }
  }
}

test "a gap of over 100,000,000 periods is allowed after the first event" {
  var feed = Feed(parser.parse(timed), none)
  feed.read_line("0s wheel", (_, _) => {})
  expect feed.read_line("1799280000s wheel", (_, _) => fail Began {}) fails Began {}
}
