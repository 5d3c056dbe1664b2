// Runs every handler that's due in a kernel, and returns their interrupts. The urgent kernel passes
// each event on.
fn Pipeline.serve(edit self, kernel: Kernel) -> List<InterruptId> {
  var served = List<InterruptId>()
  while @due(kernel) is some(interrupt) {
    @start(kernel, interrupt)
    @finish(kernel)
    if kernel == :urgent { @pass_on(interrupt) }
    served.push(interrupt)
  }

  served
}

type SomeInterrupt = Int where 0 <= it < 130

test "masking hides nothing from the urgent kernel, and unmasking replays it all" (
  events: List<SomeInterrupt>,
) {
  var pipeline = Pipeline(130)
  pipeline.set_mask(Mask.all)
  for interrupt in events {
    pipeline.raise(interrupt)
    expect pipeline.serve(:urgent) == [interrupt]
    expect pipeline.serve(:ordinary).is_empty()
  }

  pipeline.set_mask(none)
  expect pipeline.serve(:ordinary) == events.sorted()
}

test "a mask of one interrupt hides only that, and only from the ordinary kernel" (
  events: List<SomeInterrupt>,
  named: SomeInterrupt,
) {
  var pipeline = Pipeline(130)
  pipeline.set_mask(Mask.only(named))
  all = events + [named, named]
  for interrupt in all { pipeline.raise(interrupt) }
  expect pipeline.serve(:urgent) == all.sorted()
  expect pipeline.serve(:ordinary) == all.filter(interrupt => interrupt != named).sorted()

  pipeline.set_mask(none)
  expect pipeline.serve(:ordinary) == all.filter(interrupt => interrupt == named)
}

test "a count that wouldn't fit in 16 bits is replayed exactly" {
  var pipeline = Pipeline(1)
  for _ in 0..70_000 { pipeline.pass_on(0) }
  expect pipeline.serve(:ordinary).size == 70_000
}

test "a handler that has begun isn't preempted by an interrupt that's declared before it" {
  var pipeline = Pipeline(2)
  pipeline.raise(1)
  pipeline.start(:urgent, 1)
  pipeline.raise(0)
  expect pipeline.due(:urgent) == 1
  pipeline.finish(:urgent)
  expect pipeline.due(:urgent) == 0
}
