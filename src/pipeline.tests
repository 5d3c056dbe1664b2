// Runs every handler that's due in a kernel, and returns their lines. The urgent kernel passes each
// event on.
fn Pipeline.serve(edit self, kernel: Kernel) -> List<Line> {
  var served = List<Line>()
  while @due(kernel) is some(line) {
    @start(kernel, line)
    @finish(kernel)
    if kernel == :urgent { @pass_on(line) }
    served.push(line)
  }

  served
}

type SomeLine = Int where 0 <= it < 130

test "masking hides nothing from the urgent kernel, and unmasking replays it all" (
  lines: List<SomeLine>,
) {
  var pipeline = Pipeline(130)
  pipeline.set_mask(Mask.all)
  for line in lines {
    pipeline.raise(line)
    expect pipeline.serve(:urgent) == [line]
    expect pipeline.serve(:ordinary).is_empty()
  }

  pipeline.set_mask(none)
  expect pipeline.serve(:ordinary) == lines.sorted()
}

test "a mask of one line hides only that, and only from the ordinary kernel" (
  lines: List<SomeLine>,
  named: SomeLine,
) {
  var pipeline = Pipeline(130)
  pipeline.set_mask(Mask.only(named))
  events = lines + [named, named]
  for line in events { pipeline.raise(line) }
  expect pipeline.serve(:urgent) == events.sorted()
  expect pipeline.serve(:ordinary) == events.filter(line => line != named).sorted()

  pipeline.set_mask(none)
  expect pipeline.serve(:ordinary) == events.filter(line => line == named)
}

test "a count that wouldn't fit in 16 bits is replayed exactly" {
  var pipeline = Pipeline(1)
  for _ in 0..70_000 { pipeline.pass_on(0) }
  expect pipeline.serve(:ordinary).size == 70_000
}

test "a handler that has begun isn't interrupted by a lower line" {
  var pipeline = Pipeline(2)
  pipeline.raise(1)
  pipeline.start(:urgent, 1)
  pipeline.raise(0)
  expect pipeline.due(:urgent) == 1
  pipeline.finish(:urgent)
  expect pipeline.due(:urgent) == 0
}
