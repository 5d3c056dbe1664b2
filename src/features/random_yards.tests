// Compares all that the command prints, and its exit code, with the plain model's on random yards.
import server/scenarios
import ../main { run_yard, summary_rows, with_small_limit }
import ../model
import ../printout
import ../yards { Yard, large_yard, small_yard }

with scenarios

fn expect_plain_output(yard: Yard) {
  expected = model.run(yard)

  // If there's no summary to compare, there is with an --until.
  if expected.has_given_up { expect_plain_output(yard.with_timers_stopped()) }
  with_small_limit(() => {
    for is_tracing in [true, false] {
      result = run_yard(yard, is_tracing)
      lines = result.stdout.lines()
      timeline = printout.timeline(expected, is_tracing)
      expect lines.first_items(timeline.size).map(line => Text(line)) == timeline
      if expected.has_given_up {
        expect lines.size == timeline.size
        expect result.exit_code == 2 and result.stderr.ends_with("give --until\n")
        continue
      }

      expect summary_rows(lines[timeline.size..]) == printout.summary(expected)
      has_missed = expected.tasks.any(task => task.missed > 0)
      has_dropped = expected.queue_records.any(queue => queue.dropped > 0)
      expect result.exit_code == Int(has_missed or has_dropped)
      expect result.stderr.is_empty()
    }
  })
}

// Each size and kind has a test of its own, so that each gets a whole test's share of seeds.

test "the output is the plain model's for a small yard" (seed: u32) {
  expect_plain_output(small_yard(seed, :plain))
}

test "the output is the plain model's for a small yard with queues" (seed: u32) {
  expect_plain_output(small_yard(seed, :queues))
}

test "the output is the plain model's for a small yard with named masks" (seed: u32) {
  expect_plain_output(small_yard(seed, :named_masks))
}

test "the output is the plain model's for a small yard with queues and named masks" (seed: u32) {
  expect_plain_output(small_yard(seed, :queues_and_named_masks))
}

test "the output is the plain model's for a small yard with no events" (seed: u32) {
  expect_plain_output(small_yard(seed, :no_events))
}

test "the output is the plain model's for a large yard" (seed: u32) {
  expect_plain_output(large_yard(seed, :plain))
}

test "the output is the plain model's for a large yard with queues" (seed: u32) {
  expect_plain_output(large_yard(seed, :queues))
}

test "the output is the plain model's for a large yard with named masks" (seed: u32) {
  expect_plain_output(large_yard(seed, :named_masks))
}

test "the output is the plain model's for a large yard with queues and named masks" (seed: u32) {
  expect_plain_output(large_yard(seed, :queues_and_named_masks))
}

test "the output is the plain model's for a large yard with no events" (seed: u32) {
  expect_plain_output(large_yard(seed, :no_events))
}
