// Compares all that the command prints, and its exit code, with the plain model's on random yards.
import server/scenarios
import ../main { run_yard, summary_rows, with_small_limit }
import ../model
import ../printout
import ../yards { Yard, large_yard, random_yard }

with scenarios

fn expect_plain_output(yard: Yard) {
  expected = model.run(yard)

  // If there's no summary to compare, there is with an --until.
  if expected.has_given_up { expect_plain_output(yard.with_timers_stopped()) }
  with_small_limit(() => {
    for is_tracing in [true, false] {
      result = run_yard(yard, is_tracing)
      lines = result.stdout.lines()
      timeline = printout.timeline(expected, is_tracing)
      expect lines.first_items(timeline.size).map(line => Text(line)) == timeline
      if expected.has_given_up {
        expect lines.size == timeline.size
        expect result.exit_code == 2 and result.stderr.ends_with("give --until\n")
        continue
      }

      expect summary_rows(lines[timeline.size..]) == printout.summary(expected)
      has_missed = expected.tasks.any(task => task.missed > 0)
      has_dropped = expected.queue_records.any(queue => queue.dropped > 0)
      expect result.exit_code == Int(has_missed or has_dropped)
      expect result.stderr.is_empty()
    }
  })
}

test "the output is the plain model's for a small yard" (seed: u32) {
  expect_plain_output(random_yard(seed))
}

test "the output is the plain model's for a small yard with queues" (seed: u32) {
  expect_plain_output(random_yard(seed).with_queues(seed))
}

test "the output is the plain model's for a small yard with named masks" (seed: u32) {
  yard = each(random_yard(seed), random_yard(seed).with_queues(seed))
  expect_plain_output(yard.with_named_masks(seed))
}

test "the output is the plain model's for a large yard" (seed: u32) {
  expect_plain_output(large_yard(seed))
}

test "the output is the plain model's for a large yard with queues" (seed: u32) {
  expect_plain_output(large_yard(seed).with_queues(seed))
}

test "the output is the plain model's for a large yard with named masks" (seed: u32) {
  expect_plain_output(large_yard(seed).with_named_masks(seed))
}
