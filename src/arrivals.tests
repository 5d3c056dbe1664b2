import sim
import ./room { spare_room, uneven_time }

// Few gaps, so that series often form and break.
type Gap = Int where 0 <= it < 3

test "a queue of arrivals agrees with a plain queue" (calls: List<Gap?>) {
  var queue = Arrivals(), plain = Deque<Nanos>(), now: Nanos = 0
  for call in calls {
    if call is some(gap) {
      now += gap
      queue.push(now)
      plain.push_back(now)
    } else {
      expect queue.pop() == plain.pop_front()
    }

    expect queue.size == plain.size and queue.first() == plain.first()
  }

  for time in plain { expect queue.pop() == time }
  expect queue.pop() is none
}

test "any times come back, even the largest" (times: List<Nanos>) {
  all = times + [0, Int.max_value(), Int.max_value(), 0]
  var queue = Arrivals()
  for time in all { queue.push(time) }
  for time in all { expect queue.pop() == time }
}

type Backlog = Int where 0 <= it <= 3_000

test "memory goes by what's waiting now, whatever waited before" (sizes: List<Backlog>) {
  var queue = Arrivals(), pushed = 0, popped = 0
  for size in sizes {
    while queue.size < size {
      queue.push(uneven_time(pushed))
      pushed += 1
    }

    while queue.size > size {
      expect queue.pop() == uneven_time(popped)
      popped += 1
    }
  }

  waiting = queue.size
  expect spare_room(time => queue.push(time)) < 100 + 8 * waiting
}

test "a backlog that stays about the same size isn't moved again and again" (peak: Backlog) {
  var queue = Arrivals()
  for index in 0..peak { queue.push(uneven_time(index)) }

  // On the way down, it goes up and down at every size.
  bytes = sim.bytes_allocated(() => {
    while queue.size > 0 {
      for index in 0..4 { queue.push(uneven_time(index)) }
      for _ in 0..5 { _ = queue.pop() }
    }
  })

  expect bytes < 1_000 + 200 * peak
}
