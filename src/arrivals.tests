// Few gaps, so that series often form and break.
type Gap = Int where 0 <= it < 3

test "it's the same as a plain queue" (calls: List<Gap?>) {
  var queue = Arrivals(), plain = Deque<Nanos>(), now: Nanos = 0
  for call in calls {
    if call is some(gap) {
      now += gap
      queue.push(now)
      plain.push_back(now)
    } else {
      expect queue.pop() == plain.pop_front()
    }

    expect queue.size == plain.size and queue.first() == plain.first()
  }

  for time in plain { expect queue.pop() == time }
  expect queue.pop() is none
}

test "any times come back, even the largest" (times: List<Nanos>) {
  all = times + [0, Int.max_value(), Int.max_value(), 0]
  var queue = Arrivals()
  for time in all { queue.push(time) }
  for time in all { expect queue.pop() == time }
}
