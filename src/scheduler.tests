test "each kernel runs its first task that has work" {
  var scheduler = Scheduler([:urgent, :ordinary, :urgent, :ordinary])
  expect scheduler.next(:urgent) is none and scheduler.next(:ordinary) is none
  for task in [3, 2, 0, 0] { scheduler.add_job(task) }
  expect scheduler.next(:urgent) == 0 and scheduler.next(:ordinary) == 3
  scheduler.finish_job(0)
  expect scheduler.next(:urgent) == 0
  scheduler.finish_job(0)
  expect scheduler.next(:urgent) == 2
}

test "a task that moves leaves its kernel, and new jobs follow it" {
  var scheduler = Scheduler([:urgent])
  scheduler.add_job(0)
  scheduler.move(0, :ordinary)
  scheduler.add_job(0)
  expect scheduler.next(:urgent) is none and scheduler.next(:ordinary) == 0
  scheduler.move(0, :urgent)
  expect scheduler.next(:urgent) == 0 and scheduler.next(:ordinary) is none
  expect scheduler.members[0].jobs == 2
}
