import ./towns { moment }

fn clock_after(reports: [(Str, Int)]) -> FeedClock {
  var clock = FeedClock(5m)
  for (vehicle, seconds) in reports { clock.hear(vehicle, moment(seconds)) }
  clock
}

test "one bus with a wrong clock can't move the time, however often it reports" {
  wrong = each(-86_400, 86_400)
  clock = clock_after([("a", 10), ("b", 10), ("c", wrong), ("c", wrong + 1), ("c", wrong + 2)])
  expect clock.now() == moment(10)
}

test "the repeated points of parked buses don't hold the time back" {
  parked = [("a", 0), ("b", 0), ("c", 0)]
  clock = clock_after(parked + [("d", 500), ("e", 500), ("f", 500)] + parked)
  expect clock.now() == moment(500)
}

test "the time runs on in silence, and returns to the feed's when that resumes" {
  expect clock_after([]).now() is none

  var clock = clock_after([("a", 0)])
  for _ in 0..601 { clock.tick() }
  expect clock.now() == moment(600)

  clock.hear("a", moment(30))
  expect clock.now() == moment(30)
}
