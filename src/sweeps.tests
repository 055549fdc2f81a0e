import ./towns { moment }

// The last sweep was at 08:00, and visited this many trips from a budget of 10.
fn after_sweep(reason: Reason, open_trips: Size) -> Sweeps {
  var sweeps = Sweeps(spare_visits: 10)
  sweeps.record(reason, moment(0), open_trips)
  sweeps
}

test "a sweep is due once the feed's time is 5 s on, or more than the silence back" {
  sweeps = after_sweep(:feed_moved_on, 100)
  expect sweeps.reason_at(moment(each(4, 0, -300)), 5m) is none
  expect sweeps.reason_at(moment(5), 5m) == :feed_moved_on
  expect sweeps.reason_at(moment(-301), 5m) == :feed_went_back
}

test "only the sweeps that follow the time back wait for lines to pay for the last one" {
  var sweeps = after_sweep(:feed_went_back, 11)
  expect sweeps.reason_at(moment(-301), 5m) is none
  expect sweeps.reason_at(moment(5), 5m) == :feed_moved_on

  for _ in 0..5 { sweeps.tick() }
  expect sweeps.reason_at(moment(-301), 5m) is none

  var later = copy sweeps
  later.tick()
  expect later.reason_at(moment(-301), 5m) == :real_time_passed

  sweeps.count_line()
  expect sweeps.reason_at(moment(-301), 5m) == :feed_went_back
}
