import ./towns { fork, moment, place }

// The driving and layover seconds for a route from the stem onto the southern street.
fn seconds_for(meters_on_stem: Int, meters_on_south: Int, seconds: Int, rest: Rest?) -> List<Text> {
  map = fork()
  (stem, south) = (place(map, "stem", 0).link, place(map, "south", 0).link)
  route = Route([stem, south], stem.length() - meters_on_stem * 100, meters_on_south * 100)
  stretch = Stretch(route, moment(0), moment(seconds), rest)
  stretch.shares.map(share => "{share.driving} {share.layover}")
}

test "time is divided by distance, and rounding loses none" {
  expect seconds_for(100, 200, 30, none) == ["10.000 0.000", "20.000 0.000"]
  expect seconds_for(100, 200, 10, none) == ["3.333 0.000", "6.667 0.000"]
  expect seconds_for(100, 0, 10, none) == ["10.000 0.000", "0.000 0.000"]
  expect seconds_for(0, 0, 10, none) == ["10.000 0.000", "0.000 0.000"]
}

test "a layover has the scheduled time that driving didn't need" {
  expect seconds_for(0, 0, 30, Rest { piece: 1, length: 30s }) == ["0.000 0.000", "0.000 30.000"]
  expect seconds_for(35, 35, 30, Rest { piece: 1, length: 30s }) == ["5.000 0.000", "5.000 20.000"]
  expect seconds_for(35, 35, 30, Rest { piece: 0, length: 4s }) == ["13.000 4.000", "13.000 0.000"]
}

test "a bus that drives through a layover doesn't rest there" {
  expect seconds_for(150, 150, 30, Rest { piece: 0, length: 30s })
    == ["15.000 0.000", "15.000 0.000"]
}

test "no part is far from its exact share" (total: u32, lengths: [u16; 5]) {
  whole = lengths.sum(length => Int(length))
  if whole == 0 { return }
  for i, part in divide(total, lengths.map(length => Size(length))) {
    expect (F64(part) - F64(total) * F64(lengths[i]) / F64(whole)).abs() < 5.0
  }
}

// A stretch along the stem, between two numbers of centimeters.
fn on_stem(from: Size, to: Size, start: Int, end: Int, rest: Rest? = none) -> Stretch {
  Stretch(Route([place(fork(), "stem", 0).link], from, to), moment(start), moment(end), rest)
}

test "a stretch isn't still if it moves a centimeter, or passes a junction" {
  expect on_stem(100, 100, 0, 10).is_still() and not on_stem(100, 101, 0, 10).is_still()

  (stem, south) = (place(fork(), "stem", 0).link, place(fork(), "south", 0).link)
  expect not Stretch(Route([stem, south], stem.length(), 0), moment(0), moment(10), none).is_still()
}

test "only still stretches that meet in time and place can be joined" {
  first = on_stem(100, 100, 0, 10)
  expect first.can_join(on_stem(100, 100, 10, 20))
  expect not first.can_join(
    each(on_stem(100, 100, 11, 20), on_stem(101, 101, 10, 20), on_stem(100, 101, 10, 20))
  )
}

test "joining adds up the driving and the layover seconds separately" {
  var halt = on_stem(100, 100, 0, 10, Rest { piece: 0, length: 4s })
  halt.join(on_stem(100, 100, 10, 40, Rest { piece: 0, length: 25s }))
  expect halt == on_stem(100, 100, 0, 40, Rest { piece: 0, length: 29s })
}
