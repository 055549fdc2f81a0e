import ./feed { Entry }
import ./fleet { Fleet }
import ./points { Point }
import ./towns { Line, fork, outline, point, setup_for, town }

fn joining_setup(wait: Duration = 2m) -> Setup {
  Setup { ..setup_for(fork()), wait, join_halts: true }
}

// Returns a point at each of these times, at one spot on the stem.
fn standing(times: [Int]) -> List<Point> { times.map(seconds => point(seconds, 100, 0)) }

fn every_10s(from: Int, until: Int) -> List<Int> {
  List.filled_by((until - from) / 10 + 1, i => from + i * 10)
}

fn entries_for(points: [Point]) -> List<Entry> { points.map(point => :point("7", point)) }

fn stretches_of(setup: Setup, points: [Point], may_thin: Bool = false) -> List<Text> {
  var fleet = Fleet(setup)
  events = fleet.add(setup, entries_for(points), may_thin) + fleet.finish(setup)
  outline(setup.map, events.filter(event => event is :stretch(_, _)))
}

test "a halt is one line, which comes out before the stretch that ends it" {
  expect stretches_of(joining_setup(), standing(every_10s(0, 60)) + [point(70, 101, 0)])
    == ["7 0-60 stem", "7 60-70 stem"]
}

test "a halt is cut where its first point has waited for the limit, and no sooner" {
  expect stretches_of(joining_setup(), standing(every_10s(0, 130))) == ["7 0-130 stem"]
  expect stretches_of(joining_setup(), standing(every_10s(0, 300)))
    == ["7 0-130 stem", "7 130-260 stem", "7 260-300 stem"]
  expect stretches_of(joining_setup(wait: 10m), standing(every_10s(0, 300))) == ["7 0-300 stem"]
  expect stretches_of(joining_setup(wait: 0s), standing([0, 10, 20]))
    == ["7 0-10 stem", "7 10-20 stem"]
}

test "a point that's past the limit begins a new line, though a recording has it at hand" {
  expect stretches_of(joining_setup(), standing([0, 10, 20, 131, 140]))
    == ["7 0-20 stem", "7 20-140 stem"]
}

// Returns what's printed as real time passes after the feed's last point, at `last` seconds.
fn printed_after(setup: Setup, edit fleet: Fleet, last: Int) -> List<Text> {
  var seen = List<Text>()
  for second in last..last + 200 {
    for line in outline(setup.map, fleet.tick(setup)) { seen.push("at {second}: {line}") }
  }

  seen
}

test "when a standing bus falls silent, its halt comes out at the waiting limit" {
  setup = joining_setup()
  var fleet = Fleet(setup)
  expect fleet.add(setup, entries_for(standing(every_10s(0, 60)))) == []
  expect printed_after(setup, edit fleet, 60) == ["at 130: 7 0-60 stem"]
}

test "a thinned stretch is joined, and waits from the first point that was thinned" {
  setup = joining_setup()
  var fleet = Fleet(setup)
  expect fleet.add(setup, entries_for(standing(every_10s(0, 50))), may_thin: true) == []
  expect fleet.add(setup, entries_for(standing([60]))) == []
  expect printed_after(setup, edit fleet, 60) == ["at 130: 7 0-60 stem"]
}

test "a row doesn't wait for a held halt to show that there was no detour" {
  map = town(List.filled_by(3, i => Line {
    id: "s{i}",
    from: (i * 300, 0),
    to: (i * 300 + 300, 0),
    is_one_way: true,
  }))

  // The bus is heard late, when its drive of s1 is already due.
  setup = Setup { ..setup_for(map), period: 1m, join_halts: each(false, true) }
  others: List<Entry> = ["a", "b", "c"].map(bus => :point(bus, point(1000, 100, 0)))
  points = [point(0, 150, 0), point(30, 450, 0), point(60, 750, 0), point(70, 750, 0)]
  var fleet = Fleet(setup)
  _ = fleet.add(setup, others + entries_for(points))
  expect printed_after(setup, edit fleet, 0).first() == "at 5: s1 0-60 1 in 30s"
}
