import ./feed { Entry }
import ./fleet { Fleet }
import ./links { Link }
import ./mornings { Lateness, Morning }
import ./points { Point }
import ./recordings { entries_of, play_bus }
import ./setup { Setup }
import ./stretches { Seconds, Share }
import ./towns { fork, one_way_road, outline, point, setup_for, town }

fn joining_setup(wait: Duration = 2m) -> Setup {
  Setup { ..setup_for(fork()), wait, join_halts: true }
}

// Returns a point at each of these times, at one spot on the stem.
fn standing(times: [Int]) -> List<Point> { times.map(seconds => point(seconds, 100, 0)) }

fn every_10s(from: Int, until: Int) -> List<Int> {
  List.filled_by((until - from) / 10 + 1, i => from + i * 10)
}

fn stretches_of(setup: Setup, points: [Point], may_thin: Bool = false) -> List<Text> {
  events = play_bus(setup, points, may_thin)
  outline(setup.map, events.filter(event => event is :stretch(_, _)))
}

test "a halt is one line, which comes out before the stretch that ends it" {
  expect stretches_of(joining_setup(), standing(every_10s(0, 60)) + [point(70, 101, 0)])
    == ["7 0-60 stem", "7 60-70 stem"]
}

test "a halt is cut where its first point has waited for the limit, and no sooner" {
  expect stretches_of(joining_setup(), standing(every_10s(0, 130))) == ["7 0-130 stem"]
  expect stretches_of(joining_setup(), standing(every_10s(0, 300)))
    == ["7 0-130 stem", "7 130-260 stem", "7 260-300 stem"]
  expect stretches_of(joining_setup(wait: 10m), standing(every_10s(0, 300))) == ["7 0-300 stem"]
  expect stretches_of(joining_setup(wait: 0s), standing([0, 10, 20]))
    == ["7 0-10 stem", "7 10-20 stem"]
}

test "a point that's past the limit begins a new line, though a recording has it at hand" {
  expect stretches_of(joining_setup(), standing([0, 10, 20, 131, 140]))
    == ["7 0-20 stem", "7 20-140 stem"]
}

// Returns what's printed as real time passes after the feed's last point, at `last` seconds.
fn printed_after(setup: Setup, edit fleet: Fleet, last: Int) -> List<Text> {
  var seen = List<Text>()
  for second in last..last + 200 {
    for line in outline(setup.map, fleet.tick(setup)) { seen.push("at {second}: {line}") }
  }

  seen
}

test "when a standing bus falls silent, its halt comes out at the waiting limit" {
  setup = joining_setup()
  var fleet = Fleet(setup)
  expect fleet.add(setup, entries_of("7", standing(every_10s(0, 60)))) == []
  expect printed_after(setup, edit fleet, 60) == ["at 130: 7 0-60 stem"]
}

test "a thinned stretch is joined, and waits from the first point that was thinned" {
  setup = joining_setup()
  var fleet = Fleet(setup)
  expect fleet.add(setup, entries_of("7", standing(every_10s(0, 50))), may_thin: true) == []
  expect fleet.add(setup, entries_of("7", standing([60]))) == []
  expect printed_after(setup, edit fleet, 60) == ["at 130: 7 0-60 stem"]
}

test "a row doesn't wait for a held halt to show that there was no detour" {
  map = town(one_way_road(3, 300))

  // The bus is heard late, when its drive of b is already due.
  setup = Setup { ..setup_for(map), period: 1m, join_halts: each(false, true) }
  others: List<Entry> = ["a", "b", "c"].map(bus => :point(bus, point(1000, 100, 0)))
  points = [point(0, 150, 0), point(30, 450, 0), point(60, 750, 0), point(70, 750, 0)]
  var fleet = Fleet(setup)
  _ = fleet.add(setup, others + entries_of("7", points))
  expect printed_after(setup, edit fleet, 0).first() == "at 5: b 0-60 1 in 30s"
}

// The rest of these tests compare a drawn morning's output with the option and without it.
fn still_share(event: Event) -> Share? {
  :stretch(_, stretch) = event else return none
  [share] = stretch.shares else return none
  if share.piece.to == share.piece.from { share } else { none }
}

fn is_about(event: Event, bus: Str) -> Bool {
  match event {
    :stretch(vehicle, _) => vehicle == bus
    :gap(gap) => gap.vehicle == bus
    :trip_closed(trip) => trip.vehicle == bus
    :travel_time(_) | :corridor_time(_) | :rejected(_, _) => false
  }
}

fn stretch_of(event: Event) -> Stretch {
  :stretch(_, stretch) = event else panic("it's a stretch")
  stretch
}

fn seconds_by_link(events: [Event]) -> Map<Link, (Seconds, Seconds)> {
  var totals = Map<Link, (Seconds, Seconds)>()
  for event in events {
    :stretch(_, stretch) = event else continue
    for share in stretch.shares {
      edit total = totals.get_or_insert(share.piece.link, (0, 0))
      total = (total.0 + share.driving, total.1 + share.layover)
    }
  }

  totals
}

// Checks that each of one bus's lines is its next plain event, or its next still stretches.
fn check_lines(lines: [Event], plain: [Event]) {
  var next = 0
  for line in lines {
    first = next
    next += 1
    share = still_share(line) else {
      expect line == plain[first]
      continue
    }

    while stretch_of(plain[next - 1]).end < stretch_of(line).end { next += 1 }
    parts = plain[first..next]
    expect parts.all(part => still_share(part)?.piece == share.piece)
    expect stretch_of(parts[0]).start == stretch_of(line).start
    expect stretch_of(parts[parts.size - 1]).end == stretch_of(line).end
    expect seconds_by_link([line]) == seconds_by_link(parts)
  }

  expect next == plain.size
}

// Checks that a bus's halts are cut only once their first point has reached the waiting limit.
fn check_cuts(morning: Morning, printed: [List<Event>], bus: Str) {
  times = morning.feed.filter(((vehicle, _)) => vehicle == bus).map(((_, point)) => point.time)
  var newest = Moment.epoch(), may_follow = true
  for line, events in printed {
    if morning.feed.get(line) is some((_, point)) { newest = max(newest, point.time) }
    for event in events.filter(event => is_about(event, bus)) {
      if still_share(event) is none {
        may_follow = true
        continue
      }

      halt = stretch_of(event)
      first_point = times.filter(time => time > halt.start).min() else panic("it has an end")
      expect may_follow
      may_follow = newest >= first_point + morning.setup.wait
    }
  }
}

test "on any town, joining changes only still stretches, and moves no second" (
  seed: u32,
  is_busy: [Bool; 8],
  lateness: Lateness,
) {
  morning = mornings.draw(seed, lateness * 1s)
  plain = morning.run_by_line(line => is_busy[line / 5 % 8])
  joined = morning.joining().run_by_line(line => is_busy[line / 5 % 8])

  // The other lines keep their order, and come out after the same line of the feed.
  expect joined.map(events => events.filter(event => still_share(event) is none))
    == plain.map(events => events.filter(event => still_share(event) is none))

  for bus in mornings.buses {
    lines = joined.flat_map(events => events.filter(event => is_about(event, bus)))
    plain_lines = plain.flat_map(events => events.filter(event => is_about(event, bus)))
    expect seconds_by_link(lines) == seconds_by_link(plain_lines)
    check_lines(lines, plain_lines)
    check_cuts(morning, joined, bus)
  }
}

test "ten mornings have halts to join, so the test above isn't empty" {
  saved = List.filled_by(10, seed => {
    morning = mornings.draw(seed)
    morning.run(_ => false).size - morning.joining().run(_ => false).size
  })

  expect saved.sum() > 100
}
