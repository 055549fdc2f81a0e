import ./links { Place }
import ./mornings { Morning }
import ./recordings { play, play_batches }
import ./towns { grid, outline, point, setup_for }

fn at(vehicle: Str, seconds: Int, east: Int, north: Int = 0) -> Entry {
  :point(vehicle, point(seconds, east, north))
}

fn run(batches: [List<Entry>]) -> List<Text> {
  setup = setup_for(grid([]))
  outline(setup.map, play_batches(setup, batches, _ => false).flat_map(events => events))
}

const along_e10: List<Entry> = [at("7", 0, 100), at("7", 30, 300), at("7", 60, 500)]

test "when the feed falls silent, real time commits, closes and then publishes" {
  setup = setup_for(grid([]))
  var fleet = Fleet(setup), seen = List<Text>()
  _ = fleet.add(setup, along_e10)
  for second in 60..2000 {
    for line in outline(setup.map, fleet.tick(setup)) { seen.push("at {second}: {line}") }
  }

  expect seen.last_items(2) == ["at 365: 7 0-60 closed by silence", "at 1320: e10 0-900 1 in 30s"]
  expect fleet.finish(setup) == []
}

test "in a recording, the other buses' points close a silent trip and publish its period" {
  setup = setup_for(grid([]))
  var fleet = Fleet(setup)
  later = ["a", "b", "c"].map(vehicle => at(vehicle, 1400, 100))
  expect outline(setup.map, fleet.add(setup, along_e10 + later)).last_items(2)
    == ["7 0-60 closed by silence", "e10 0-900 1 in 30s"]
}

test "one bus's wrong date doesn't close another's trip" {
  events = run([[at("7", 0, 100), at("8", 86_400, 100), at("7", 30, 300), at("7", 60, 500)]])
  expect events.has("7 0-60 closed by shutdown") and events.last() == "e10 0-900 1 in 30s"
}

type Bus = red | green | blue
type Seconds = Int where 0 <= it <= 200
type Meters = Int where 0 <= it <= 600
type Move = (Bus, Seconds, Meters, Meters)

fn entries_for(moves: [Move]) -> List<Entry> {
  var entries = List<Entry>(), now = 0
  for (bus, seconds, east, north) in moves {
    now += seconds
    entries.push(if north == 600 { :rejected(:bad_line) } else { at(bus.name, now, east, north) })
  }

  entries
}

test "the events don't depend on how the feed is cut into batches" (moves: [Move]) {
  entries = entries_for(moves)
  expect run([entries]) == run(entries.map(entry => [entry]))
}

test "buses that drive at the same time get the paths that each would get alone" {
  routes = List.filled_by(100, bus => List.filled_by(6, step => {
    at("bus{bus}", step * 20, 50 + step * 100, bus % 4 * 200 + (bus * step) % 21 - 10)
  }))

  together = run([List.filled_by(600, i => routes[i % 100][i / 100])])
  for bus, route in routes {
    is_own = "bus{bus} "
    expect together.filter(line => line.starts_with(is_own))
      == run([route]).filter(line => line.starts_with(is_own))
  }

  expect together.count(line => line.contains(" 25 in ")) == 4
}

// Returns the bus that an event is about, and the time that it covers.
fn span_of(event: Event) -> (Text, Moment, Moment)? {
  match event {
    :stretch(vehicle, stretch) => (vehicle, stretch.start, stretch.end)
    :gap(gap) => (gap.vehicle, gap.start, gap.end)
    :trip_closed(_) | :travel_time(_) | :corridor_time(_) | :rejected(_, _) => none
  }
}

// Returns the times of the points that a bus's trips have to be made of.
fn accepted_times(morning: Morning, events: [Event], bus: Str) -> List<Moment> {
  var times = List<Moment>()
  for index, (vehicle, point) in morning.feed {
    if vehicle != bus { continue }

    is_rejected = events.has(:rejected(index + 1, :out_of_order))
    if times.last() is some(last) and point.time <= last {
      // Only a trip's only point lets in an earlier one, and that has to be much earlier.
      was_alone = events.any(event => {
        event is :trip_closed(trip) and trip.vehicle == bus and trip.start == trip.end == last
      })

      expect is_rejected or (was_alone and point.time < last - morning.setup.silence)
    } else {
      expect not is_rejected
    }

    if not is_rejected { times.push(point.time) }
  }

  times
}

fn check_trips(morning: Morning, may_thin: Bool) {
  events = play(morning.setup, morning.entries(), may_thin)
  for bus in mornings.buses {
    times = accepted_times(morning, events, bus)
    var next = 0, ends = List<Moment>(), reported_until = Moment.epoch(), place: Place? = none
    for event in events {
      if span_of(event) is some((vehicle, start, end)) and vehicle == bus {
        expect start == (ends.last() else times[next]) and times.has(end)
        expect reported_until <= start < end
        ends.push(end)
        reported_until = end
      }

      match event {
        :stretch(vehicle, stretch) if vehicle == bus => {
          (first, last) = (stretch.shares[0].piece, stretch.shares[stretch.shares.size - 1].piece)
          expect place is none or place == Place { link: first.link, offset: first.from }
          place = Place { link: last.link, offset: last.to }
        }
        :gap(gap) if gap.vehicle == bus => place = none
        :trip_closed(trip) if trip.vehicle == bus => {
          expect trip.start == times[next] and trip.end == times[next + trip.points - 1]
          expect trip.end == (ends.last() else trip.start)
          expect ends.size + trip.thinned == trip.points - 1
          next += trip.points
          ends = []
          place = none
        }
        else => {}
      }
    }

    expect next == times.size
  }
}

test "each bus's trips are printed whole, once and in order, and it never jumps" (
  seed: u32,
  may_thin: Bool,
) {
  check_trips(mornings.draw(seed), may_thin)
}

test "a repeat that comes between two lone points leaves the trips in order" {
  check_trips(mornings.draw(2_734_686_211), false)
}

test "by the feed's clock, no point waits past the limit and no trip outlasts silence" (
  seed: u32,
  may_thin: Bool,
) {
  check_limits(mornings.draw(seed), may_thin)
}

test "the limits hold for the points of a halt that's being joined too" (
  seed: u32,
  may_thin: Bool,
) {
  check_limits(mornings.draw(seed).joining(), may_thin)
}

fn check_limits(morning: Morning, may_thin: Bool) {
  Setup { wait, silence, .. } = morning.setup
  printed = morning.run_by_line(_ => may_thin)

  // For each punctual bus, its last point and the points that nothing printed has reached yet.
  var heard = Map<Text, Moment>(), waiting = Map<Text, List<Moment>>(), open = Set<Text>()
  for line, now in morning.feed_times() {
    (bus, point) = morning.feed[line]
    is_new = heard.get(bus).map(last => point.time > last) else true
    for event in printed[line] {
      if event is :trip_closed(trip) { _ = open.swap_remove(trip.vehicle) }
    }

    if is_new and bus != mornings.late_bus {
      heard[bus] = point.time
      if not open.add(bus) { waiting.get_or_insert(bus, []).push(point.time) }
    }

    for event in printed[line] {
      (vehicle, _, end) = span_of(event) else continue
      waiting.get_or_insert(vehicle, []).retain(time => time > end)
    }

    // The limits are looked at every 5 s.
    expect waiting.all((_, times) => times.all(time => now < time + wait + 5s))
    expect open.all(vehicle => now < heard[vehicle] + silence + 5s)
  }
}

test "buses whose points come late keep their trips, though three of them report in a row" {
  rounds = List.filled_by(3, step => {
    ["a", "b", "c"].map(bus => at(bus, 600 + step * 30, 100 + step * 200))
      + ["x", "y", "z"].map(bus => at(bus, step * 30, 100 + step * 200))
  })

  expect run(rounds).filter(line => line.starts_with("z ") or line.starts_with("e10 "))
    == ["z 0-30 e00 e10", "z 30-60 e10 e20", "z 0-60 closed by shutdown", "e10 0-900 6 in 180s"]
}

test "a wrong date on the feed's first line doesn't make the travel times late" {
  expect run([[at("8", 86_400, 100)] + along_e10]).last() == "e10 0-900 1 in 30s"
}

type Gap = Int where 20 <= it <= 200
type Days = Int where -400 <= it <= 400

test "a stray point with a wrong date changes no travel time, wherever it comes" (
  gaps: [Gap; 12],
  line: u8,
  days: Days,
) {
  // Two buses drive to and fro along the southern edge of the town. They end slowly, since fast
  // turns aren't timed.
  var entries = List<Entry>(), now = 0
  for step, gap in gaps[..] + [60, 60, 60] {
    now += gap
    for bus in ["7", "8"] {
      entries.push(at(bus, now, 600 - (step % 4 * 300 - 600).abs()))
    }
  }

  rows = run([entries]).filter(text => text.contains(" in "))
  entries.insert(Int(line) % entries.size, at("9", days * 86_400, 100))
  expect not rows.is_empty() and run([entries]).filter(text => text.contains(" in ")) == rows
}

// Sixty buses drive along the town's southern edge, one a minute, and every other one is heard
// late. Each is heard for ten minutes, and three more that are off the map keep the feed's time to
// the end.
fn two_operators(lateness: Int) -> List<Entry> {
  var entries = List<Entry>()
  for now in 0..5400 by 10 {
    for bus in ["x", "y", "z"] { entries.push(at(bus, now, 0, 9000)) }
    for bus in 0..60 {
      age = now - bus * 60
      if 0 <= age < 600 { entries.push(at("{bus}", now - bus % 2 * lateness, age)) }
    }
  }

  entries
}

test "a late fleet gets the same lines once the sweeps that follow its time back are rationed" {
  setup = setup_for(grid([]))
  entries = two_operators(each(301, 360, 3600))
  var free = Fleet(setup), rationed = Fleet(setup)
  rationed.sweeps = Sweeps(spare_visits: 0)
  expected = free.add(setup, entries)
  events = rationed.add(setup, entries)
  expect free.sweeps.spare_visits < sweeps.max_spare_visits - 1000  // So the other did run short.
  expect events.count(event => event is :trip_closed(_)) >= 60
  expect outline(setup.map, events).sorted() == outline(setup.map, expected).sorted()
}

test "when sweeps are rationed, they still follow the time back after three wrong dates" {
  setup = setup_for(grid([]))
  var fleet = Fleet(setup)
  fleet.sweeps = Sweeps(spare_visits: -5)
  wrong = ["x", "y", "z"].map(bus => at(bus, 86_400, 100))
  others = List.filled_by(120, i => at(["a", "b", "c"][i % 3], 60 + i / 3 * 10, 100))
  events = outline(setup.map, fleet.add(setup, wrong[..] + others[..3] + along_e10 + others[3..]))
  expect events.has("7 0-60 closed by silence")
}
