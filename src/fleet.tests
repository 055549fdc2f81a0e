import ./towns { grid, outline, point, setup_for }

fn at(vehicle: Str, seconds: Int, east: Int, north: Int = 0) -> Entry {
  :point(vehicle, point(seconds, east, north))
}

fn run(batches: [List<Entry>]) -> List<Text> {
  setup = setup_for(grid([]))
  var fleet = Fleet(setup), events = List<Event>()
  for batch in batches { events.append(fleet.add(setup, batch)) }
  outline(setup.map, events + fleet.finish(setup))
}

const along_e10: List<Entry> = [at("7", 0, 100), at("7", 30, 300), at("7", 60, 500)]

test "when the feed falls silent, real time commits, closes and then publishes" {
  setup = setup_for(grid([]))
  var fleet = Fleet(setup), seen = List<Text>()
  _ = fleet.add(setup, along_e10)
  for second in 60..2000 {
    for line in outline(setup.map, fleet.tick(setup)) { seen.push("at {second}: {line}") }
  }

  expect seen.last_items(2) == ["at 365: 7 0-60 closed by silence", "at 1320: e10 0-900 1 in 30s"]
  expect fleet.finish(setup) == []
}

test "in a recording, the other buses' points close a silent trip and publish its period" {
  setup = setup_for(grid([]))
  var fleet = Fleet(setup)
  later = ["a", "b", "c"].map(vehicle => at(vehicle, 1400, 100))
  expect outline(setup.map, fleet.add(setup, along_e10 + later)).last_items(2)
    == ["7 0-60 closed by silence", "e10 0-900 1 in 30s"]
}

test "one bus's wrong date doesn't close another's trip" {
  events = run([[at("7", 0, 100), at("8", 86_400, 100), at("7", 30, 300), at("7", 60, 500)]])
  expect events.has("7 0-60 closed by shutdown") and events.last() == "e10 0-900 1 in 30s"
}

type Bus = red | green | blue
type Seconds = Int where 0 <= it <= 200
type Meters = Int where 0 <= it <= 600
type Move = (Bus, Seconds, Meters, Meters)

fn entries_for(moves: [Move]) -> List<Entry> {
  var entries = List<Entry>(), now = 0
  for (bus, seconds, east, north) in moves {
    now += seconds
    entries.push(if north == 600 { :rejected(:bad_line) } else { at(bus.name, now, east, north) })
  }

  entries
}

test "the events don't depend on how the feed is cut into batches" (moves: [Move]) {
  entries = entries_for(moves)
  expect run([entries]) == run(entries.map(entry => [entry]))
}

test "buses that drive at the same time get the paths that each would get alone" {
  routes = List.filled_by(100, bus => List.filled_by(6, step => {
    at("bus{bus}", step * 20, 50 + step * 100, bus % 4 * 200 + (bus * step) % 21 - 10)
  }))

  together = run([List.filled_by(600, i => routes[i % 100][i / 100])])
  for bus, route in routes {
    is_own = "bus{bus} "
    expect together.filter(line => line.starts_with(is_own))
      == run([route]).filter(line => line.starts_with(is_own))
  }

  expect together.count(line => line.contains(" 25 in ")) == 4
}
