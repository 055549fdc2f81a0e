// These tests follow buses whose points make them seem to go a long way round.
import ./feed { Entry }
import ./fleet { Fleet }
import ./recordings { play }
import ./street_map { StreetMap }
import ./towns {
  Line, evenly, one_way_road, outline, point, road_through, road_with_block, setup_for, town,
}

fn block() -> StreetMap { town(road_with_block(6)) }

// Each point has its seconds, and its meters east and north.
fn entries(bus: Str, points: [(Int, Int, Int)]) -> List<Entry> {
  points.map(((seconds, east, north)) => :point(bus, point(seconds, east, north)))
}

fn timed(map: StreetMap, points: [(Int, Int, Int)]) -> List<Text> {
  events = play(setup_for(map), entries("7", points), each(false, true))
  outline(map, events.filter(event => event is :travel_time(_) | :gap(_)))
    .map(row => row.replace(" 0-900 1 in", ""))
}

// The bus's fourth point is on the far side of the block, `gap` seconds from those around it.
fn round_the_block(gap: Int) -> List<(Int, Int, Int)> {
  back = 30 + gap * 2
  [(0, 75, 0), (15, 175, 0), (30, 275, 0), (30 + gap, 375, 150)]
    + [(back, 475, 0), (back + 15, 575, 0), (back + 30, 675, 0), (back + 50, 825, 0)]
}

test "one wild point isn't published as a fast drive round the block" {
  expect timed(block(), round_the_block(15)) == ["e 21s"]
}

test "a drive round the block at an ordinary speed is timed" {
  expect timed(block(), round_the_block(30))
    == ["b 22s", "d 22s", "e 21s", "up 18s", "over 18s", "down 18s"]
}

test "a turn in mid-street isn't published as a drive to the junction and back" {
  way_out = [(0, 200, 0), (40, 500, 0), (80, 720, 0), (120, 1000, 0), (160, 1350, 0)]
  way_back = [(190, 1100, 0), (230, 900, 0), (260, 700, 0), (300, 500, 0), (340, 300, 0)]
  expect timed(town(road_through(evenly(6, 400))), way_out[..] + way_back) == ["b 65s", "-b 75s"]
}

// After a and b, a street runs on to `east`, goes 200 m north, and comes back.
fn hook(east: Int) -> StreetMap {
  bent = Line {
    id: "bent",
    from: (300, 0),
    bends: [(east, 0), (east, 200)],
    to: (300, 200),
    is_one_way: true,
  }

  town(one_way_road(2, 150) + [bent])
}

test "the straight line ends where the bus is on a bent street" {
  // The bus drives 500 m in 25 s, which is only a detour if it has come round the bend.
  expect timed(hook(900), [(0, 75, 0), (40, 250, 0), (65, 750, 0)]) == ["b 25s"]
  expect timed(hook(500), [(0, 75, 0), (40, 250, 0), (65, 450, 200)]) == []
}

// Bus 7 is near the end of b just before 08:15, and then has these points. All of its points are
// heard `lag` seconds late, and three punctual buses that are off the map keep the feed's time.
// Returns each row for b, and when it's printed.
fn rows_for_b(
  points: [(Int, Int, Int)],
  lag: Int,
  map: StreetMap = block(),
  may_thin: Bool = false,
) -> List<Text> {
  setup = setup_for(map)
  trip = [(820, 75, 0), (850, 175, 0), (880, 275, 0)][..] + points
  var fleet = Fleet(setup), rows = List<Text>()
  for now in 800..2400 {
    var heard = entries("7", trip.filter(it => it.0 + lag == now))
    if now % 5 == 0 {
      for bus in ["x", "y", "z"] { heard.append(entries(bus, [(now, 0, 9000)])) }
    }

    for row in outline(setup.map, fleet.add(setup, heard, may_thin)) {
      if row.starts_with("b ") { rows.push("at {now}: {row}") }
    }
  }

  rows
}

test "a punctual bus doesn't hold up a row, whether it falls silent or its next stretch waits" {
  // Only the waiting limit can tell which street the second of these points is on.
  next: List<(Int, Int, Int)> = each([], [(1270, 450, 40)])
  expect rows_for_b([(975, 440, 0)][..] + next, lag: 0) == ["at 1320: b 0-900 1 in 52s"]
}

test "a row waits for a lagging bus's next stretch, and isn't late for that" {
  // The stretch that leaves b is committed just before the row is due, and the next just after.
  expect rows_for_b([(895, 375, 150), (910, 475, 0), (925, 575, 0)], lag: 405) == []
  expect rows_for_b([(895, 375, 150), (940, 475, 0), (955, 575, 0)], lag: 375)
    == ["at 1330: b 0-900 1 in 39s"]
}

test "a row waits just for a next stretch that ends within two minutes of the last one's start" {
  // The last point arrives at 1295 by the feed's clock, and the waiting limit decides its street.
  expect rows_for_b([(895, 375, 150), (1000, 475, 0)], lag: 300) == ["at 1415: b 0-900 1 in 39s"]
  expect rows_for_b([(895, 375, 150), (1001, 475, 0)], lag: 300) == ["at 1320: b 0-900 1 in 39s"]
}

test "a row doesn't wait for points that are held for thinning" {
  points = [(895, 500, 0), (910, 600, 0), (925, 700, 0)]
  expect rows_for_b(points, lag: 405, map: hook(900), may_thin: each(false, true))
    == ["at 1320: b 0-900 1 in 39s"]
}
