// These tests follow buses whose points make them seem to go a long way round.
import ./feed { Entry }
import ./fleet { Fleet }
import ./street_map { StreetMap }
import ./towns { Line, outline, point, setup_for, town }

fn road(meters: Int, is_one_way: Bool) -> List<Line> {
  List.filled_by(6, i => Line {
    id: ["a", "b", "c", "d", "e", "f"][i],
    from: (i * meters, 0),
    to: (i * meters + meters, 0),
    is_one_way,
  })
}

// A one-way road of 150 m streets, with a way round the block to the north of c.
fn block() -> StreetMap {
  town(
    road(150, is_one_way: true) + [
      Line { id: "up", from: (300, 0), to: (300, 150), is_one_way: true },
      Line { id: "over", from: (300, 150), to: (450, 150), is_one_way: true },
      Line { id: "down", from: (450, 150), to: (450, 0), is_one_way: true },
    ]
  )
}

// Each point has its seconds, and its meters east and north.
fn entries(bus: Str, points: [(Int, Int, Int)]) -> List<Entry> {
  points.map(((seconds, east, north)) => :point(bus, point(seconds, east, north)))
}

fn timed(map: StreetMap, points: [(Int, Int, Int)]) -> List<Text> {
  setup = setup_for(map)
  var fleet = Fleet(setup)
  events = fleet.add(setup, entries("7", points), each(false, true)) + fleet.finish(setup)
  outline(map, events.filter(event => event is :travel_time(_) | :gap(_)))
    .map(row => row.replace(" 0-900 1 in", ""))
}

// The bus's fourth point is on the far side of the block, `gap` seconds from those around it.
fn round_the_block(gap: Int) -> List<(Int, Int, Int)> {
  back = 30 + gap * 2
  [(0, 75, 0), (15, 175, 0), (30, 275, 0), (30 + gap, 375, 150)]
    + [(back, 475, 0), (back + 15, 575, 0), (back + 30, 675, 0), (back + 50, 825, 0)]
}

test "one wild point isn't published as a fast drive round the block" {
  expect timed(block(), round_the_block(15)) == ["e 21s"]
}

test "a drive round the block at an ordinary speed is timed" {
  expect timed(block(), round_the_block(30))
    == ["b 22s", "d 22s", "e 21s", "up 18s", "over 18s", "down 18s"]
}

test "a turn in mid-street isn't published as a drive to the junction and back" {
  way_out = [(0, 200, 0), (40, 500, 0), (80, 720, 0), (120, 1000, 0), (160, 1350, 0)]
  way_back = [(190, 1100, 0), (230, 900, 0), (260, 700, 0), (300, 500, 0), (340, 300, 0)]
  expect timed(town(road(400, is_one_way: false)), way_out[..] + way_back) == ["b 65s", "-b 75s"]
}
