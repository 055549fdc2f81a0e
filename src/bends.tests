// These tests follow one bus along a street that passes close to itself.
import ./fleet { Fleet }
import ./points { Point }
import ./towns { Line, outline, point, setup_for, town }

// A one-way street goes east for `length` meters, north for `width`, and back. If it's a loop, it
// then ends where it began.
fn bent_street(length: Int, width: Int, is_loop: Bool) -> List<Line> {
  bends = [(length, 0), (length, width), (0, width)]
  end = if is_loop { (0, 0) } else { (-1, width) }
  [
    Line { id: "in", from: (-900, 0), to: (0, 0), is_one_way: true },
    Line { id: "bent", from: (0, 0), bends, to: end, is_one_way: true },
    Line { id: "out", from: end, bends: [(-1, 900)], to: (-1, 2000), is_one_way: true },
  ]
}

// Returns the breaks and the travel times.
fn findings(lines: [Line], points: [Point]) -> List<Text> {
  setup = setup_for(town(lines))
  var fleet = Fleet(setup)
  events = fleet.add(setup, points.map(point => :point("7", point))) + fleet.finish(setup)
  outline(setup.map, events.filter(event => event is :gap(_) | :travel_time(_)))
}

test "a point that's nearer to the far side of a hairpin isn't a break" {
  way_out: List<Point> = [point(0, -100, 0), point(20, 100, 0), point(25, 150, 20)]
  points = way_out + [point(30, 200, 0), point(63, 300, 30), point(113, -1, 230)]
  expect findings(bent_street(400, 30, is_loop: false), points) == ["bent 0-900 1 in 83s"]
}

test "a bus that stands on a narrow loop doesn't seem to drive round it" {
  standing = List.filled_by(6, i => point(30 + i * 30, 200, i % 2 * 20))
  points = [point(0, -100, 0)] + standing + [point(213, 300, 30), point(266, -1, 200)]
  expect findings(bent_street(400, 30, is_loop: true), points) == ["bent 0-900 1 in 236s"]
}
