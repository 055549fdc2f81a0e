// These tests follow one bus along a street that passes close to itself.
import ./detour_model
import ./links { Place }
import ./mornings
import ./points { Point }
import ./recordings { play_bus }
import ./towns { Line, link_name, outline, point, setup_for, town }

// A one-way street goes east for `length` meters, north for `width`, and back. If it's a loop, it
// then ends where it began.
fn bent_street(length: Int, width: Int, is_loop: Bool) -> List<Line> {
  bends = [(length, 0), (length, width), (0, width)]
  end = if is_loop { (0, 0) } else { (-1, width) }
  [
    Line { id: "in", from: (-900, 0), to: (0, 0), is_one_way: true },
    Line { id: "bent", from: (0, 0), bends, to: end, is_one_way: true },
    Line { id: "out", from: end, bends: [(-1, 900)], to: (-1, 2000), is_one_way: true },
  ]
}

// Returns the breaks and the travel times.
fn findings(lines: [Line], points: [Point], may_thin: Bool = false) -> List<Text> {
  events = play_bus(setup_for(town(lines)), points, may_thin)
  outline(town(lines), events.filter(event => event is :gap(_) | :travel_time(_)))
}

test "a point that's nearer to the far side of a hairpin isn't a break" {
  way_out: List<Point> = [point(0, -100, 0), point(20, 100, 0), point(25, 150, 20)]
  points = way_out + [point(30, 200, 0), point(63, 300, 30), point(113, -1, 230)]
  expect findings(bent_street(400, 30, is_loop: false), points) == ["bent 0-900 1 in 83s"]
}

test "a bus that stands on a narrow loop doesn't seem to drive round it" {
  standing = List.filled_by(6, i => point(30 + i * 30, 200, i % 2 * 20))
  points = [point(0, -100, 0)] + standing + [point(213, 300, 30), point(266, -1, 200)]
  expect findings(bent_street(400, 30, is_loop: true), points) == ["bent 0-900 1 in 236s"]
}

type Length = Int where 300 <= it <= 600
type Width = Int where 10 <= it <= 100
type Gap = Int where 5 <= it <= 20
type Error = Int where -25 <= it <= 25
type Halt = Int where 0 <= it <= 200

// Where a bus is when it has driven this far from the start of the bent street.
fn spot(length: Int, width: Int, is_loop: Bool, meters: Int) -> (Int, Int) {
  beyond = meters - length * 2 - width
  if meters < length { return (meters, 0) }
  if meters < length + width { return (length, meters - length) }
  if beyond < 0 { return (-beyond, width) }
  (0, if is_loop { (beyond - width).abs() } else { width + beyond })
}

test "a bus that drives a bent street once is counted once, with no break" (
  length: Length,
  width: Width,
  is_loop: Bool,
  gap: Gap,
  halt: Halt,
  errors: [(Error, Error); 88],
) {
  // The bus goes at 10 m/s, and halts 150 m into the street.
  points = List.filled_by((halt + 240) / gap, i => {
    meters = (min(i * gap, 35) + max(i * gap - 35 - halt, 0)) * 10 - 200
    (east, north) = spot(length, width, is_loop, meters)
    point(i * gap, east + errors[i].0, north + errors[i].1)
  })

  lines = bent_street(length, width, is_loop)
  map = town(lines)
  events = play_bus(setup_for(map), points)
  [stretches] = mornings.unbroken_paths(events, "7") else panic("there's a break")
  entered = stretches.flat_map(stretch => stretch.shares[1..].map(share => share.piece.link))
  expect entered.map(link => link_name(map, link)) == ["bent", "out"]

  // Where the bus doubles back at a junction, noise can make that an unlikely detour.
  has_detour = List.filled_by(stretches.size, at => at).any(at => {
    detour_model.is_in_detour(stretches, at, (link, offset) => map.position_of(Place {
      link,
      offset,
    }))
  })

  found = findings(lines, points)
  expect found.map(line => line.cut_text(" in ").0)
    == if has_detour { [] } else { ["bent 0-900 1"] }
  expect findings(lines, points, may_thin: true) == found
}
