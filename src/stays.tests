import ./towns { at, moment, point }

type Meters = Int where -70 <= it <= 70

// With this noise, no spot is just on a limit.
const noise = 20.3

test "a stay ends with a point that's too far from its center, or would spread it too widely" (
  spots: [(Meters, Meters); 20],
) {
  var stays = Stays(point(0, 0, 0)), members: List<Position> = [at(0, 0)]
  for number, (east, north) in spots {
    stays.add(noise, point(number + 1, east, north))

    is_far = geo.meters_between(center_of(members), at(east, north)) > 4.5 * noise
    members.push(at(east, north))
    squares = members.map(member => geo.meters_between(center_of(members), member).powi(2))
    spread = (squares.sum() / F64(members.size)).sqrt()
    if is_far or spread > 2.0 * noise { members = [at(east, north)] }

    expect stays.start_at(moment(number + 1)) == moment(number + 1) - (members.size - 1) * 1s
  }
}

fn center_of(positions: [Position]) -> Position {
  var offset = Position { x: 0.0, y: 0.0, z: 0.0 }
  for position in positions { offset += position - positions[0] }
  positions[0] + offset.scale(1.0 / F64(positions.size))
}

test "an earlier point's stay is still known after the bus has moved on" {
  var stays = Stays(point(0, 0, 0))
  for seconds, east in [10, 0, 200, 210, 400] { stays.add(noise, point(seconds + 1, east, 0)) }
  var starts = List<Moment>()
  for seconds in 0..=5 { starts.push(stays.start_at(moment(seconds))) }
  expect starts == [0, 0, 0, 3, 3, 5].map(seconds => moment(seconds))
}
