import ./towns { Line, at, link_name, place, town }

fn corner() -> StreetMap {
  town([
    Line { id: "a", from: (0, 0), to: (1000, 0) },
    Line { id: "b", from: (1000, 0), to: (1000, 500), is_one_way: true },
  ])
}

fn found_near(east: Int, north: Int) -> List<Text> {
  map = corner()
  map.places_near(at(east, north), 50.0)
    .map(near => {
      "{link_name(map, near.place.link)} {(near.place.offset + 50) / 100} {near.meters.round()}"
    })
    .sorted()
}

test "a position is placed on each way that a nearby street can be driven" {
  expect found_near(300, 30) == ["-a 700 30", "a 300 30"]
  expect found_near(990, 40) == ["-a 10 40", "a 990 40", "b 40 10"]
  expect found_near(1000, 530) == ["b 500 30"]
  expect found_near(300, 51) == []
}

test "a one-way street can't be entered from its far end" {
  map = corner()
  expect map.links_after(place(map, "a", 0).link).map(link => link_name(map, link)) == ["-a", "b"]
  expect map.links_after(place(map, "b", 0).link).is_empty()
}

type Coordinate = Int where -900 <= it <= 900
type Spot = (Coordinate, Coordinate)

// The distance from a spot to a line, worked out on flat paper.
fn flat_distance(spot: Spot, from: Spot, to: Spot) -> F64 {
  var least = F64.infinity()
  for step in 0..=2000 {
    east = F64(from.0) + F64((to.0 - from.0) * step) / 2000.0
    north = F64(from.1) + F64((to.1 - from.1) * step) / 2000.0
    least = min(least, (east - F64(spot.0)).hypot(north - F64(spot.1)))
  }

  least
}

test "the index finds a street just when it's in range" (spot: Spot, from: Spot, to: Spot) {
  map = town([Line { id: "a", from, to, is_one_way: true }])
  expected = flat_distance(spot, from, to)
  match map.places_near(at(spot.0, spot.1), 300.0) {
    [near] => expect (near.meters - expected).abs() < 1.0 and near.meters <= 300.0
    [] => expect expected > 299.0
    else => panic("a one-way street has one link")
  }
}

test "a place's position follows the bends of its street, in both directions" {
  // The repeated points make parts of no length.
  bends = [(0, 0), (500, 0), (500, 0), (500, 100)]
  map = town([Line { id: "hook", from: (0, 0), bends, to: (300, 100) }])
  (meters, east, north) =
    each((0, 0, 0), (420, 420, 0), (500, 500, 0), (530, 500, 30), (800, 300, 100))
  forward = place(map, "hook", 0).link
  (link, offset) = (forward, min(meters * 100, forward.length()))
  found = map.position_of(
    each(
      Place { link, offset },
      Place { link: place(map, "-hook", 0).link, offset: link.length() - offset },
    )
  )
  expect geo.meters_between(found, at(east, north)) < 0.05
}
