import ./towns { Traffic, at, grid, link_name, place, route_name }

fn query_for(map: StreetMap, origins: List<Origin>, center: Position, meters: Int) -> Query {
  targets = map.places_near(center, 60.0).map(near => {
    Target { place: near.place, cost: geo.centimeters(near.meters * 3.0) }
  })

  Query {
    origins,
    targets,
    center,
    radius: 60.0,
    max_length: meters * 100,
    max_slip: 50_00,
    margin: 400_00,
  }
}

fn best_route(map: StreetMap, from: Place, to: Position, meters: Int) -> Text? {
  query = query_for(map, [Origin { place: from, cost: 0 }], to, meters)
  route_name(map, (try best_arrivals(map, query).first()).route)
}

test "a route goes around a one-way street, if it may be that long" {
  open = grid([])
  expect best_route(open, place(open, "-e10", 100), at(100, 0), 900) == "-e10 -e00"

  map = grid([:one_way])
  expect best_route(map, place(map, "-e10", 100), at(100, 0), 900) == "-e10 n10 -e01 -n00 e00"
  expect best_route(map, place(map, "-e10", 100), at(100, 0), 790) is none
}

test "a bus that seems to slip back a little stays where it is" {
  map = grid([:one_way])
  from = place(map, "e00", 130)
  [arrival, ..] = best_arrivals(
    map,
    query_for(map, [Origin { place: from, cost: 0 }], at(90, 0), 100),
  ) else panic("it arrives")
  expect arrival.route.links.size == 1 and arrival.route.end() == from
  expect best_route(map, from, at(70, 0), 100) is none
}

// Tries every route that's short enough, and notes the least cost for each target, and the most
// that an arrival may cost.
fn try_every_route(
  edit costs: Map<(Int, Int), Int>,
  edit max_cost: Int,
  query: Query,
  all_links: [Link],
  from: Place,
  length: Int,
  cost: Int,
  debt: Int,
) {
  if length > query.max_length { return }
  for target in query.targets {
    ahead = target.place.offset - from.offset
    if target.place.link != from.link or ahead < -query.max_slip { continue }
    if length + max(ahead, 0) > query.max_length { continue }
    total = cost + max(ahead, 0) + target.cost
    max_cost = min(max_cost, total + query.margin + max(-ahead, 0) * 4)
    key = (from.link.id(), target.place.offset)
    costs[key] = min(costs.get(key) else total, total)
  }

  rest = from.link.length() - from.offset
  for link in all_links.filter(link => link.start() == from.link.end()) {
    turn = if link.end() == from.link.start() { 150_00 + debt } else { 0 }
    next = Place { link, offset: 0 }
    (driven, paid) = (length + rest, cost + rest + turn)
    try_every_route(edit costs, edit max_cost, query, all_links, next, driven, paid, 0)
  }
}

type Meters = Int where 0 <= it <= 600

test "it finds what trying every route finds" (
  traffic: [Traffic; 24],
  starts: [(u8, Meters, Meters, Meters); 3],
  goal: (Meters, Meters),
  reach: Meters,
  passes_twice: Bool,
) {
  map = grid(traffic)
  all_links = map.streets.flat_map(street => street.links())
  if all_links.is_empty() { return }
  origins = starts.map(((which, along, cost, debt)) => {
    link = all_links[Int(which) % all_links.size]
    place = Place { link, offset: link.length() * along / 600 }
    Origin { place, cost: cost * 100, debt: debt * 20 }
  })

  var query = query_for(map, origins, at(goal.0, goal.1), 300 + reach)
  if passes_twice {
    query.radius += 71.0
    query.targets += query.targets.map(target => {
      offset = max(target.place.offset - 70_00, 0)
      Target { place: Place { ..target.place, offset }, cost: target.cost + 90_00 }
    })
  }

  var expected = Map<(Int, Int), Int>(), max_cost = Int.max_value()
  for origin in origins {
    Origin { place, cost, debt } = origin
    try_every_route(edit expected, edit max_cost, query, all_links, place, 0, cost, debt)
  }

  expected.retain((_, cost) => cost <= max_cost)

  arrivals = best_arrivals(map, query)
  expect Map.of(arrivals, arrival => (arrival.target(), arrival.cost)) == expected
  expect arrivals.map(arrival => arrival.cost).is_sorted()
  for arrival in arrivals {
    expect arrival.route.pieces().sum(piece => piece.length()) <= query.max_length
  }
}
