import ./towns { Traffic, fork, grid, moment, point, route_name }

const noise = 20.0

// Adds a point, and describes each leg that can then be committed.
fn Matcher.step(edit self, map: StreetMap, next: Point, deadline: Int = -1) -> List<Text> {
  @add(map, noise, locate(map, noise, next))
  var legs = List<Text>()
  while @commit(moment(deadline)) is some(leg) {
    legs.push(match leg.course {
      :drive(route) => route_name(map, route)
      :broken(reason) => reason.name
    })
  }

  legs
}

test "a choice between neighboring streets waits until a later point settles it" {
  map = fork()
  var matcher = Matcher(map, noise, point(0, 100, 0))
  expect matcher.step(map, point(30, 350, 10)) == ["stem"]

  // These are nearer to the southern street, which turns out to be the wrong one.
  expect matcher.step(map, point(60, 800, 15)) == []
  expect matcher.step(map, point(90, 1200, 10)) == []
  expect matcher.step(map, point(120, 1500, 300)) == ["stem ramp north", "north", "north away"]
}

test "the deadline commits the likeliest path, which stands even if it proves wrong" {
  map = fork()
  var matcher = Matcher(map, noise, point(0, 350, 0))
  expect matcher.step(map, point(30, 800, 15), deadline: 29) == []
  expect matcher.step(map, point(60, 1200, 10), deadline: 30) == ["stem south", "south"]
  expect matcher.step(map, point(90, 1500, 300)) == ["no_route"]
  expect matcher.step(map, point(120, 1500, 600)) == ["away"]
}

test "driving against a one-way street is a break" {
  map = fork()
  var matcher = Matcher(map, noise, point(0, 400, 0))
  expect matcher.step(map, point(30, 100, 0)) == ["no_route"]
}

test "a jump that no bus could make is a break" {
  map = fork()
  var matcher = Matcher(map, noise, point(0, 100, 0))
  expect matcher.step(map, point(30, 2400, 0)) == ["no_route"]
}

test "a point off the map has a break on each side" {
  map = fork()
  var matcher = Matcher(map, noise, point(0, 0, 0))
  expect matcher.step(map, point(30, 100, 400)) == ["off_map"]
  expect matcher.step(map, point(60, 200, 0)) == ["off_map"]
  expect matcher.step(map, point(90, 300, 0)) == ["stem"]
}

type Meters = Int where -100 <= it <= 700
type Seconds = Int where 1 <= it <= 90

test "whatever the points, the legs cover the trip and obey the map" (
  traffic: [Traffic; 24],
  steps: [(Seconds, Meters, Meters)],
  wait: Seconds,
) {
  map = grid(traffic)
  var matcher = Matcher(map, noise, point(0, 0, 0)), now = 0, legs = List<Leg>()
  for (seconds, east, north) in steps {
    now += seconds
    matcher.add(map, noise, locate(map, noise, point(now, east, north)))
    while matcher.commit(moment(now - wait)) is some(leg) { legs.push(leg) }
  }

  while matcher.commit(moment(now)) is some(leg) { legs.push(leg) }
  expect legs.map(leg => (leg.end - leg.start).seconds()) == steps.map(step => step.0)

  var place: Place? = none
  for leg in legs {
    if leg.course is :drive(route) {
      expect place is none or place == route.start()
      expect route.links.all(link => map.streets[link.street.number].links().has(link))
    }

    place = leg.last().place
  }
}
