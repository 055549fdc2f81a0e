// These tests follow a bus that's first heard in the middle of a road that runs both ways.
import ./journeys { Journey, count_breaks, timings }
import ./points { Point }
import ./recordings { play_bus }
import ./setup { Setup }
import ./towns { evenly, link_name, point, road_through, setup_for, town }

// The streets a to g are 400 m each. The bus is heard every `gap` seconds, at first `start` meters
// along d. It stands there for a while, and then covers `step` meters east between points.
fn streets_timed(
  start: Int,
  stands: Int,
  gap: Int,
  step: Int,
  is_divided: Bool = false,
  is_after_break: Bool = false,
) -> List<Text> {
  setup = setup_for(town(road_through(evenly(7, 400), is_divided)))
  var points = List<Point>(), now = 0, east = 1200 + start
  if is_after_break { points.push(point(-gap, east, 500)) }
  while 0 <= east <= 2800 {
    points.push(point(now, east, 0))
    now += gap
    if now > stands { east += step }
  }

  play_bus(setup, points).filter_map(event => {
    if event is :travel_time(row) { link_name(setup.map, row.link) } else { none }
  })
}

test "a bus that waits before it sets out isn't timed on the street where it waited" {
  expect streets_timed(start: 200, stands: 300, gap: 30, step: 240) == ["e", "f"]

  // The guess at its direction is wrong here, and the turn is an unlikely detour that ends on c.
  expect streets_timed(start: 200, stands: 300, gap: 30, step: -240) == ["-b"]
}

test "a bus that's first heard in a jam isn't timed on that street" {
  expect streets_timed(start: 200, stands: 0, gap: 30, step: 36) == ["e", "f"]
}

test "on a road that's mapped as two one-way streets, a bus isn't timed where it starts" {
  setup = setup_for(town(road_through([0, 158, 631], is_divided: true)))
  points = List.filled_by(27, i => point(i * 10, 16 + max(i - 18, 0) * 63, 0))
  expect not play_bus(setup, points).any(event => event is :travel_time(_))
}

type Start = Int where 100 <= it <= 300
type Stand = Int where 0 <= it <= 400
type Gap = Int where 10 <= it <= 30
type Speed = Int where 1 <= it <= 10

test "only the streets that a bus drove from end to end are timed, however it set out" (
  start: Start,
  stands: Stand,
  gap: Gap,
  speed: Speed,
  goes_east: Bool,
  is_divided: Bool,
  is_after_break: Bool,
) {
  step = if goes_east { speed * gap } else { -speed * gap }
  driven = if goes_east { ["e", "f"] } else { ["-c", "-b"] }
  expect streets_timed(start, stands, gap, step, is_divided, is_after_break)
    .all(street => driven.has(street))
}

test "a wrong guess at which way a standing bus faces doesn't spoil the next street" {
  length = each(150, 400)
  setup = setup_for(town(road_through([-400, 0, length, length + 150, length + 600])))
  steps: List<journeys.Step> = [:stand(300), :to(length + 500, 0)]
  journey = Journey { from: (length / 2, 0), steps, noise: 20.0 }
  next = timings(setup, journey.run(setup, buses: 400))["c"]
  expect next.is_near(25.0, 0.1) and next.buses >= 360
}

type Step = Int where 1 <= it <= 150
type Wait = Int where 0 <= it <= 120
type Noise = Int where 5 <= it <= 50

test "a bus that sets out at any speed is shown going where its points go, with no break" (
  step: Step,
  goes_east: Bool,
  is_divided: Bool,
  wait: Wait,
  noise: Noise,
) {
  map = town(road_through([-5000, 5000], is_divided))
  setup = Setup { ..setup_for(map), wait: wait * 1s, noise: F64(noise) }
  end = if goes_east { step * 31 } else { -step * 31 }
  events = Journey { from: (0, 0), steps: [:to(end, 0)], speed: F64(step) / 10.0 }.run(setup)
  for at in 0..30 {
    expect events[at] is :stretch(_, stretch)
      and stretch.shares is [only]
      and link_name(map, only.piece.link) == (if goes_east { "a" } else { "-a" })
      and (only.piece.length() - step * 100).abs() <= 5
  }
}

test "wherever a bus stands at first, that costs one break at most and spoils no time" {
  (length, start) = each((150, 30), (150, 75), (250, 125), (400, 200), (400, 320), (2000, 1000))
  setup = setup_for(town(road_through([0, length, length + 150, length + 600], each(false, true))))
  journey = Journey {
    from: (start, 0),
    steps: [:stand(300), :to(length + 500, 0)],
    speed: each(3.0, 6.0, 10.0),
    noise: 20.0,
  }

  runs = List.filled_by(60, seed => journey.run(setup, seed: seed))
  expect runs.all(events => count_breaks(events) <= 1)

  found = timings(setup, runs.flat_map(events => events))
  expect found.keys() == ["b"] and found["b"].is_near(150.0 / journey.speed, 0.1)
}
