// These tests follow buses that turn around at a junction.
import zone { Zone }
import ./journeys { Journey, count_breaks, timings }
import ./layovers
import ./setup { Setup }
import ./towns { corridors_along, longitude, road_through, setup_for, town }

test "buses that drive a 150 m dead end in 25 s each way get about that each way" {
  setup = setup_for(town(road_through([0, 400, 550])))
  journey = Journey { from: (100, 0), steps: [:to(550, 0), :to(100, 0)], noise: 20.0 }
  found = timings(setup, journey.run(setup, buses: 30))
  expect found["b"].is_near(25.0, 0.2) and found["-b"].is_near(25.0, 0.2)
}

// The buses turn where b ends, `length` meters east of where it begins.
fn terminal(length: Int, is_through: Bool, is_divided: Bool) -> Setup {
  beyond: List<Int> = if is_through { [length + 400] } else { [] }
  setup_for(town(road_through([-1000, 0, length][..] + beyond, is_divided)))
}

type Length = Int where 100 <= it <= 400
type Speed = Int where 1 <= it <= 13
type Points = Int where 0 <= it <= 30

test "with no noise and a point at the turn, each way gets its true time" (
  length: Length,
  speed: Speed,
  halted_for: Points?,
  is_through: Bool,
  is_divided: Bool,
) {
  setup = terminal(length, is_through, is_divided)
  (start, halt) = (length - (length + 300).round_up(speed * 10), (halted_for else 0) * 10)
  journey = Journey {
    from: (start, 0),
    steps: [:to(length, 0), :stand(halt), :to(start, 0)],
    speed: F64(speed),
  }

  (events, truth) = (journey.run(setup), F64(length) / F64(speed))
  found = timings(setup, events)
  expect count_breaks(events) == 0 and found.keys().sorted() == ["-b", "b"]
  expect (found["b"].seconds - truth - F64(halt)).abs() < 0.05
  expect (found["-b"].seconds - truth).abs() < 0.05
}

test "with noise, each way is within a fifth of the truth, or a quarter with a layover" {
  (length, gap) = each((150, 10), (400, 10), (400, 30))
  (has_layover, is_divided) = (each(false, true), each(false, true))
  var setup = terminal(length, is_through: each(false, true), is_divided)
  if has_layover {
    rows = "latitude,longitude,radius,from,to\n0,{longitude(length)},30,08:00,09:00"
    setup.schedule = layovers.parse(rows, Zone.new_utc(), setup.map, 90.0)
  }

  if not is_divided { setup.corridors = corridors_along(setup.map, ["b", "-b"]) }

  halt = if has_layover { 300 } else { 0 }
  journey = Journey {
    from: (-300, 0),
    steps: [:to(length, 0), :stand(halt), :to(-300, 0)],
    gap,
    noise: 20.0,
  }

  found = timings(setup, journey.run(setup, buses: 30, seed: each(0..3)))
  expect found.size == 2 + setup.corridors.all.size
  for _, timing in found {
    // Noise can carry a resting bus past a through junction, likelier with few points to go by.
    expect timing.buses >= if gap == 10 { 25 } else { 15 }
    expect timing.is_near(F64(length) / 6.0, if has_layover { 0.25 } else { 0.2 })
  }
}

test "the slips of a bus that stops just past a junction don't keep it on the street before" {
  setup = setup_for(town(road_through([-400, 0, 150, 300, 700])))
  journey = Journey { from: (-200, 0), steps: [:to(180, 0), :stand(60), :to(500, 0)], noise: 20.0 }
  found = timings(setup, journey.run(setup, buses: 100))
  expect found["b"].is_near(25.0, 0.2) and found["c"].is_near(85.0, 0.1)
}
