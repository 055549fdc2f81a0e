// These tests follow buses whose points stay in one spot, while their paths may wander.
import ./journeys { Journey, Step, timings }
import ./setup { Setup }
import ./towns { Line, block_of, corridors_along, road_through, setup_for, town }

// Four two-way streets, with a corridor along two of them and one all the way round.
fn block(side: Int) -> Setup {
  map = town(block_of(["south", "east", "north", "west"], side))
  corridors = corridors_along(map, ["south east", "south east north west"])
  Setup { ..setup_for(map), corridors }
}

// A road from west to east, with a roundabout that's 24 m across. Buses go through by r1 and r2.
fn roundabout() -> Setup {
  corners = [(-12, 0), (0, -12), (12, 0), (0, 12), (-12, 0)]
  bends = [(-8, -8), (8, -8), (8, 8), (-8, 8)]
  ring = List.filled_by(4, i => {
    Line {
      id: "r{i + 1}",
      from: corners[i],
      bends: [bends[i]],
      to: corners[i + 1],
      is_one_way: true,
    }
  })

  map = town(
    ring + [
      Line { id: "in", from: (-400, 0), to: (-12, 0) },
      Line { id: "out", from: (12, 0), to: (400, 0) },
    ]
  )
  Setup { ..setup_for(map), corridors: corridors_along(map, ["r1 r2 r3 r4"]) }
}

// Returns how many drives are published, and how many runs of corridors.
fn drives_and_runs(setup: Setup, journey: Journey, buses: Int = 1, seed: Int = 0) -> (Int, Int) {
  counts = timings(setup, journey.run(setup, buses, seed)).map((name, timing) => {
    if name.starts_with("#") { (0, timing.buses) } else { (timing.buses, 0) }
  })

  (counts.sum(count => count.0), counts.sum(count => count.1))
}

test "a bus that's parked inside a block for 8 hours isn't timed driving around it" {
  parked = Journey { from: (50, 50), steps: [:stand(8 * 3600)], noise: 20.0 }
  (drives, runs) = drives_and_runs(block(100), parked, seed: each(0..5))
  expect drives <= 12 and runs <= 2
}

test "buses that stand for ten minutes on a small roundabout aren't timed going round it" {
  steps: List<Step> = [:to(-12, 0), :to(0, -12), :stand(600), :to(12, 0), :to(300, 0)]
  journey = Journey { from: (-300, 0), steps, gap: each(10, 1), noise: 20.0 }
  found = timings(roundabout(), journey.run(roundabout(), buses: 100))
  expect ["r3", "r4", "#0"].all(name => (found.get(name)?.buses else 0) <= 2)

  // With a point every second, a false lap is often so fast that it ends in an unlikely detour.
  least = if journey.gap == 1 { 75 } else { 97 }
  for name in ["r1", "r2"] { expect least <= found[name].buses <= 102 }
}

test "wherever a bus stands, and however it reports, it adds a few drives at most" {
  side = each(40, 70, 100, 150)
  from = each((side / 2, side / 2), (side / 3, side / 2), (side / 4, side / 4), (side / 2, 0))
  (gap, noise) = (each(2, 10, 30), each(10.0, 20.0))
  parked = Journey { from, steps: [:stand(4 * 3600)], gap, noise }
  (drives, runs) = drives_and_runs(block(side), parked)
  expect drives <= 12 and runs <= 2
}

type Length = Int where 20 <= it <= 300
type Speed = Int where 1 <= it <= 13
type Halt = Int where 0 <= it <= 600
type Gap = Int where 5 <= it <= 30

test "a bus that really drives through streets is timed on each once, however it crawls or halts" (
  length: Length,
  speed: Speed,
  halt: Halt,
  gap: Gap,
) {
  setup = setup_for(town(road_through([-900, 0, length, length * 2, length * 3, 2000])))
  steps: List<Step> = [:to(length * 3 / 2, 0), :stand(halt), :to(length * 3 + 500, 0)]
  journey = Journey { from: (-500, 0), steps, speed: F64(speed), gap }
  found = timings(setup, journey.run(setup))
  expect found.map((name, timing) => "{name} {timing.buses}").sorted() == ["b 1", "c 1", "d 1"]
}

test "the noise of a crawl or of a ten-minute halt adds no drive, and takes few away" {
  length = each(60, 100, 150)
  setup =
    setup_for(town(road_through([-400, 0, length, length * 2, length * 3, 900], each(false, true))))
  (speed, halt) = each((1.1, 0), (6.0, 600))
  steps: List<Step> = [:to(length * 3 / 2, 0), :stand(halt), :to(length * 3 + 200, 0)]
  found = timings(setup, Journey { from: (-200, 0), steps, speed, noise: 20.0 }.run(setup, 100))
  expect found.keys().sorted() == ["b", "c", "d"]
  for _, timing in found { expect 97 <= timing.buses <= 100 }
}

test "a bus that really goes round and round a 100 m block is timed on each lap" {
  lap: List<Step> = [:to(100, 0), :to(100, 100), :to(0, 100), :to(0, 0)]
  steps = List.filled(10, lap).flat_map(it => it) + [:to(90, 0)]
  journey = Journey { from: (10, 0), steps, speed: each(1.1, 2.5, 5.0), gap: each(5, 10) }
  expect drives_and_runs(block(100), journey) == (39, 18)
}

test "a bus that rests at the end of a short dead end is timed on it both ways" {
  length = each(50, 80)
  setup = setup_for(town(road_through([-400, 0, length])))
  steps: List<Step> = [:to(length, 0), :stand(600), :to(-300, 0)]
  expect drives_and_runs(setup, Journey { from: (-300, 0), steps, gap: each(10, 30) }) == (2, 0)
}
