// These tests follow buses whose points stay in one spot, while their paths may wander.
import ./journeys { Journey, Step, timings }
import ./setup { Setup }
import ./towns { Line, corridors_along, setup_for, town }

// Four two-way streets, with a corridor along two of them and one all the way round.
fn block(side: Int) -> Setup {
  corners = [(0, 0), (side, 0), (side, side), (0, side), (0, 0)]
  map = town(List.filled_by(4, i => {
    Line { id: ["south", "east", "north", "west"][i], from: corners[i], to: corners[i + 1] }
  }))

  corridors = corridors_along(map, ["south east", "south east north west"])
  Setup { ..setup_for(map), corridors }
}

// A road from west to east, with a roundabout that's 24 m across. Buses go through by r1 and r2.
fn roundabout() -> Setup {
  corners = [(-12, 0), (0, -12), (12, 0), (0, 12), (-12, 0)]
  bends = [(-8, -8), (8, -8), (8, 8), (-8, 8)]
  ring = List.filled_by(4, i => {
    Line {
      id: "r{i + 1}",
      from: corners[i],
      bends: [bends[i]],
      to: corners[i + 1],
      is_one_way: true,
    }
  })

  map = town(
    ring + [
      Line { id: "in", from: (-400, 0), to: (-12, 0) },
      Line { id: "out", from: (12, 0), to: (400, 0) },
    ]
  )
  Setup { ..setup_for(map), corridors: corridors_along(map, ["r1 r2 r3 r4"]) }
}

// Returns how many drives are published, and how many runs of corridors.
fn drives_and_runs(setup: Setup, journey: Journey, buses: Int = 1, seed: Int = 0) -> (Int, Int) {
  counts = timings(setup, journey.run(setup, buses, seed)).map((name, timing) => {
    if name.starts_with("#") { (0, timing.buses) } else { (timing.buses, 0) }
  })

  (counts.sum(count => count.0), counts.sum(count => count.1))
}

test "a bus that's parked inside a block for 8 hours isn't timed driving around it" {
  parked = Journey { from: (50, 50), steps: [:stand(8 * 3600)], noise: 20.0 }
  (drives, runs) = drives_and_runs(block(100), parked, seed: each(0..5))
  expect drives <= 12 and runs <= 2
}

test "buses that stand for ten minutes on a small roundabout aren't timed going round it" {
  steps: List<Step> = [:to(-12, 0), :to(0, -12), :stand(600), :to(12, 0), :to(300, 0)]
  journey = Journey { from: (-300, 0), steps, gap: each(10, 1), noise: 20.0 }
  (drives, runs) = drives_and_runs(roundabout(), journey, buses: 100)
  // Of those, 200 are true.
  expect 195 <= drives <= 210 and runs <= 2
}
