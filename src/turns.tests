// These tests follow buses that turn around at a junction.
import ./journeys { Journey, timings }
import ./towns { road_through, setup_for, town }

test "buses that drive a 150 m dead end in 25 s each way get about that each way" {
  setup = setup_for(town(road_through([0, 400, 550])))
  journey = Journey { from: (100, 0), steps: [:to(550, 0), :to(100, 0)], noise: 20.0 }
  found = timings(setup, journey.run(setup, buses: 30))
  expect found["b"].is_near(25.0, 0.2) and found["-b"].is_near(25.0, 0.2)
}
