// Checks the layovers that are printed against the path that's printed, by README.md's rule.
import ./mornings { Morning }
import ./rest_model { Model, rounding, stops_along }

fn check_rests(morning: Morning) {
  events = morning.run(_ => false)
  for bus in mornings.buses {
    layovers = morning.layovers.filter(layover => (layover.vehicle else bus) == bus)
    (lenient, strict) =
      (Model { layovers, leeway: rounding }, Model { layovers, leeway: -rounding })

    // A late bus's waiting limit runs by the feed's clock, so it's not sure to see a later point.
    wait = if bus == mornings.late_bus { 0s } else { morning.setup.wait }
    for path in mornings.unbroken_paths(events, bus) {
      stops = stops_along(morning, bus, path)
      for at, stretch in path {
        left_out = stretch.shares.sum(share => share.layover.units) * 1ms

        // Nothing is left out but one rest on the printed path, from the street on which it was.
        (at_start, at_end) = lenient.rests(stops, at)
        expect left_out <= max(at_start, at_end)
        for number, share in stretch.shares {
          layover = share.layover.units * 1ms
          expect layover == 0s
            or (number == 0 and layover <= at_start)
            or (number == stretch.shares.size - 1 and layover <= at_end)
        }

        // All of a rest is, if it shows from a minute before the stretch to its waiting limit.
        first = stops.find_last_where(stop => stop.time <= stretch.start - 1m) else 0
        known = max(stops.count(stop => stop.time < stretch.end + wait), at + 2)
        sure = strict.rests(stops[first..known], at - first)
        expect left_out >= max(sure.0, sure.1)
      }
    }
  }
}

test "the time that's left out is the time at rest on the path that's printed" (seed: u32) {
  check_rests(mornings.draw(seed))
}
