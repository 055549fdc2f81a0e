// Checks the layovers that are printed against the path that's printed, by README.md's rule.
import ./mornings { Layover, Morning, layover_reach, position_of }
import ./geo { Position }
import ./stretches { Stretch }

// Where a printed path is at the time of a point. If the point is behind that, on the same street,
// `position` is beside the point and `slip` says how far back it is. Distances are in meters.
data Stop { time: Moment, position: Position, driven: F64, slip: F64 }

fn stops_along(morning: Morning, bus: Str, run: [Stretch]) -> List<Stop> {
  map = morning.setup.map
  first = run[0].shares[0].piece
  position = position_of(map, first.link, first.from)
  var stops: List<Stop> = [Stop { time: run[0].start, position, driven: 0.0, slip: 0.0 }]
  var driven = 0.0
  for stretch in run {
    (_, point) = morning.feed.first_where(line => line.0 == bus and line.1.time == stretch.end)
      else panic("a stretch ends at a point")
    last = stretch.shares[stretch.shares.size - 1].piece
    (entry, end) = (position_of(map, last.link, 0), position_of(map, last.link, last.to))
    beside = geo.part_way(entry, end, geo.nearest_fraction(entry, end, point.position))
    driven += F64(stretch.shares.sum(share => share.piece.length())) / 100.0
    slip = geo.meters_between(beside, end)
    stops.push(Stop { time: stretch.end, position: beside, driven, slip })
  }

  stops
}

// The program rounds to centimeters, so the model is asked twice, with this much to spare on each
// side of every limit on distance.
const rounding = 0.05

data Model { layovers: List<Layover>, leeway: F64 }

// How much of the time between two moments is in the window of a layover that reaches the stop.
fn Model.open_time(self, stop: Stop, from: Moment, to: Moment) -> Duration {
  near = @layovers.filter(layover => {
    geo.meters_between(layover.position, stop.position) <= layover_reach + @leeway
  })

  // Every drawn window has 08:08 in it, so together they make one.
  opens = near.map(layover => layover.opens).min() else return 0s
  closes = near.map(layover => layover.closes).max() else return 0s
  max(min(to, closes) - max(from, opens), 0s)
}

fn Model.has_stayed(self, from: Stop, to: Stop) -> Bool {
  moved = to.driven - from.driven + (to.slip - from.slip).abs()
  seconds = (to.time - from.time).float_seconds()
  seconds >= 60.0 and moved <= min(seconds, 80.0) + @leeway
}

// Returns the layover that the stretch from `stops[at]` to the next would have at its first point,
// and at its last, if these stops are all that's known.
fn Model.rests(self, stops: [Stop], at: Size) -> (Duration, Duration) {
  (start, end) = (stops[at].time, stops[at + 1].time)
  centimeters = geo.centimeters(stops[at + 1].driven - stops[at].driven)
  spare = max(end - start - centimeters * 10 / 7 * 1ms, 0s)  // 7 m/s is 25 km/h.
  (@rest_at(stops, at, start, start + spare), @rest_at(stops, at + 1, end - spare, end))
}

fn Model.rest_at(self, stops: [Stop], at: Size, from: Moment, to: Moment) -> Duration {
  is_resting = stops[..at + 1].any(a => stops[at..].any(b => {
    @has_stayed(a, b) and @open_time(a, from, to) > 0s and @open_time(b, from, to) > 0s
  }))

  if is_resting { @open_time(stops[at], from, to) } else { 0s }
}

fn check_rests(morning: Morning) {
  events = morning.run(_ => false)
  for bus in mornings.buses {
    layovers = morning.layovers.filter(layover => (layover.vehicle else bus) == bus)
    (lenient, strict) =
      (Model { layovers, leeway: rounding }, Model { layovers, leeway: -rounding })

    // A late bus's waiting limit runs by the feed's clock, so it's not sure to see a later point.
    wait = if bus == mornings.late_bus { 0s } else { morning.setup.wait }
    for run in mornings.unbroken_runs(events, bus) {
      stops = stops_along(morning, bus, run)
      for at, stretch in run {
        left_out = stretch.shares.sum(share => share.layover.units) * 1ms

        // Nothing is left out but one rest on the printed path, from the street on which it was.
        (at_start, at_end) = lenient.rests(stops, at)
        expect left_out <= max(at_start, at_end)
        for number, share in stretch.shares {
          layover = share.layover.units * 1ms
          expect layover == 0s
            or (number == 0 and layover <= at_start)
            or (number == stretch.shares.size - 1 and layover <= at_end)
        }

        // All of a rest is, if it shows from a minute before the stretch to its waiting limit.
        first = stops.find_last_where(stop => stop.time <= stretch.start - 1m) else 0
        known = max(stops.count(stop => stop.time < stretch.end + wait), at + 2)
        sure = strict.rests(stops[first..known], at - first)
        expect left_out >= max(sure.0, sure.1)
      }
    }
  }
}

test "the time that's left out is the time at rest on the path that's printed" (seed: u32) {
  check_rests(mornings.draw(seed))
}
