// A plain version of the rule on rests at layovers, which follows README.md's words.
import ./geo { Position }
import ./mornings { Layover, Morning, layover_reach, position_of }
import ./stretches { Stretch }

// Where a printed path is at the time of a point. If the point is behind that, on the same street,
// `position` is beside the point and `slip` says how far back it is. Distances are in meters.
pub data Stop { time: Moment, position: Position, driven: F64, slip: F64 }

pub fn stops_along(morning: Morning, bus: Str, path: [Stretch]) -> List<Stop> {
  map = morning.setup.map
  first = path[0].shares[0].piece
  position = position_of(map, first.link, first.from)
  var stops: List<Stop> = [Stop { time: path[0].start, position, driven: 0.0, slip: 0.0 }]
  var driven = 0.0
  for stretch in path {
    (_, point) = morning.feed.first_where(line => line.0 == bus and line.1.time == stretch.end)
      else panic("a stretch ends at a point")
    last = stretch.shares[stretch.shares.size - 1].piece
    (entry, end) = (position_of(map, last.link, 0), position_of(map, last.link, last.to))
    beside = geo.part_way(entry, end, geo.nearest_fraction(entry, end, point.position))
    driven += F64(stretch.shares.sum(share => share.piece.length())) / 100.0
    slip = geo.meters_between(beside, end)
    stops.push(Stop { time: stretch.end, position: beside, driven, slip })
  }

  stops
}

// The program rounds to centimeters, so the model is asked twice, with this much to spare on each
// side of every limit on distance.
pub const rounding = 0.05

pub data Model { layovers: List<Layover>, leeway: F64 }

// How much of the time between two moments is in the window of a layover that reaches the stop.
fn Model.open_time(self, stop: Stop, from: Moment, to: Moment) -> Duration {
  near = @layovers.filter(layover => {
    geo.meters_between(layover.position, stop.position) <= layover_reach + @leeway
  })

  // Every drawn window has 08:08 in it, so together they make one.
  opens = near.map(layover => layover.opens).min() else return 0s
  closes = near.map(layover => layover.closes).max() else return 0s
  max(min(to, closes) - max(from, opens), 0s)
}

fn Model.hardly_moved(self, from: Stop, to: Stop) -> Bool {
  moved = to.driven - from.driven + (to.slip - from.slip).abs()
  seconds = (to.time - from.time).float_seconds()
  seconds >= 60.0 and moved <= min(seconds, 80.0) + @leeway
}

// Returns the layover that the stretch from `stops[at]` to the next would have at its first point,
// and at its last, if these stops are all that's known.
pub fn Model.rests(self, stops: [Stop], at: Size) -> (Duration, Duration) {
  (start, end) = (stops[at].time, stops[at + 1].time)
  centimeters = geo.centimeters(stops[at + 1].driven - stops[at].driven)
  spare = max(end - start - centimeters * 10 / 7 * 1ms, 0s)  // 7 m/s is 25 km/h.
  (@rest_at(stops, at, start, start + spare), @rest_at(stops, at + 1, end - spare, end))
}

fn Model.rest_at(self, stops: [Stop], at: Size, from: Moment, to: Moment) -> Duration {
  is_resting = stops[..at + 1].any(a => stops[at..].any(b => {
    @hardly_moved(a, b) and @open_time(a, from, to) > 0s and @open_time(b, from, to) > 0s
  }))

  if is_resting { @open_time(stops[at], from, to) } else { 0s }
}
