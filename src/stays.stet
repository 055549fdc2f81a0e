// Tells since when a bus has stayed put. That goes by its points alone, as its path may wander.
import ./geo { Position }
import ./matcher { Noise }
import ./points { Point }

// The root mean square of a stay's distances from its center, in meters. Noise alone gives 1.4
// times the noise, and laps of a 100 m block give 58 m.
fn max_spread(noise: Noise) -> F64 { noise * 2.0 }

// Divides a trip's points into stays. A bus that's moving begins a new one every few points.
pub type Stays {
  starts: Deque<Moment>,  // of the stays that may still be asked about, with the current one last
  count: Size = 1,
  center: Position,
  squares: F64 = 0.0,  // the sum of the current stay's squared distances from its center
}

pub fn Stays.new(first: Point) -> Stays {
  Stays { starts: Deque.of([first.time]), center: first.position }
}

pub fn Stays.add(edit self, noise: Noise, point: Point) {
  meters = geo.meters_between(@center, point.position)
  @count += 1
  @center = geo.part_way(@center, point.position, 1.0 / F64(@count))
  @squares += meters * geo.meters_between(@center, point.position)
  if meters > matcher.search_radius(noise) or @squares > max_spread(noise).powi(2) * F64(@count) {
    @starts.push_back(point.time)
    @count = 1
    @center = point.position
    @squares = 0.0
  }
}

// Returns the start of the stay that one of the bus's points is in, and forgets the earlier stays.
pub fn Stays.start_at(edit self, time: Moment) -> Moment {
  while @starts.get(1) is some(next) and next <= time { @starts.pop_front() }
  @starts[0]
}
