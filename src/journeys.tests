// Sends made-up buses along a known way, so that what's published can be compared with the truth.
import random
import ./events { Event }
import ./geo { Position }
import ./points { Point }
import ./recordings { interleaved, play }
import ./setup { Setup }
import ./towns { at, link_name, moment }

pub type Step = to(east: Int, north: Int) | stand(seconds: Int)

// `speed` is in meters a second, and there's a point every `gap` seconds.
pub data Journey {
  from: (Int, Int),
  steps: List<Step>,
  speed: F64 = 6.0,
  gap: Int = 10,
  noise: F64 = 0.0,
}

// Returns where the bus is some seconds after it set out, or none once its journey is over.
fn Journey.position_after(self, seconds: F64) -> Position? {
  var here = at(@from.0, @from.1), left = seconds
  for step in @steps {
    there = if step is :to(east, north) { at(east, north) } else { here }
    takes = if step is :stand(halt) { F64(halt) } else { geo.meters_between(here, there) / @speed }
    if left < takes { return geo.part_way(here, there, left / takes) }
    left -= takes
    here = there
  }

  none
}

// With no noise, a bus's first point is just as it sets out. Otherwise it's up to `gap` later.
pub fn Journey.points(self, seed: Int = 0) -> List<Point> {
  var rng = random.new(seed), points = List<Point>()
  phase = if @noise > 0.0 { rng.float() * F64(@gap) } else { 0.0 }
  while @position_after(phase + F64(points.size * @gap)) is some(position) {
    // A town is on the equator at longitude 0, where y is east and z is north.
    error = Position { x: 0.0, y: rng.normal() * @noise, z: rng.normal() * @noise }
    points.push(Point { time: moment(points.size * @gap), position: position + error })
  }

  points
}

// Returns what's printed when this many buses make the journey at the same time.
pub fn Journey.run(self, setup: Setup, buses: Int = 1, seed: Int = 0) -> List<Event> {
  play(setup, interleaved(List.filled_by(buses, bus => @points(seed * buses + bus))))
}

pub data Timing { buses: Size = 0, seconds: F64 = 0.0 }

pub fn Timing.mean(self) -> F64 { @seconds / F64(@buses) }

// The mean is no further from the truth than this share of it.
pub fn Timing.is_near(self, truth: F64, share: F64) -> Bool {
  (@mean() - truth).abs() <= truth * share
}

// Adds up the rows for each link's name, and for each corridor as #0, #1 and so on.
pub fn timings(setup: Setup, events: [Event]) -> Map<Text, Timing> {
  var found = Map<Text, Timing>()
  for event in events {
    (name, buses, total) = match event {
      :travel_time(row) => (link_name(setup.map, row.link), row.buses, row.total)
      :corridor_time(row) => ("#{row.corridor}", row.runs.size, row.runs.sum(run => run))
      else => continue
    }

    edit timing = found.get_or_insert(name, Timing {})
    timing.buses += buses
    timing.seconds += F64(total.units) / 1000.0
  }

  found
}

pub fn count_breaks(events: [Event]) -> Size { events.count(event => event is :gap(_)) }
