// Plays a recorded feed through a Fleet to its end, as the worker does.
import ./events { Event }
import ./feed { Entry }
import ./fleet { Fleet }
import ./points { Point }
import ./setup { Setup }

// Returns what's printed after each batch of lines, and last what's printed when the feed ends. The
// worker may thin the batches for whose numbers `may_thin` is true.
pub fn play_batches(
  setup: Setup,
  batches: [List<Entry>],
  may_thin: fn(Int) -> Bool,
) -> List<List<Event>> {
  var fleet = Fleet(setup), printed = List<List<Event>>()
  for number, batch in batches { printed.push(fleet.add(setup, batch, may_thin(number))) }
  printed.push(fleet.finish(setup))
  printed
}

// Returns all that's printed for a feed.
pub fn play(setup: Setup, entries: List<Entry>, may_thin: Bool = false) -> List<Event> {
  play_batches(setup, [entries], _ => may_thin).flat_map(events => events)
}

// Returns all that's printed for a feed that has just these points of bus 7.
pub fn play_bus(setup: Setup, points: [Point], may_thin: Bool = false) -> List<Event> {
  play(setup, entries_of("7", points), may_thin)
}

pub fn entries_of(bus: Str, points: [Point]) -> List<Entry> {
  points.map(point => :point(bus, point))
}

// Makes one feed of several buses' points, in order of time. The buses are called 0, 1 and so on.
pub fn interleaved(buses: [List<Point>]) -> List<Entry> {
  var lines = List<(Text, Point)>()
  for bus, points in buses { lines.append(points.map(point => ("{bus}", point))) }
  lines.sort_by(line => line.1.time)
  lines.map(((bus, point)) => :point(bus, point))
}
