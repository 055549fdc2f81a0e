// Draws a whole morning for a test: a town, its layovers and corridors, the options and a feed from
// several buses, which halt, stray off the map, fall silent, repeat themselves and are heard late.
import random { Rng }
import zone { Zone }
import ./events { Event }
import ./feed { Entry }
import ./feed_clock { FeedClock }
import ./geo { Position }
import ./layovers
import ./links { Link }
import ./points { Point }
import ./recordings { play_batches }
import ./setup { Setup }
import ./street_map { StreetMap }
import ./stretches { Stretch }
import ./towns { Line, corridors_along, latitude, link_name, longitude, moment, town }

pub const buses: List<Text> = ["ash", "elm", "fir", "oak"]

// Its points come after their time, usually so long after that their period may be published.
pub const late_bus = "oak"
pub const usual_lateness = 15m

// With this many seconds, the late bus is heard at about the time when its periods are published.
pub type Lateness = Int where 0 <= it <= 600

const length_seconds = 1200

// How far a layover reaches, in meters. That's its radius of 30, and 4.5 times the noise.
pub const layover_reach = 120.0

pub data Layover { position: Position, opens: Moment, closes: Moment, vehicle: Text? }

pub data Morning { setup: Setup, layovers: List<Layover>, feed: List<(Text, Point)> }

pub fn draw(seed: Int, lateness: Duration = usual_lateness) -> Morning {
  var rng = random.new(seed)
  lines = draw_streets(edit rng)
  map = town(lines)

  var csv = "latitude,longitude,radius,from,to,vehicle\n", drawn = List<Layover>()
  for _ in 0..3 {
    line = pick(edit rng, lines)
    (east, north) = if rng.chance(0.5) { line.from } else { line.middle() }
    (opens, closes) = (rng.below(8), 8 + rng.below(20))
    vehicle: Text? = if rng.chance(0.2) { pick(edit rng, buses) } else { none }
    csv.add("{latitude(north)},{longitude(east)},30,")
    csv.add("08:{opens.zero_pad(2)},08:{closes.zero_pad(2)},{vehicle else ""}\n")
    drawn.push(Layover {
      position: towns.at(east, north),
      opens: moment(opens * 60),
      closes: moment(closes * 60),
      vehicle,
    })
  }

  setup = Setup {
    map,
    schedule: layovers.parse(csv, Zone.new_utc(), map, 90.0),
    noise: 20.0,
    wait: pick(edit rng, [0s, 45s, 1m, 2m, 2m, 4m]),
    silence: pick(edit rng, [90s, 5m]),
    period: pick(edit rng, [1m, 5m]),
  }

  var arrivals = List<(Moment, Text, Point)>()
  for bus in buses {
    delay = if bus == late_bus { lateness } else { 0s }
    for point in draw_points(edit rng, map, drawn) {
      arrivals.push((point.time + delay, bus, point))
      if rng.chance(0.02) {
        arrivals.push((point.time + delay + rng.below(400) * 1s, bus, point))
      }
    }
  }

  arrivals.sort_by(arrival => arrival.0)
  Morning {
    setup: Setup { ..setup, corridors: corridors_along(map, draw_corridors(edit rng, map)) },
    layovers: drawn,
    feed: arrivals.map(((_, bus, point)) => (bus, point)),
  }
}

// Draws walks of one to five links, which overlap, turn back and go round blocks.
fn draw_corridors(edit rng: Rng, map: StreetMap) -> List<Text> {
  links = map.streets.flat_map(street => street.links())
  var names = List<Text>()
  for _ in 0..300 {
    var walk: List<Link> = [pick(edit rng, links)]
    for _ in 0..rng.below(5) {
      onward = map.links_after(walk[walk.size - 1]).filter(link => not walk.has(link))
      if not onward.is_empty() { walk.push(pick(edit rng, onward)) }
    }

    _ = names.push_unique(walk.map(link => link_name(map, link)).join(" "))
  }

  names
}

fn pick<T: Copy>(edit rng: Rng, choices: [T]) -> T { choices[rng.below(choices.size)] }

fn Line.middle(self) -> (Int, Int) { ((@from.0 + @to.0) / 2, (@from.1 + @to.1) / 2) }

// Draws a grid of three by three junctions. Some of its straight streets are too close to tell
// apart, and some are long enough to thin.
fn draw_streets(edit rng: Rng) -> List<Line> {
  blocks = [40, 60, 100, 250, 900]
  columns = [-pick(edit rng, blocks), 0, pick(edit rng, blocks)]
  rows = [-pick(edit rng, blocks), 0, pick(edit rng, blocks)]

  var lines = List<Line>()
  for column in 0..3 {
    for row in 0..3 {
      for (east, north) in [(column + 1, row), (column, row + 1)] {
        if east == 3 or north == 3 or (lines.size > 0 and rng.chance(0.1)) { continue }

        var from = (columns[column], rows[row]), to = (columns[east], rows[north])
        if rng.chance(0.5) { swap(edit from, edit to) }
        lines.push(Line { id: "s{lines.size}", from, to, is_one_way: rng.chance(0.3) })
      }
    }
  }

  lines
}

pub fn position_of(map: StreetMap, link: Link, centimeters: Int) -> Position {
  fraction = F64(centimeters) / F64(link.length())
  geo.part_way(map.junctions[link.start()], map.junctions[link.end()], fraction)
}

// Drives one bus about at random, and returns what it reports.
fn draw_points(edit rng: Rng, map: StreetMap, stands: [Layover]) -> List<Point> {
  links = map.streets.flat_map(street => street.links())
  (usual_gap, noise) = (pick(edit rng, [10, 20, 30, 60]), pick(edit rng, [0.0, 8.0, 20.0, 30.0]))
  var link = pick(edit rng, links), offset = 0, speed = 700, halted_until = 0
  var points = List<Point>(), next_report = rng.below(60)
  for now in 0..length_seconds {
    if now >= halted_until { offset += speed }
    if offset > link.length() {
      // At the end of a one-way dead end, the bus jumps.
      exits = map.links_after(link)
      link = if exits.is_empty() { pick(edit rng, links) } else { pick(edit rng, exits) }
      offset = 0
      speed = pick(edit rng, [90, 300, 700, 1000, 1400])
    }

    if now < next_report { continue }

    position = position_of(map, link, offset)
    is_near_stand = stands.any(stand => geo.meters_between(stand.position, position) < 130.0)
    if now >= halted_until and rng.chance(if is_near_stand { 0.2 } else { 0.05 }) {
      halted_until = now + 20 + rng.below(160)
    }

    // The town is on the equator at longitude 0, where y is east and z is north.
    spread = if rng.chance(0.02) { 600.0 } else { noise }
    error = Position { x: 0.0, y: rng.normal() * spread, z: rng.normal() * spread }
    points.push(Point { time: moment(now), position: position + error })
    next_report = now + if rng.chance(0.01) { 320 } else { usual_gap + rng.below(5) }
  }

  points
}

pub fn Morning.joining(self) -> Morning {
  Morning { ..self, setup: Setup { ..@setup, join_halts: true } }
}

pub fn Morning.entries(self) -> List<Entry> { @feed.map(((bus, point)) => :point(bus, point)) }

// Returns what's printed after each line of the feed, and last what's printed when it ends. The
// worker may thin the lines for which `may_thin` is true.
pub fn Morning.run_by_line(self, may_thin: fn(Int) -> Bool) -> List<List<Event>> {
  play_batches(@setup, @entries().map(entry => [entry]), may_thin)
}

pub fn Morning.run(self, may_thin: fn(Int) -> Bool) -> List<Event> {
  @run_by_line(may_thin).flat_map(events => events)
}

// Returns the feed's time after each line.
pub fn Morning.feed_times(self) -> List<Moment> {
  var clock = FeedClock(@setup.silence), times = List<Moment>()
  for (bus, point) in @feed {
    clock.hear(bus, point.time)
    times.push(clock.now() else panic("a bus has been heard"))
  }

  times
}

// Returns a bus's stretches, divided at each break and at each end of a trip.
pub fn unbroken_paths(events: [Event], bus: Str) -> List<List<Stretch>> {
  var paths: List<List<Stretch>> = [[]]
  for event in events {
    match event {
      :stretch(vehicle, stretch) if vehicle == bus => paths[paths.size - 1].push(stretch)
      :gap(gap) if gap.vehicle == bus => paths.push([])
      :trip_closed(trip) if trip.vehicle == bus => paths.push([])
      else => {}
    }
  }

  paths.filter(path => not path.is_empty())
}

fn kinds_of(event: Event) -> List<Text> {
  match event {
    :stretch(_, stretch) if stretch.shares.any(share => share.layover > 0) => ["layover"]
    :stretch(_, _) => []
    :gap(gap) => [gap.reason.name]
    :trip_closed(trip) => [trip.reason.name] + if trip.thinned > 0 { ["thinned"] } else { [] }
    :travel_time(row) => [
      if row.is_late { "late" } else if row.buses > 1 { "shared" } else { "lone" },
    ]
    :corridor_time(row) => [
      if row.is_late { "late_run" } else if row.runs.size > 1 { "shared_run" } else { "lone_run" },
    ]
    :rejected(_, reason) => [reason.name]
  }
}

test "ten mornings have every kind of event, so the tests that draw them aren't empty" {
  var seen = Set<Text>()
  for seed in 0..10 {
    seen.extend(draw(seed).run(_ => true).flat_map(event => kinds_of(event)))
  }

  expect seen.keys().sorted().join(" ")
    == "late late_run layover lone lone_run no_route off_map out_of_order shared shared_run "
      + "shutdown silence thinned"
}
