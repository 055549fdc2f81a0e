// These tests follow one bus past a layover, from its points to the published travel times.
import zone { Zone }
import ./events { Event }
import ./journeys { Journey, timings }
import ./layovers
import ./points { Point }
import ./recordings { play_bus }
import ./setup { Setup }
import ./street_map { StreetMap }
import ./towns {
  Line, latitude, link_name, longitude, moment, one_way_road, point, road_through, setup_for, town,
}
import ./trip { Trip }

// Five one-way streets of 150 m in a row, a to e. The middle of c is 375 m east.
fn row() -> List<Line> { one_way_road(5, 150) }

// A street that leads to a one-way loop, whose two sides are 30 m apart.
fn terminal_loop() -> StreetMap {
  bends = [(400, 0), (400, 30), (0, 30)]
  town([
    Line { id: "in", from: (-500, 0), to: (0, 0) },
    Line { id: "loop", from: (0, 0), bends, to: (0, 0), is_one_way: true },
  ])
}

// Each layover has its meters east and north, and its window. Its radius is 30 m, so it
// reaches 120.
fn with_layovers(map: StreetMap, spots: [(Int, Int, Str)]) -> Setup {
  var text = "latitude,longitude,radius,from,to\n"
  for (east, north, window) in spots {
    text.add("{latitude(north)},{longitude(east)},30,{window}\n")
  }

  Setup { ..setup_for(map), schedule: layovers.parse(text, Zone.new_utc(), map, 90.0) }
}

fn layover_on_c() -> Setup { with_layovers(town(row()), [(375, 0, "08:00,10:00")]) }

// Returns points from `(seconds, east)`, on the line that the row's streets follow.
fn along(spots: [(Int, Int)]) -> List<Point> {
  spots.map(((seconds, east)) => point(seconds, east, 0))
}

// Returns a point every 30 s at one spot.
fn standing(from: Int, until: Int, east: Int, north: Int = 0) -> List<Point> {
  List.filled_by((until - from) / 30 + 1, i => point(from + i * 30, east, north))
}

fn travel_times(setup: Setup, points: [Point]) -> List<Text> {
  play_bus(setup, points).filter_map(event => {
    :travel_time(time) = event else return none
    "{link_name(setup.map, time.link)} {(F64(time.total.units) / 1000.0).to_fixed(1)}"
  })
}

// Returns the seconds that each stretch leaves out, to the nearest one.
fn left_out(setup: Setup, points: [Point]) -> List<Int> {
  play_bus(setup, points).filter_map(event => {
    :stretch(_, stretch) = event else return none
    (stretch.shares.sum(share => share.layover.units) + 500) / 1000
  })
}

test "a bus that's held up 160 m from a layover is out of its reach" {
  points = along([(0, 35)]) + standing(20, 200, 215) + along([(220, 395), (240, 575), (255, 710)])
  expect travel_times(layover_on_c(), points) == ["b 196.7", "c 16.7", "d 16.7"]
  expect left_out(layover_on_c(), points).sum() == 0
}

test "a rest is left out where a loop passes the layover for the second time" {
  setup = with_layovers(terminal_loop(), [(200, 10, "08:00,10:00")])
  way_in = along([(0, -270), (20, -90), (40, 90), (60, 270)]) + [point(80, 380, 30)]
  way_out = [point(420, 20, 30), point(440, -130, 0), point(460, -310, 0)]
  points = way_in + standing(100, 400, 200, 30) + way_out
  expect travel_times(setup, points) == ["loop 95.6"]
  expect left_out(setup, points) == [0, 0, 0, 0, 0] + List.filled(10, 30) + [0, 0, 0]
}

test "a bus that crawls past a layover isn't resting" {
  points = List.filled_by(12, i => point(i * 20, 15 + i * 60, 0))
  expect travel_times(layover_on_c(), points) == ["b 50.0", "c 50.0", "d 50.0"]
  expect left_out(layover_on_c(), points).sum() == 0
}

test "a bus that crawls past a side street with a layover isn't resting" {
  map = town(row() + [Line { id: "side", from: (300, 0), to: (300, 200) }])
  setup = with_layovers(map, [(300, 100, "08:00,10:00")])
  points = List.filled_by(8, i => point(i * 30, 15 + i * 90, 0))
  expect travel_times(setup, points) == ["b 50.0", "c 50.0", "d 50.0"]
  expect left_out(setup, points).sum() == 0
}

fn with_rest_on_c(rest: List<Point>) -> List<Point> {
  along([(0, 15), (20, 195)]) + rest + along([(300, 555), (320, 735)])
}

test "a rest is left out from its beginning, though its points are scattered" {
  spots = [
    (375, 0),
    (360, 10),
    (370, -20),
    (350, 5),
    (365, 15),
    (355, -10),
    (370, 5),
    (360, -15),
    (375, 0),
  ]
  points = with_rest_on_c(List.filled_by(9, i => point(40 + i * 30, spots[i].0, spots[i].1)))
  expect travel_times(layover_on_c(), points) == ["b 16.7", "c 16.7", "d 16.7"]
  expect left_out(layover_on_c(), points) == [0, 0] + List.filled(8, 30) + [0, 0]
}

test "a rest is only left out until its window closes" {
  setup = with_layovers(town(row()), [(375, 0, "08:00,08:04")])
  points = with_rest_on_c(standing(40, 280, 375))
  expect travel_times(setup, points) == ["b 16.7", "c 56.7", "d 16.7"]
  expect left_out(setup, points) == [0, 0, 30, 30, 30, 30, 30, 30, 20, 0, 0, 0]
}

type Gap = Int where 10 <= it <= 30
type Extra = Int where 0 <= it <= 60
type Course = straight | round_loop | there_and_back

fn Course.map(self) -> StreetMap {
  match self {
    :straight => town(row())
    :round_loop => terminal_loop()
    :there_and_back => town([Line { id: "dead end", from: (-2000, 0), to: (400, 0) }])
  }
}

// Where a bus is after it has driven this far.
fn Course.spot(self, meters: Int) -> (Int, Int) {
  match self {
    :straight => (meters, 0)
    :round_loop if meters < 400 => (meters, 0)
    :round_loop if meters < 430 => (400, meters - 400)
    :round_loop => (830 - meters, 30)
    :there_and_back => (400 - (meters - 400).abs(), 0)
  }
}

type East = Int where 150 <= it <= 500

test "a bus that keeps moving at 10 km/h or more gets the answers that it would with no schedule" (
  course: Course,
  layover: East,
  steps: [(Gap, Extra?); 28],
) {
  var points = along([(0, 0)]), now = 0, driven = 0
  for (gap, extra) in steps {
    now += gap
    driven += (gap * 25).ceil_div(9) + (extra else 0)
    if driven > 750 { break }
    (east, north) = course.spot(driven)
    points.push(point(now, east, north))
  }

  setup = with_layovers(course.map(), [(layover, 0, "08:00,10:00")])
  expect play_bus(setup, points) == play_bus(setup_for(setup.map), points)
}

type Stand = Int where 120 <= it <= 400
type Arrival = Int where 20 <= it <= 90
type Minute = Int where 0 <= it <= 9

// Returns the most meters by which the matched path was ahead of the bus or behind it.
fn worst_miss(events: [Event], true_meters: [Int]) -> Int {
  var driven = 0, matched = List<Int>()
  for event in events {
    :stretch(_, stretch) = event else continue
    driven += stretch.shares.sum(share => share.piece.length())
    matched.push((driven + 50) / 100)
  }

  List.filled_by(matched.size, i => (matched[i] - true_meters[i]).abs()).max() else 0
}

fn check_stand(arrives: Int, stand: Int, gaps: [Gap], opens: Int, open_for: Int, is_one_way: Bool) {
  // The bus drives at 7 m/s, which is just what it's taken to do between points.
  leaves = arrives + stand
  var points = along([(0, 0)]), true_meters = List<Int>(), now = 0
  for gap in gaps {
    now += gap
    east = (min(now, arrives) + max(now - leaves, 0)) * 7
    if east > 1000 { break }
    points.push(point(now, east, 0))
    true_meters.push(east)
  }

  map = town(road_through([0, 350, 1000], is_one_way: is_one_way))
  closes = opens + open_for + 1
  setup = with_layovers(map, [(375, 0, "08:0{opens},08:{closes.zero_pad(2)}")])
  is_in_reach = (arrives * 7 - 375).abs() <= 120
  rested = if is_in_reach { max(min(leaves, closes * 60) - max(arrives, opens * 60), 0) } else { 0 }

  // If the window opens or closes between the points around a stop or a start, they can't show
  // which side of it the last 80 m were driven on.
  is_close_call =
    [opens, closes].any(minute => [arrives, leaves].any(time => (minute * 60 - time).abs() < 30))
  for_window = if is_close_call { 12 } else { 0 }

  // A path may stay at a junction for a point that's just past it, and those meters aren't driven.
  for_path = worst_miss(play_bus(setup, points), true_meters).ceil_div(7)
  expect (left_out(setup, points).sum() - rested).abs()
    <= if is_in_reach { for_window + for_path } else { 0 }
}

test "the time that's left out is the time that a bus stood within a layover's reach and window" (
  arrives: Arrival,
  stand: Stand,
  gaps: [Gap; 52],
  opens: Minute,
  open_for: Minute,
  is_one_way: Bool,
) {
  check_stand(arrives, stand, gaps, opens, open_for, is_one_way)
}

test "a rest right on a junction is left out" {
  check_stand(50, 120, [20, 18, 12, 13, 12, 18, 12, 14, 13, 25, 14, 10, 10, 10], 2, 1, false)
}

test "with noise, a jam at 10 km/h is published within a tenth of what it is with no schedule" {
  jam = Journey {
    from: (0, 0),
    steps: [:to(750, 0)],
    speed: 10.0 / 3.6,
    gap: each(10, 20, 30),
    noise: 20.0,
  }

  (scheduled, unscheduled) = (layover_on_c(), setup_for(town(row())))
  found = timings(scheduled, jam.run(scheduled, buses: 60))
  plain = timings(unscheduled, jam.run(unscheduled, buses: 60))
  for street in ["b", "c", "d"] {
    expect (found[street].mean() / plain[street].mean() - 1.0).abs() < 0.1
  }
}

test "with noise, a rest leaves its street under 25 s, against a true 17 s" {
  rest = Journey {
    from: (0, 0),
    steps: [:to(375, 0), :stand(each(120, 600)), :to(750, 0)],
    speed: 9.0,
    gap: each(10, 20, 30),
    noise: 20.0,
  }

  found = timings(layover_on_c(), rest.run(layover_on_c(), buses: 60))
  expect 14.0 < found["c"].mean() < 25.0
}

test "a rest takes a minute, in which the bus moves at most 1 m a second and 80 m in all" {
  cases = [(59, 0, 0), (60, 0, 60), (60, 59, 52), (60, 61, 0), (200, 79, 189), (200, 81, 0)]
  for (seconds, meters, expected) in cases {
    expect left_out(layover_on_c(), along([(0, 330), (seconds, 330 + meters)])) == [expected]
  }
}

test "a bus that stands just out of reach gets no layover as it pulls away" {
  points = standing(0, 180, 245) + along([(210, 275), (240, 500)])
  expect left_out(layover_on_c(), points).sum() == 0
}

test "a rest at a closed layover takes no time from an open one that the bus drives past" {
  setup = with_layovers(town(row()), [(100, 0, "08:00,10:00"), (345, 0, "11:00,12:00")])
  expect left_out(setup, along([(0, 50), (30, 200)]) + standing(60, 300, 240)).sum() == 0
}

test "a rest's seconds go to the street on which the bus stood" {
  events =
    play_bus(layover_on_c(), along([(0, 260)]) + standing(30, 150, 375) + along([(180, 490)]))
  for event in events {
    :stretch(_, stretch) = event else continue
    rested_on = stretch.shares.filter(share => share.layover > 0).map(share => share.piece.link)
    expect rested_on.map(link => link_name(town(row()), link)) == ["c"]
  }
}

test "the minute starts again after a break" {
  points = standing(0, 30, 375) + [point(60, 375, 900)] + standing(90, 150, 375)
  expect left_out(layover_on_c(), points) == [0, 30, 30]
}

test "with a short waiting limit, the start of a rest is committed as travel time" {
  points = standing(0, 120, 375)
  expect left_out(Setup { ..layover_on_c(), wait: 0s }, points) == [0, 30, 30, 30]
  expect left_out(Setup { ..layover_on_c(), wait: 30s }, points) == [30, 30, 30, 30]
}

// Returns how many stretches have been committed once the bus has sent these points. There's only
// one street, so none of them waits for its path.
fn committed_after(points: [Point]) -> Size {
  map = town(one_way_road(1, 750))
  setup = with_layovers(map, [(375, 0, "08:00,10:00")])
  var trip = Trip(setup, "7", points[0]), events = List<Event>()
  for next in points[1..] { trip.add(setup, next, false, edit events) }
  events.size
}

test "a stretch only waits until it's known whether the bus is resting" {
  arrival = along([(0, 30), (30, 100), (60, 270)])
  expect committed_after(arrival) == 1
  expect committed_after(arrival + along([(90, 270)])) == 1
  expect committed_after(arrival + along([(90, 270), (120, 270)])) == 4
  expect committed_after(arrival + along([(90, 500)])) == 3
}

type Wait = Int where 0 <= it <= 150
type Creep = Int where -40 <= it <= 80

test "no stretch waits past the limit to learn of a rest, with or without more points" (
  wait: Wait,
  steps: [(Gap, Creep?); 20],
) {
  setup = Setup { ..layover_on_c(), wait: wait * 1s }
  var trip = Trip(setup, "7", point(0, 200, 0)), events = List<Event>()
  var now = 0, east = 200, times = List<Int>()
  for (gap, creep) in steps {
    now += gap
    if creep is some(meters) {
      east += meters
      times.push(now)
      trip.add(setup, point(now, east, 0), false, edit events)
    } else {
      trip.commit_until(setup, moment(now - wait), edit events)
    }

    expect events.size >= times.count(time => time <= now - wait)
  }
}

// A one-way hairpin with a layover where a ends. A bus that's seen at (20, 35) may have halted 20 m
// along b, or be 220 m further on, along c.
fn hairpin() -> Setup {
  map = town([
    Line { id: "a", from: (-600, 0), to: (0, 0), is_one_way: true },
    Line { id: "b", from: (0, 0), to: (100, 0), is_one_way: true },
    Line { id: "c", from: (100, 0), bends: [(100, 60)], to: (-600, 60), is_one_way: true },
  ])
  with_layovers(map, [(0, 0, "08:00,10:00")])
}

// Returns a point each minute, for a bus that drives to the end of a and is then seen at the spots.
fn into_hairpin(spots: List<(Int, Int)>) -> List<Point> {
  all = [(-360, 0), (-180, 0), (-1, 0)] + spots
  List.filled_by(all.size, i => point(i * 60, all[i].0, all[i].1))
}

// Returns the meters that each stretch covers, to the nearest one.
fn covered(setup: Setup, points: [Point]) -> List<Int> {
  play_bus(setup, points).filter_map(event => {
    :stretch(_, stretch) = event else return none
    (stretch.shares.sum(share => share.piece.length()) + 50) / 100
  })
}

test "a rest on a path that proves wrong isn't left out" {
  points = into_hairpin([(20, 35), (-200, 60), (-400, 60)])
  expect covered(hairpin(), points) == [180, 179, 241, 220, 200]
  expect left_out(hairpin(), points) == [0, 0, 0, 0, 0]
}

test "a rest on a path that seemed less likely is left out from its beginning" {
  points = into_hairpin([(55, 75), (55, -50), (55, -50)])
  expect covered(hairpin(), points) == [180, 179, 56, 0, 0]
  expect left_out(hairpin(), points) == [0, 34, 52, 60, 60]
}

test "the path goes on from what the waiting limit decided about a rest" {
  setup = Setup { ..hairpin(), wait: 1m }
  points = into_hairpin([(20, 35), (-200, 60), (-400, 60)])
  expect covered(setup, points) == [180, 179, 21, 440, 200]
  expect left_out(setup, points) == [0, 34, 57, 0, 0]
}
