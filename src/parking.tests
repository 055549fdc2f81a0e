// These tests follow buses that stand or crawl for a long time, on a one-way road.
import ./feed { Entry }
import ./mornings
import ./points { Point }
import ./recordings { entries_of, interleaved, play }
import ./setup { Setup }
import ./towns { outline, point, road_through, schedule_at, setup_for, town }

// The streets a to e are 150 m each, but for c, which begins 300 m along the road.
fn setup_with_c(c_meters: Int) -> Setup {
  ends = [0, 150, 300, 300 + c_meters, 450 + c_meters, 600 + c_meters]
  map = town(road_through(ends, is_one_way: true))
  Setup { ..setup_for(map), period: 24h }
}

// Returns each street that's timed, with its buses and their seconds.
fn timed(setup: Setup, entries: List<Entry>, may_thin: Bool = false) -> List<Text> {
  outline(setup.map, play(setup, entries, may_thin).filter(event => event is :travel_time(_)))
    .map(row => row.replace(" -28800-57600", ""))
}

// The bus takes 20 s from the middle of each 150 m street to the next, and stands halfway along c.
fn standing(bus: Str, seconds: Int) -> List<Entry> {
  way_in = List.filled_by(3, i => point(i * 20, 75 + i * 150, 0))
  stand =
    List.filled_by(seconds.ceil_div(240), i => point(40 + min(i * 240 + 240, seconds), 375, 0))
  way_out = List.filled_by(2, i => point(60 + seconds + i * 20, 525 + i * 150, 0))
  entries_of(bus, way_in + stand + way_out)
}

test "a bus that's parked for eight hours isn't timed on that street, but is on its others" {
  others = ["8", "9", "10"].flat_map(bus => standing(bus, 0))
  expect timed(setup_with_c(150), others + standing("7", 8 * 3600))
    == ["b 4 in 80s", "c 3 in 60s", "d 4 in 80s"]
}

test "a drive of exactly 20 minutes is timed, and one that's a second longer isn't" {
  expect timed(setup_with_c(150), standing("7", 1180))
    == ["b 1 in 20s", "c 1 in 1200s", "d 1 in 20s"]
  expect timed(setup_with_c(150), standing("7", 1181)) == ["b 1 in 20s", "d 1 in 20s"]
}

test "a long layover isn't parking" {
  setup = Setup {
    ..setup_with_c(150),
    schedule: schedule_at(setup_with_c(150).map, 375, ["08:00,10:00,,"]),
  }

  expect timed(setup, standing("7", 1800)) == ["b 1 in 20s", "c 1 in 20s", "d 1 in 20s"]
}

test "a long street may take over 20 minutes, at 5 km/h or more" {
  (seconds_for_100_m, expected) = each((50, "c 1 in 1500s"), (72, "c 1 in 2160s"), (73, ""))
  points = List.filled_by(32, i => point(i * seconds_for_100_m, 250 + i * 100, 0))
  expect timed(setup_with_c(3000), entries_of("7", points)).join("") == expected
}

type Hundreds = Int where 2 <= it <= 40
type Stand = Int where 0 <= it <= 3000

// The bus covers 100 m in 20 s, and stands for a while 50 m into c.
fn points_along(hundreds: Hundreds, stand: Stand) -> List<Point> {
  var points = List<Point>(), now = 0
  for east in 50..=550 + hundreds * 100 by 100 {
    halt = if east == 350 { stand } else { 0 }
    for waited in 0..halt by 200 { points.push(point(now + waited, east, 0)) }
    points.push(point(now + halt, east, 0))
    now += halt + 20
  }

  points
}

fn check_buses_counted(hundreds: Hundreds, stands: [Stand; 4], may_thin: Bool) {
  setup = setup_with_c(hundreds * 100)
  entries = interleaved(stands.map(stand => points_along(hundreds, stand)))
  (events, c) = (play(setup, entries), setup.map.streets[2])
  var counted = List<Int>()
  for bus, stand in stands {
    // The map's length may be a few centimeters out, which settles a tie. At 5 km/h, each takes 7.2
    // ms.
    shares = mornings.unbroken_paths(events, "{bus}")[0].flat_map(stretch => stretch.shares)
    ms = shares.filter(share => share.piece.link.street == c).sum(share => share.driving.units)
    if ms <= 1_200_000 or ms * 10 <= c.length * 72 { counted.push(hundreds * 20 + stand) }
  }

  on_c: List<Text> = if counted.is_empty() { [] } else { ["c {counted.size} in {counted.sum()}s"] }
  expect timed(setup, entries, may_thin) == ["b 4 in 120s"] + on_c + ["d 4 in 120s"]
}

test "a street counts just the buses that took at most 20 minutes or kept up 5 km/h" (
  hundreds: Hundreds,
  stands: [Stand; 4],
  may_thin: Bool,
) {
  check_buses_counted(hundreds, stands, may_thin)
}

test "a bus that takes 2,088 s is too slow for a street that's a little under 2,900 m" {
  check_buses_counted(29, [0, 0, 0, 1508], false)
}
