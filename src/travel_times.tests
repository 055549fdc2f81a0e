import ./events { Break, ClosedTrip }
import ./mornings
import ./routes { Route }
import ./setup { Setup }
import ./street_map { StreetMap }
import ./stretches { Rest }
import ./towns { grid, moment, outline, place }
import ./geo

// A drive from the middle of the first link to the middle of the last. Each is 200 m long.
fn drive(vehicle: Str, names: Str, start: Int, end: Int, rest: Rest? = none) -> Event {
  map = grid([])
  route = Route(names.words().map(name => place(map, name, 0).link), 100_00, 100_00)
  :stretch(vehicle, Stretch(route, moment(start), moment(end), rest))
}

fn TravelTimes.after(edit self, events: [Event], until: Int) -> List<Text> {
  for event in events { @record(event) }
  var published = List<Event>()
  @publish(moment(until), edit published)
  outline(grid([]), published)
}

fn published(events: [Event]) -> List<Text> {
  var times = TravelTimes(15m)
  times.after(events, 9000)
}

test "a link counts once a bus has driven all of it, however many stretches that took" {
  events = [drive("7", "e00 e10", 0, 20), drive("7", "e10", 20, 50)]
  expect published(events) == []
  expect published(events + [drive("7", "e10 e20 n30", 50, 90)])
    == ["e10 0-900 1 in 50s", "e20 0-900 1 in 20s"]
}

test "a turn back along a bus's first street doesn't count, but one along a later street does" {
  expect published([drive("7", "e10 -e10 -e00 e00 e10", 0, 80)])
    == ["e00 0-900 1 in 20s", "-e00 0-900 1 in 20s"]
}

test "buses, directions and periods are kept apart" {
  expect published([
    drive("7", "e00 e10", 0, 20),
    drive("8", "e00 e10", 0, 40),
    drive("9", "-e20 -e10 -e00", 0, 40),
    drive("7", "e10 e20", 20, 40),
    drive("8", "e10 e20", 40, 80),
    drive("10", "e00 e10 e20", 880, 920),
  ]) == ["e10 0-900 2 in 60s", "-e10 0-900 1 in 20s", "e10 900-1800 1 in 20s"]
}

test "a layover is left out, but a link is left at the time after it" {
  rest = Rest { piece: 1, length: 120s }
  expect published([drive("7", "e00 e10 e20", 800, 1000, rest)]) == ["e10 900-1800 1 in 40s"]
}

test "a link isn't counted across a break or the end of a trip" {
  (start, end) = (moment(20), moment(30))
  interruption = each(
    Event.gap(Break { vehicle: "7", start, end, reason: :no_route }),
    Event.trip_closed(ClosedTrip {
      vehicle: "7",
      start,
      end,
      points: 2,
      thinned: 0,
      reason: :silence,
    }),
  )
  expect published([drive("7", "e00 e10", 0, 20), interruption, drive("7", "e10 e20", 30, 50)])
    == []
}

test "a period is published once, and a bus that's heard of later is marked late" {
  var times = TravelTimes(15m)
  expect times.after([drive("7", "e00 e10 e20", 0, 40)], 899) == []
  expect times.after([], 900) == ["e10 0-900 1 in 20s"]
  expect times.after([], 901) == []
  expect times.after([drive("8", "e00 e10 e20", 0, 60)], 902) == ["e10 0-900 1 in 30s late"]
}

// One bus's drive along the whole of a link.
data Drive { bus: Text, link: Link, seconds: Seconds, left_at: Moment, is_in_detour: Bool = false }

// Follows README.md's words, for a town whose streets are straight.
fn is_unlikely_detour(map: StreetMap, stretches: [Stretch]) -> Bool {
  pieces = stretches.flat_map(stretch => stretch.shares.map(share => share.piece))
  (first, last) = (pieces[0], pieces[pieces.size - 1])
  elapsed = stretches[stretches.size - 1].end - stretches[0].start
  driven = pieces.sum(piece => piece.to - piece.from)
  straight = geo.meters_between(
    mornings.position_of(map, first.link, first.from),
    mornings.position_of(map, last.link, last.to),
  )

  (stretches.size == 1 or elapsed <= 2m)
    and stretches.all(stretch => stretch.shares.size > 1)
    and driven * 3_600_000 > 50_000_00 * elapsed.ms()
    and F64(driven) > 1.5 * F64(geo.centimeters(straight))
}

// Works out the drives that are timed from the stretches and breaks that were printed.
fn drives_in(map: StreetMap, events: [Event]) -> List<Drive> {
  whole_drives_in(map, events).filter(drive => {
    is_parked =
      drive.seconds > 1200 and drive.link.length() * 3_600_000 < 5_000_00 * drive.seconds.units
    not drive.is_in_detour and not is_parked
  })
}

fn whole_drives_in(map: StreetMap, events: [Event]) -> List<Drive> {
  var drives = List<Drive>()
  for bus in mornings.buses {
    for run in mornings.unbroken_runs(events, bus) {
      var visits = List<Drive>(), clock = run[0].start
      for at, stretch in run {
        is_in_detour = [(at, at + 1), (at - 1, at + 1), (at, at + 2)].any(((from, to)) => {
          0 <= from and to <= run.size and is_unlikely_detour(map, run[from..to])
        })

        for number, share in stretch.shares {
          // A stretch's first street is the one on which the last stretch ended.
          if visits.is_empty() or number > 0 {
            visits.push(Drive { bus, link: share.piece.link, seconds: 0, left_at: clock })
          }

          clock += (share.driving.units + share.layover.units) * 1ms
          visits[visits.size - 1].seconds += share.driving
          visits[visits.size - 1].left_at = clock
          if is_in_detour { visits[visits.size - 1].is_in_detour = true }
        }
      }

      // The bus wasn't seen to enter its first street, even if it turned back along it, or to leave
      // its last.
      first = visits[0].link.street
      entered = visits.find_where(visit => visit.link.street != first) else continue
      drives.extend(visits[entered..visits.size - 1])
    }
  }

  drives
}

fn rows_in(events: [Event]) -> List<TravelTime> {
  events.filter_map(event => if event is :travel_time(row) { row } else { none })
}

fn TravelTime.covers(self, drive: Drive) -> Bool {
  drive.link == @link and @start <= drive.left_at < @end
}

test "ten mornings have drives in unlikely detours, so the tests that draw them aren't empty" {
  drives = List
    .filled_by(10, seed => mornings.draw(seed))
    .flat_map(morning => whole_drives_in(morning.setup.map, morning.run(_ => false)))
  expect 20 < drives.count(drive => drive.is_in_detour) < drives.size / 2
}

test "the travel times add up the stretches that were printed" (seed: u32, may_thin: Bool) {
  morning = mornings.draw(seed)
  Setup { map, period, .. } = morning.setup
  events = morning.run(_ => may_thin)
  for at, event in events {
    :travel_time(row) = event else continue
    expect row.start.ms() % period.ms() == 0 and row.end == row.start + period

    // With the earlier rows for its street and period, it has just the drives printed so far.
    drives = drives_in(map, events[..at]).filter(drive => row.covers(drive))
    rows = rows_in(events[..at + 1]).filter(it => it.link == row.link and it.start == row.start)
    expect rows.sum(it => it.buses) == drives.size
    expect rows.sum(it => it.total.units) == drives.sum(drive => drive.seconds.units)
  }

  expect rows_in(events).sum(row => row.buses) == drives_in(map, events).size
}

test "a period is published when its time comes, and only what's heard of later is late" (
  seed: u32,
) {
  morning = mornings.draw(seed)
  delay = morning.setup.silence + morning.setup.wait
  (printed, feed_times) = (morning.run_by_line(_ => false), morning.feed_times())
  drives = drives_in(morning.setup.map, printed.flat_map(events => events))
  var published = Set<Moment>()
  for line, events in printed {
    so_far = feed_times.first_items(line + 1)
    for row in rows_in(events) {
      is_due = so_far.any(now => now >= row.end + delay)
      expect is_due or line == feed_times.size
      if row.is_late {
        expect is_due and drives.any(drive => row.covers(drive) and drive.bus == mornings.late_bus)
      } else {
        // The limits are looked at every 5 s.
        expect feed_times[..line].all(now => now < row.end + delay + 5s)
        expect not published.has(row.start)
      }
    }

    published.extend(rows_in(events).map(row => row.start))
  }
}
