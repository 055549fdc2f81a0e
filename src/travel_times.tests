import ./detour_model
import ./events { Break, ClosedTrip }
import ./mornings
import ./routes { Route }
import ./runs { Corridors }
import ./street_map { StreetMap }
import ./stretches { Rest }
import ./towns { corridors_along, grid, moment, outline, place, setup_for }

// A drive from the middle of the first link to the middle of the last. Each is 200 m long.
fn drive(
  vehicle: Str,
  names: Str,
  start: Int,
  end: Int,
  rest: Rest? = none,
  stayed: Int = 0,
) -> Event {
  map = grid([])
  route = Route(names.words().map(name => place(map, name, 0).link), 100_00, 100_00)
  :stretch(vehicle, Stretch(route, moment(start), moment(end), rest, stayed * 1s))
}

fn TravelTimes.after(edit self, events: [Event], until: Int, corridors: [Text] = []) -> List<Text> {
  setup = Setup { ..setup_for(grid([])), corridors: corridors_along(grid([]), corridors) }
  for event in events { @record(setup, event) }
  @settle(moment(until), (_, _) => false)
  var published = List<Event>()
  @publish(moment(until), edit published)
  outline(grid([]), published)
}

fn published(events: [Event], corridors: [Text] = []) -> List<Text> {
  var times = TravelTimes(15m)
  times.after(events, 9000, corridors)
}

test "a link counts once a bus has driven all of it, however many stretches that took" {
  events = [drive("7", "e00 e10", 0, 20), drive("7", "e10", 20, 50)]
  expect published(events) == []
  expect published(events + [drive("7", "e10 e20 n30", 50, 90)])
    == ["e10 0-900 1 in 50s", "e20 0-900 1 in 20s"]
}

test "a turn back along a bus's first street doesn't count, but one along a later street does" {
  expect published([drive("7", "e10 -e10 -e00 e00 e10", 0, 80)])
    == ["e00 0-900 1 in 20s", "-e00 0-900 1 in 20s"]
}

test "buses, directions and periods are kept apart" {
  expect published([
    drive("7", "e00 e10", 0, 20),
    drive("8", "e00 e10", 0, 40),
    drive("9", "-e20 -e10 -e00", 0, 40),
    drive("7", "e10 e20", 20, 40),
    drive("8", "e10 e20", 40, 80),
    drive("10", "e00 e10 e20", 880, 920),
  ]) == ["e10 0-900 2 in 60s", "-e10 0-900 1 in 20s", "e10 900-1800 1 in 20s"]
}

test "a layover is left out, but a link is left at the time after it" {
  rest = Rest { piece: 1, length: 120s }
  expect published([drive("7", "e00 e10 e20", 800, 1000, rest)]) == ["e10 900-1800 1 in 40s"]
}

test "a link isn't counted across a break or the end of a trip" {
  (start, end) = (moment(20), moment(30))
  interruption = each(
    Event.gap(Break { vehicle: "7", start, end, reason: :no_route }),
    Event.trip_closed(ClosedTrip {
      vehicle: "7",
      start,
      end,
      points: 2,
      thinned: 0,
      reason: :silence,
    }),
  )
  expect published([drive("7", "e00 e10", 0, 20), interruption, drive("7", "e10 e20", 30, 50)])
    == []
}

test "a period is published once, and a bus that's heard of later is marked late" {
  var times = TravelTimes(15m)
  expect times.after([drive("7", "e00 e10 e20", 0, 40)], 899) == []
  expect times.after([], 900) == ["e10 0-900 1 in 20s"]
  expect times.after([], 901) == []
  expect times.after([drive("8", "e00 e10 e20", 0, 60)], 902) == ["e10 0-900 1 in 30s late"]
}

// One bus's drive along the whole of a link.
data Drive {
  bus: Text,
  link: Link,
  seconds: Seconds,
  left_at: Moment,
  is_in_detour: Bool = false,
  stay_start: Moment? = none,  // of the stay in which the bus left the link
  is_in_loop: Bool = false,
  // Its stay has a loop, so whether it counts depends on when its row was due.
  is_in_doubt: Bool = false,
}

// Works out the drives that must be timed from the stretches and breaks that were printed.
fn drives_in(map: StreetMap, events: [Event]) -> List<Drive> {
  possible_drives_in(map, events).filter(drive => not drive.is_in_doubt)
}

fn possible_drives_in(map: StreetMap, events: [Event]) -> List<Drive> {
  whole_drives_in(map, events).filter(drive => drive.may_be_timed())
}

fn Drive.may_be_timed(self) -> Bool {
  is_parked = @seconds > 1200 and @link.length() * 3_600_000 < 5_000_00 * @seconds.units
  not @is_in_detour and not is_parked
}

// The bus has just left the last of these links for `entered`, in a stay of 30 s or more.
fn mark_loop(edit visits: List<Drive>, entered: Link) {
  stay_start = visits[visits.size - 1].stay_start
  first = visits.find_where(it => {
    it.stay_start == stay_start and it.link == entered and not it.is_in_loop
  }) else return

  for edit visit in visits[first..] { visit.is_in_loop = true }
}

fn whole_drives_in(map: StreetMap, events: [Event]) -> List<Drive> {
  unbroken_drives_in(map, events).flat_map(drives => drives)
}

// Each list has one bus's whole drives, with no break and no end of a trip between them.
fn unbroken_drives_in(map: StreetMap, events: [Event]) -> List<List<Drive>> {
  var drives = List<List<Drive>>()
  for bus in mornings.buses {
    for run in mornings.unbroken_runs(events, bus) {
      var visits = List<Drive>(), clock = run[0].start
      for at, stretch in run {
        is_in_detour = detour_model.is_in_detour(
          run,
          at,
          (link, offset) => mornings.position_of(map, link, offset),
        )
        for number, share in stretch.shares {
          // A stretch's first street is the one on which the last stretch ended.
          if number > 0 {
            visits[visits.size - 1].stay_start = stretch.start - stretch.stayed
            if stretch.stayed >= 30s { mark_loop(edit visits, share.piece.link) }
          }

          if visits.is_empty() or number > 0 {
            visits.push(Drive { bus, link: share.piece.link, seconds: 0, left_at: clock })
          }

          clock += (share.driving.units + share.layover.units) * 1ms
          visits[visits.size - 1].seconds += share.driving
          visits[visits.size - 1].left_at = clock
          if is_in_detour { visits[visits.size - 1].is_in_detour = true }
        }
      }

      looped = visits.filter(visit => visit.is_in_loop).map(visit => visit.stay_start)
      for edit visit in visits { visit.is_in_doubt = looped.has(visit.stay_start) }

      // The bus wasn't seen to enter its first road, even if it turned back along it, or to leave
      // its last street. These towns have one road at most between two junctions.
      ends = [visits[0].link.start(), visits[0].link.end()]
      entered = visits.find_where(visit => not ends.has(visit.link.end())) else continue
      drives.push(visits[entered..visits.size - 1])
    }
  }

  drives
}

fn rows_in(events: [Event]) -> List<TravelTime> {
  events.filter_map(event => if event is :travel_time(row) { row } else { none })
}

fn TravelTime.covers(self, drive: Drive) -> Bool {
  drive.link == @link and @start <= drive.left_at < @end
}

test "ten mornings have drives in unlikely detours, so the tests that draw them aren't empty" {
  drives = List
    .filled_by(10, seed => mornings.draw(seed))
    .flat_map(morning => whole_drives_in(morning.setup.map, morning.run(_ => false)))
  expect 20 < drives.count(drive => drive.is_in_detour) < drives.size / 2
}

test "the travel times add up the stretches that were printed" (seed: u32, may_thin: Bool) {
  morning = mornings.draw(seed)
  Setup { map, period, .. } = morning.setup
  events = morning.run(_ => may_thin)
  for at, event in events {
    :travel_time(row) = event else continue
    expect row.start.ms() % period.ms() == 0 and row.end == row.start + period

    // With the earlier rows for its street and period, it has just the drives printed so far.
    drives = possible_drives_in(map, events[..at]).filter(drive => row.covers(drive))
    rows = rows_in(events[..at + 1]).filter(it => it.link == row.link and it.start == row.start)
    check_totals(rows, drives)
  }

  check_totals(rows_in(events), possible_drives_in(map, events))
}

// The rows add up just these drives, but may leave out any that are in doubt.
fn check_totals(rows: [TravelTime], drives: [Drive]) {
  sure = drives.filter(drive => not drive.is_in_doubt)
  expect sure.size <= rows.sum(row => row.buses) <= drives.size
  expect sure.sum(drive => drive.seconds.units)
    <= rows.sum(row => row.total.units)
    <= drives.sum(drive => drive.seconds.units)
}

test "if no row is due before the feed ends, just the drives in loops are left out too" (
  seed: u32,
  may_thin: Bool,
) {
  var morning = mornings.draw(seed)
  morning.setup.period = 24h
  events = morning.run(_ => may_thin)
  drives = possible_drives_in(morning.setup.map, events).filter(drive => not drive.is_in_loop)
  for row in rows_in(events) {
    covered = drives.filter(drive => row.covers(drive))
    expect row.buses == covered.size and row.total == covered.sum(drive => drive.seconds)
  }

  expect rows_in(events).sum(row => row.buses) == drives.size

  runs = possible_runs_in(morning.setup, events).filter(run => not run.is_in_loop)
  expect corridor_rows_in(events).flat_map(row => row.runs.map(run => (row.corridor, run))).sorted()
    == runs.map(run => (run.corridor, run.seconds)).sorted()
}

test "a hundred mornings have drives in loops, though few drives are in doubt" {
  drives = List
    .filled_by(100, seed => mornings.draw(seed))
    .flat_map(morning => whole_drives_in(morning.setup.map, morning.run(_ => false)))
  expect drives.count(drive => drive.is_in_loop) > 20
  expect drives.count(drive => drive.is_in_doubt) < drives.size / 10
}

test "a period is published when its time comes, and only what's heard of later is late" (
  seed: u32,
) {
  morning = mornings.draw(seed)
  Setup { map, silence, wait, .. } = morning.setup
  delay = silence + wait
  (printed, feed_times) = (morning.run_by_line(_ => false), morning.feed_times())
  all_events = printed.flat_map(events => events)
  (drives, whole_drives) = (possible_drives_in(map, all_events), whole_drives_in(map, all_events))
  var published = List<TravelTime>()
  for line, events in printed {
    so_far = feed_times.first_items(line + 1)
    for row in rows_in(events) {
      is_due = so_far.any(now => now >= row.end + delay)
      expect is_due or line == feed_times.size
      if row.is_late {
        expect is_due and drives.any(drive => row.covers(drive) and drive.bus == mornings.late_bus)
      } else {
        // A row may have to wait for the second half of a detour, which ends within two minutes.
        // With the default options, that's never past its time unless a bus is heard late.
        decided = whole_drives.filter(drive => row.covers(drive)).map(drive => {
          lateness = if drive.bus == mornings.late_bus { mornings.usual_lateness } else { 0s }
          drive.left_at + 2m + max(wait, silence) + lateness
        })

        // The limits are looked at every 5 s.
        deadline = max(row.end + delay, decided.max() else panic("a row has a drive"))
        expect feed_times[..line].all(now => now < deadline + 5s)
        may_wait = deadline > row.end + delay
        expect not published.any(
          it => it.start == row.start and (it.link == row.link or not may_wait)
        )
      }
    }

    published.append(rows_in(events))
  }
}

test "no drive becomes late by waiting for the next stretch, however late its bus is heard" (
  seed: u32,
  lateness: mornings.Lateness,
  may_thin: Bool,
) {
  morning = mornings.draw(seed, lateness * 1s)
  Setup { map, silence, wait, .. } = morning.setup
  (printed, feed_times) = (morning.run_by_line(_ => may_thin), morning.feed_times())
  all_events = printed.flat_map(events => events)
  (drives, rows) = (drives_in(map, all_events), rows_in(all_events))
  for row in rows {
    if not row.is_late { continue }

    due = feed_times.find_where(now => now >= row.end + silence + wait) else panic("it's late")
    printed_in_time = drives_in(map, printed[..due].flat_map(events => events))
    on_time = rows.filter(it => it.link == row.link and it.start == row.start and not it.is_late)
    expect on_time.sum(it => it.buses)
      >= printed_in_time.count(drive => row.covers(drive) and drives.has(drive))
  }

  check_totals(rows, possible_drives_in(map, all_events))
}

// Returns the streets that are timed, of a bus that sets out slowly along e00 and e10.
fn timed_after_e10(events: [Event]) -> Text {
  published([drive("7", "e00 e10", -300, 0)] + events).map(row => row.cut(' ').0).join(" ")
}

test "one stretch is an unlikely detour only above 50 km/h, however long it lasts" {
  // It drives 1,000 m, and ends 200 m from where it began.
  expect timed_after_e10([drive("7", "e10 e20 n30 -e21 -n20 e20", 0, 71)]) == ""
  expect timed_after_e10([drive("7", "e10 e20 n30 -e21 -n20 e20", 0, 72)])
    == "e10 e20 -n20 -e21 n30"
  expect timed_after_e10([drive("7", "e10 {"e20 n30 -e21 -n20 ".repeat(3)}e20", 0, 150)]) == ""
}

test "a fast stretch is an unlikely detour only above 1.5 times the straight line" {
  // They drive 1.41 and 1.57 times as far.
  expect timed_after_e10([drive("7", "e10 n20", 0, 10)]) == "e10"
  expect timed_after_e10([drive("7", "e10 n20 n21 -e12 n12", 0, 30)]) == ""
}

test "a detour's speed is over all of its time, with any layover" {
  // It drives 1,000 m in 100 s, of which 33 s are layover.
  out = drive("7", "e10 e20 n30", 0, 90, Rest { piece: 0, length: 60s })
  expect timed_after_e10([out, drive("7", "n30 -e21 -e11 -e01", 90, 100)])
    == "e10 -e11 e20 -e21 n30"
}

test "two stretches make a detour only if they last two minutes at most, with nothing between" {
  // The first is too direct to be one, and the second too slow.
  out = drive("7", "e10 e20 n30 n31 n32", 0, 40)
  back = "n32 -e23 -e13 -e03 -n02 -n01"
  up_to_n31 = "-n02 -e03 e10 -e13 e20 -e23 n30 n31"
  expect timed_after_e10([out, drive("7", back, 40, 120)]) == ""
  expect timed_after_e10([out, drive("7", back, 40, 121)]) == "{up_to_n31} n32"

  back_later = drive("7", back, 41, 120)
  gap = Break { vehicle: "7", start: moment(40), end: moment(41), reason: :no_route }
  expect timed_after_e10([out, drive("7", "n32", 40, 41), back_later]) == "{up_to_n31} n32"
  expect timed_after_e10([out, :gap(gap), back_later]) == up_to_n31
}

test "after a detour, a bus is timed from the next street that it enters, even by a turn" {
  detour = drive("7", "e10 n20 -e11", 0, 20)
  expect timed_after_e10([detour, drive("7", "-e11", 20, 30), drive("7", "-e11 e11 e21", 30, 90)])
    == "e11"
}

test "a run is in the period in which it ended, after its streets and in the file's order" {
  events = [drive("7", "e00 e10 e20 n30", 860, 920), drive("8", "e00 e10 e20 n30", 900, 930)]
  expect published(events, ["e20", "e10 e20", "e10"]) == [
    "e10 0-900 1 in 20s",
    "#2 0-900 20s",
    "e10 900-1800 1 in 10s",
    "e20 900-1800 2 in 30s",
    "#0 900-1800 10s 20s",
    "#1 900-1800 20s 40s",
    "#2 900-1800 10s",
  ]
}

test "a late row has only its own runs" {
  var times = TravelTimes(15m)
  expect times.after([drive("7", "e00 e10 e20", 0, 40)], 900, ["e10"]).last() == "#0 0-900 20s"
  expect times.after([drive("8", "e00 e10 e20", 0, 60)], 901, ["e10"]).last() == "#0 0-900 30s late"
}

// Returns the corridor's rows, for a bus that has just driven e10 in 20 s and is halfway along e20.
fn runs_after_e10(corridor: Str, events: [Event]) -> List<Text> {
  published([drive("7", "e00 e10 e20", 0, 40)] + events, [corridor])
    .filter(row => row.starts_with("#"))
}

test "parking or a break spoils a run, and a layover is left out of it" {
  onward = drive("7", "e20 n30 n31", 1500, 1540)
  rest = Rest { piece: 0, length: 1h }
  gap = Break { vehicle: "7", start: moment(40), end: moment(1500), reason: :no_route }
  expect runs_after_e10("e10 e20 n30", [drive("7", "e20", 40, 1500, rest), onward])
    == ["#0 900-1800 60s"]
  expect runs_after_e10("e10 e20 n30", [drive("7", "e20", 40, 1500), onward]) == []
  expect runs_after_e10("e10 e20 n30", [:gap(gap), onward]) == []
}

test "a detour spoils a run, even if it's only the next stretch that shows it" {
  // The way out is too direct to be a detour by itself.
  (out, corridor) = (drive("7", "e20 n30 n31", 40, 60), each("e10 e20", "e10 e20 n30 n31"))
  expect runs_after_e10(corridor, [out, drive("7", "n31 -e22 -n21", 60, 80)]) == []
  expect runs_after_e10(corridor, [out, drive("7", "n31 -e22 -n21", 60, 150)]).size == 1
}

test "the drives on either side of a detour aren't joined into a run" {
  way_in = drive("7", "e00 e10 e20", 0, 40)
  detour = drive("7", "e20 n30 -e21 -n20", 41, 70)
  way_out = drive("7", "-n20 e20 n30", 70, 200)
  expect published([way_in, drive("7", "e20", 40, 41), detour, way_out], ["e10 e20"])
    == ["e10 0-900 1 in 20s", "e20 0-900 1 in 65s"]
}

// The bus stays put from 08:00 on. Its path takes 200 s over e10, and then goes round a block.
fn round_the_block(start: Int) -> List<Event> {
  [
    drive("7", "e00 e10 e20", start, start + 400, stayed: start),
    drive("7", "e20 n30 -e21", start + 400, start + 600, stayed: start + 400),
    drive("7", "-e21 -n20 e20", start + 600, start + 800, stayed: start + 600),
  ]
}

test "a loop in a stay isn't timed, nor any run in it, but the drives before and after it are" {
  onward = drive("7", "e20 n30 n31", 800, 880, stayed: 800)
  expect published(round_the_block(0) + [onward, drive("7", "n31 n32", 880, 900)], [
    "e10 e20", "-n20 e20", "e20 n30",
  ])
    == [
      "e10 0-900 1 in 200s",
      "e20 0-900 1 in 70s",
      "n30 0-900 1 in 40s",
      "n31 0-900 1 in 30s",
      "#2 0-900 110s",
    ]
}

test "a loop is timed if the bus has stayed put for under 30 s, or has moved on since it began" {
  lap = "e20 n30 -e21 -n20 e20"
  expect published([drive("7", lap, 100, 300, stayed: 29)]).size == 3
  expect published([drive("7", lap, 100, 300, stayed: 30)]) == []

  moved_on = drive("7", "-e21 -n20 e20", 600, 800, stayed: 100)
  expect published(round_the_block(0)[..2] + [moved_on]).size == 5
}

test "no row waits for a loop to close, and once one has, later drives go as they fall due" {
  var times = TravelTimes(15m)
  events = round_the_block(400)
  expect times.after(events[..2], 900) == ["e10 0-900 1 in 200s", "e20 0-900 1 in 150s"]
  expect times.after(events[2..] + [drive("7", "e20 n30", 1200, 1300, stayed: 1200)], 1800) == []
  expect published(round_the_block(0) + [drive("7", "e20 n30", 800, 880, stayed: 800)])
    == ["e10 0-900 1 in 200s"]
}

// One bus's run of a corridor.
data ModelRun {
  corridor: Size,
  seconds: Seconds,
  left_at: Moment,
  is_in_loop: Bool,
  is_in_doubt: Bool,
}

fn runs_in(setup: Setup, events: [Event]) -> List<ModelRun> {
  possible_runs_in(setup, events).filter(run => not run.is_in_doubt)
}

// Works out the runs from the stretches and breaks that were printed, by trying every corridor from
// every drive.
fn possible_runs_in(setup: Setup, events: [Event]) -> List<ModelRun> {
  var runs = List<ModelRun>()
  for drives in unbroken_drives_in(setup.map, events) {
    for first in 0..drives.size {
      for corridor, it in setup.corridors.all {
        along = drives[first..].first_items(it.links.size)
        if along.map(drive => drive.link) == it.links and along.all(drive => drive.may_be_timed()) {
          runs.push(ModelRun {
            corridor,
            seconds: along.sum(drive => drive.seconds),
            left_at: along[along.size - 1].left_at,
            is_in_loop: along.any(drive => drive.is_in_loop),
            is_in_doubt: along.any(drive => drive.is_in_doubt),
          })
        }
      }
    }
  }

  runs
}

fn corridor_rows_in(events: [Event]) -> List<CorridorTime> {
  events.filter_map(event => if event is :corridor_time(row) { row } else { none })
}

fn CorridorTime.covers(self, run: ModelRun) -> Bool {
  run.corridor == @corridor and @start <= run.left_at < @end
}

fn CorridorTime.adds_to(self, other: CorridorTime) -> Bool {
  other.corridor == @corridor and other.start == @start
}

test "ten mornings have runs of long corridors, so the tests that draw them aren't empty" {
  sizes = List.filled_by(10, seed => mornings.draw(seed)).flat_map(morning => {
    runs_in(morning.setup, morning.run(_ => false))
      .map(run => morning.setup.corridors.all[run.corridor].links.size)
  })

  expect sizes.count(size => size == 2) > 50 and sizes.count(size => size > 2) > 10
}

test "a corridor's rows have each run once, and nothing else" (
  seed: u32,
  lateness: mornings.Lateness?,
  may_thin: Bool,
) {
  morning = mornings.draw(seed, lateness.map(seconds => seconds * 1s) else mornings.usual_lateness)
  events = morning.run(_ => may_thin)
  var unlisted = possible_runs_in(morning.setup, events).sorted_by(run => run.is_in_doubt)
  for row in corridor_rows_in(events) {
    expect row.start.ms() % morning.setup.period.ms() == 0
    expect row.end == row.start + morning.setup.period
    for seconds in row.runs {
      at = unlisted.find_where(run => row.covers(run) and run.seconds == seconds)
        else panic("a row has a run that no bus made")
      _ = unlisted.remove(at)
    }
  }

  expect unlisted.all(run => run.is_in_doubt)
}

test "a corridor of one street gets that street's rows, at the same times" (
  seed: u32,
  lateness: mornings.Lateness,
) {
  morning = mornings.draw(seed, lateness * 1s)
  for events in morning.run_by_line(_ => false) {
    (street_rows, corridor_rows) = (rows_in(events), corridor_rows_in(events))
    for number, corridor in morning.setup.corridors.all {
      [link] = corridor.links else continue
      expect corridor_rows.filter(row => row.corridor == number).map(row => {
        CorridorTime { start, end, runs, is_late, .. } = row
        TravelTime { link, start, end, buses: runs.size, total: runs.sum(run => run), is_late }
      }) == street_rows.filter(row => row.link == link)
    }
  }
}

test "a corridor's row comes when it's due, by its last street's, and no run is late by waiting" (
  seed: u32,
  lateness: mornings.Lateness,
) {
  morning = mornings.draw(seed, lateness * 1s)
  Setup { corridors, silence, wait, .. } = morning.setup
  (printed, feed_times) = (morning.run_by_line(_ => false), morning.feed_times())
  all_runs = runs_in(morning.setup, printed.flat_map(events => events))
  var street_rows = List<TravelTime>(), rows = List<CorridorTime>()
  for line, events in printed {
    for row in corridor_rows_in(events) {
      due = feed_times.find_where(now => now >= row.end + silence + wait) else feed_times.size
      expect line >= due
      if row.is_late {
        in_time = runs_in(morning.setup, printed[..due].flat_map(earlier => earlier))
        expect rows.filter(it => it.adds_to(row) and not it.is_late).sum(it => it.runs.size)
          >= in_time.count(run => row.covers(run) and all_runs.has(run))
      } else {
        last_link = corridors.all[row.corridor].last_link()
        expect not rows.any(it => it.adds_to(row))
        expect not street_rows.any(it => it.link == last_link and it.start == row.start)
      }

      rows.push(row)
    }

    street_rows.append(rows_in(events))
  }
}

test "corridors change no other line, nor when it's printed" (
  seed: u32,
  lateness: mornings.Lateness,
) {
  morning = mornings.draw(seed, lateness * 1s)
  without = mornings.Morning {
    ..morning,
    setup: Setup { ..morning.setup, corridors: Corridors([]) },
  }

  expect morning
      .run_by_line(_ => false)
      .map(events => events.filter(it => it is not :corridor_time(_)))
    == without.run_by_line(_ => false)
}
