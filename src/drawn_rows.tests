// Checks the rows of drawn mornings against the model in drive_model.tests, and when they come out.
import ./drive_model {
  Drive, Run, all_whole_drives, drives_that_may_count, drives_that_must_count, runs_that_may_count,
  runs_that_must_count,
}
import ./events { CorridorTime, Event, TravelTime }
import ./mornings
import ./runs { Corridors }
import ./setup { Setup }

fn rows_in(events: [Event]) -> List<TravelTime> {
  events.filter_map(event => if event is :travel_time(row) { row } else { none })
}

fn TravelTime.covers(self, drive: Drive) -> Bool {
  drive.link == @link and @start <= drive.left_at < @end
}

test "ten mornings have drives in unlikely detours, so the tests that draw them aren't empty" {
  drives = List
    .filled_by(10, seed => mornings.draw(seed))
    .flat_map(morning => all_whole_drives(morning.setup.map, morning.run(_ => false)))
  expect 20 < drives.count(drive => drive.is_in_detour) < drives.size / 2
}

test "the travel times add up the stretches that were printed" (seed: u32, may_thin: Bool) {
  morning = mornings.draw(seed)
  Setup { map, period, .. } = morning.setup
  events = morning.run(_ => may_thin)
  for at, event in events {
    :travel_time(row) = event else continue
    expect row.start.ms() % period.ms() == 0 and row.end == row.start + period

    // With the earlier rows for its street and period, it has just the drives printed so far.
    drives = drives_that_may_count(map, events[..at]).filter(drive => row.covers(drive))
    rows = rows_in(events[..at + 1]).filter(it => it.link == row.link and it.start == row.start)
    check_totals(rows, drives)
  }

  check_totals(rows_in(events), drives_that_may_count(map, events))
}

// The rows add up just these drives, but may leave out any that are in doubt.
fn check_totals(rows: [TravelTime], drives: [Drive]) {
  sure = drives.filter(drive => not drive.is_in_doubt)
  expect sure.size <= rows.sum(row => row.buses) <= drives.size
  expect sure.sum(drive => drive.seconds.units)
    <= rows.sum(row => row.total.units)
    <= drives.sum(drive => drive.seconds.units)
}

test "if no row is due before the feed ends, just the drives in loops are left out too" (
  seed: u32,
  may_thin: Bool,
) {
  var morning = mornings.draw(seed)
  morning.setup.period = 24h
  events = morning.run(_ => may_thin)
  drives = drives_that_may_count(morning.setup.map, events).filter(drive => not drive.is_in_loop)
  for row in rows_in(events) {
    covered = drives.filter(drive => row.covers(drive))
    expect row.buses == covered.size and row.total == covered.sum(drive => drive.seconds)
  }

  expect rows_in(events).sum(row => row.buses) == drives.size

  runs = runs_that_may_count(morning.setup, events).filter(run => not run.is_in_loop)
  expect corridor_rows_in(events).flat_map(row => row.runs.map(run => (row.corridor, run))).sorted()
    == runs.map(run => (run.corridor, run.seconds)).sorted()
}

test "a hundred mornings have drives in loops, though few drives are in doubt" {
  drives = List
    .filled_by(100, seed => mornings.draw(seed))
    .flat_map(morning => all_whole_drives(morning.setup.map, morning.run(_ => false)))
  expect drives.count(drive => drive.is_in_loop) > 20
  expect drives.count(drive => drive.is_in_doubt) < drives.size / 10
}

test "a period is published when its time comes, and only what's heard of later is late" (
  seed: u32,
) {
  morning = mornings.draw(seed)
  Setup { map, silence, wait, .. } = morning.setup
  delay = silence + wait
  (printed, feed_times) = (morning.run_by_line(_ => false), morning.feed_times())
  all_events = printed.flat_map(events => events)
  (drives, whole_drives) =
    (drives_that_may_count(map, all_events), all_whole_drives(map, all_events))
  var published = List<TravelTime>()
  for line, events in printed {
    so_far = feed_times.first_items(line + 1)
    for row in rows_in(events) {
      is_due = so_far.any(now => now >= row.end + delay)
      expect is_due or line == feed_times.size
      if row.is_late {
        expect is_due and drives.any(drive => row.covers(drive) and drive.bus == mornings.late_bus)
      } else {
        // A row may have to wait for the second half of a detour, which ends within two minutes.
        // With the default options, that's never past its time unless a bus is heard late.
        decided = whole_drives.filter(drive => row.covers(drive)).map(drive => {
          lateness = if drive.bus == mornings.late_bus { mornings.usual_lateness } else { 0s }
          drive.left_at + 2m + max(wait, silence) + lateness
        })

        // The limits are looked at every 5 s.
        deadline = max(row.end + delay, decided.max() else panic("a row has a drive"))
        expect feed_times[..line].all(now => now < deadline + 5s)
        may_wait = deadline > row.end + delay
        expect not published.any(
          it => it.start == row.start and (it.link == row.link or not may_wait)
        )
      }
    }

    published.append(rows_in(events))
  }
}

test "no drive becomes late by waiting for the next stretch, however late its bus is heard" (
  seed: u32,
  lateness: mornings.Lateness,
  may_thin: Bool,
) {
  morning = mornings.draw(seed, lateness * 1s)
  Setup { map, silence, wait, .. } = morning.setup
  (printed, feed_times) = (morning.run_by_line(_ => may_thin), morning.feed_times())
  all_events = printed.flat_map(events => events)
  (drives, rows) = (drives_that_must_count(map, all_events), rows_in(all_events))
  for row in rows {
    if not row.is_late { continue }

    due = feed_times.find_where(now => now >= row.end + silence + wait) else panic("it's late")
    printed_in_time = drives_that_must_count(map, printed[..due].flat_map(events => events))
    on_time = rows.filter(it => it.link == row.link and it.start == row.start and not it.is_late)
    expect on_time.sum(it => it.buses)
      >= printed_in_time.count(drive => row.covers(drive) and drives.has(drive))
  }

  check_totals(rows, drives_that_may_count(map, all_events))
}

fn corridor_rows_in(events: [Event]) -> List<CorridorTime> {
  events.filter_map(event => if event is :corridor_time(row) { row } else { none })
}

fn CorridorTime.covers(self, run: Run) -> Bool {
  run.corridor == @corridor and @start <= run.left_at < @end
}

fn CorridorTime.adds_to(self, other: CorridorTime) -> Bool {
  other.corridor == @corridor and other.start == @start
}

test "ten mornings have runs of long corridors, so the tests that draw them aren't empty" {
  sizes = List.filled_by(10, seed => mornings.draw(seed)).flat_map(morning => {
    runs_that_must_count(morning.setup, morning.run(_ => false))
      .map(run => morning.setup.corridors.all[run.corridor].links.size)
  })

  expect sizes.count(size => size == 2) > 50 and sizes.count(size => size > 2) > 10
}

test "a corridor's rows have each run once, and nothing else" (
  seed: u32,
  lateness: mornings.Lateness?,
  may_thin: Bool,
) {
  morning = mornings.draw(seed, lateness.map(seconds => seconds * 1s) else mornings.usual_lateness)
  events = morning.run(_ => may_thin)
  var unlisted = runs_that_may_count(morning.setup, events).sorted_by(run => run.is_in_doubt)
  for row in corridor_rows_in(events) {
    expect row.start.ms() % morning.setup.period.ms() == 0
    expect row.end == row.start + morning.setup.period
    for seconds in row.runs {
      at = unlisted.find_where(run => row.covers(run) and run.seconds == seconds)
        else panic("a row has a run that no bus made")
      _ = unlisted.remove(at)
    }
  }

  expect unlisted.all(run => run.is_in_doubt)
}

test "a corridor of one street gets that street's rows, at the same times" (
  seed: u32,
  lateness: mornings.Lateness,
) {
  morning = mornings.draw(seed, lateness * 1s)
  for events in morning.run_by_line(_ => false) {
    (street_rows, corridor_rows) = (rows_in(events), corridor_rows_in(events))
    for number, corridor in morning.setup.corridors.all {
      [link] = corridor.links else continue
      expect corridor_rows.filter(row => row.corridor == number).map(row => {
        CorridorTime { start, end, runs, is_late, .. } = row
        TravelTime { link, start, end, buses: runs.size, total: runs.sum(run => run), is_late }
      }) == street_rows.filter(row => row.link == link)
    }
  }
}

test "a corridor's row comes when it's due, by its last street's, and no run is late by waiting" (
  seed: u32,
  lateness: mornings.Lateness,
) {
  morning = mornings.draw(seed, lateness * 1s)
  Setup { corridors, silence, wait, .. } = morning.setup
  (printed, feed_times) = (morning.run_by_line(_ => false), morning.feed_times())
  all_runs = runs_that_must_count(morning.setup, printed.flat_map(events => events))
  var street_rows = List<TravelTime>(), rows = List<CorridorTime>()
  for line, events in printed {
    for row in corridor_rows_in(events) {
      due = feed_times.find_where(now => now >= row.end + silence + wait) else feed_times.size
      expect line >= due
      if row.is_late {
        in_time = runs_that_must_count(morning.setup, printed[..due].flat_map(earlier => earlier))
        expect rows.filter(it => it.adds_to(row) and not it.is_late).sum(it => it.runs.size)
          >= in_time.count(run => row.covers(run) and all_runs.has(run))
      } else {
        last_link = corridors.all[row.corridor].last_link()
        expect not rows.any(it => it.adds_to(row))
        expect not street_rows.any(it => it.link == last_link and it.start == row.start)
      }

      rows.push(row)
    }

    street_rows.append(rows_in(events))
  }
}

test "corridors change no other line, nor when it's printed" (
  seed: u32,
  lateness: mornings.Lateness,
) {
  morning = mornings.draw(seed, lateness * 1s)
  without = mornings.Morning {
    ..morning,
    setup: Setup { ..morning.setup, corridors: Corridors([]) },
  }

  expect morning
      .run_by_line(_ => false)
      .map(events => events.filter(it => it is not :corridor_time(_)))
    == without.run_by_line(_ => false)
}
