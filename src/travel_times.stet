// Adds up how long buses took to drive each link and corridor from end to end, for each period.
import ./detours { Passage }
import ./events { CorridorTime, Event, TravelTime }
import ./links { Link }
import ./runs { Run, Streak }
import ./setup { Setup }
import ./stretches { Seconds, Stretch }
import ./tallies { Figures, Tallies }

// A loop is only taken for noise once the bus has stayed put this long. Any one point is a stay.
const min_stay = 30s

// A street's row adds up its drives, and a corridor's keeps each run's time.
type Totals { buses: Size = 0, seconds: Seconds = 0 }
type RunTimes { runs: List<Seconds> = [] }

Totals is Figures {
  fn add(edit self, seconds: Seconds) {
    @buses += 1
    @seconds += seconds
  }
}

RunTimes is Figures {
  fn add(edit self, seconds: Seconds) { @runs.push(seconds) }
}

type Period { streets: Tallies<Link, Totals>, corridors: Tallies<Size, RunTimes> }
  claim every link, tally in @streets.rows {
    is_believable(link, tally.figures.buses, tally.figures.seconds)
  }

fn Period.new() -> Period {
  Period { streets: Tallies(Totals {}), corridors: Tallies(RunTimes {}) }
}

// The buses' mean time is at most 20 minutes, or else at most 7.2 ms a centimeter, which is 5 km/h.
spec fn is_believable(link: Link, buses: Int, total: Seconds) -> Bool {
  total.units * 10 <= buses * max(12_000_000, link.length() * 72)
}

// One bus's time on the whole of a link, and the runs that it completes, which count just if it
// does. When a held drive is dropped, so are those after it, and the bus's streak ends.
type HeldDrive {
  link: Link,
  seconds: Seconds,
  period_start: Moment,
  runs: List<Run>,
  stretch_start: Moment,  // of the stretch in which it ended
  number: Size,           // its place among its stay's links
}
  claim is_believable(@link, 1, @seconds)

// The links that a bus's path has been on since its points began to stay put, with each loop taken
// out. `looped_from` is the earliest place among them at which one began.
type Stay { start: Moment, links: List<Link>, looped_from: Size? = none }

fn Stay.new(stretch: Stretch) -> Stay {
  Stay { start: stretch.stay_start, links: [stretch.shares[0].piece.link] }
}

// What's known of a bus since its trip's start or its last break.
type Bus {
  // How long it has driven on its current link, if it was seen to enter at the link's start.
  driven: Seconds? = none,
  is_in_detour: Bool = false,  // Some of its drive on that link is in an unlikely detour.
  last: Passage? = none,       // Its next stretch may show that this one is in a detour.
  stay: Stay,                  // the one in which it last passed a junction
  // The drives that ended in that stay, in order, which a detour or a loop may yet drop.
  undecided: List<HeldDrive> = [],
  streak: Streak = Streak.new(),
}

pub type TravelTimes {
  period: Duration where it > 0s,
  buses: Map<Text, Bus> = Map(),
  periods: Map<Moment, Period> = Map(),    // by when they begin
  on_time_after: Moment = Moment.epoch(),  // A period that ended by then is late.
}

pub fn TravelTimes.new(period: Duration) -> TravelTimes {
  require period > 0s

  TravelTimes { period }
}

// Each bus's events have to be recorded in order.
pub fn TravelTimes.record(edit self, setup: Setup, event: Event) {
  match event {
    :stretch(vehicle, stretch) => @follow(setup, vehicle, stretch)
    :gap(gap) => @forget(gap.vehicle)
    :trip_closed(trip) => @forget(trip.vehicle)
    :rejected(_, _) | :travel_time(_) | :corridor_time(_) => {}
  }
}

fn TravelTimes.forget(edit self, vehicle: Str) {
  var bus = @buses.swap_remove(vehicle) else return
  bus.count(edit @periods, _ => true)
}

fn TravelTimes.follow(edit self, setup: Setup, vehicle: Str, stretch: Stretch) {
  Setup { map, corridors, .. } = setup
  edit bus = @buses.get_or_insert_by(vehicle, () => Bus { stay: Stay(stretch) })
  passage = Passage.of(stretch)
  is_unlikely_pair =
    bus.last is some(last) and passage is some(next) and last.is_unlikely_with(map, next)
  is_detour = is_unlikely_pair or passage?.is_unlikely(map) == true
  last_start = bus.last?.start
  if is_unlikely_pair {
    bus.drop(edit @periods, drive => drive.stretch_start == last_start)
  }

  bus.last = passage
  if is_detour { bus.is_in_detour = true }

  // Thinning and joining change the other stretches, so those mustn't decide anything.
  if passage is not none and stretch.stay_start != bus.stay.start {
    bus.count(edit @periods, _ => true)
    bus.stay = Stay(stretch)
  }

  var clock = stretch.start
  for number, share in stretch.shares {
    bus.driven = bus.driven.map(seconds => seconds + share.driving)
    clock += (share.driving + share.layover).units * 1ms

    has_left_link = number < stretch.shares.size - 1
    if has_left_link {
      link = share.piece.link
      if bus.driven is some(seconds) and not bus.is_in_detour and not is_parked(link, seconds) {
        runs = bus.streak.add(corridors, link, seconds)
        drive = HeldDrive {
          link,
          seconds,
          period_start: clock.round_down(@period),
          runs,
          stretch_start: stretch.start,
          number: bus.stay.links.size - 1,
        }

        is_late = drive.period_start + @period <= @on_time_after
        bus.hold(edit @periods, drive, is_late)
      } else {
        bus.streak.end()
      }

      // Which way a bus faced on its first road may have been a guess, which a turn puts right.
      next_link = stretch.shares[number + 1].piece.link
      may_be_put_right = bus.driven is none and next_link.is_reverse_of(link)
      bus.driven = if may_be_put_right { none } else { 0 }
      bus.is_in_detour = is_detour
      if stretch.start - stretch.stay_start >= min_stay { bus.drop_loop(edit @periods, next_link) }
      bus.stay.links.push(next_link)
    }
  }
}

// A bus that stays put is going nowhere if its path comes round to the same link again.
fn Bus.drop_loop(edit self, edit periods: Map<Moment, Period>, entered: Link) {
  first = @stay.links.find(entered) else return
  @drop(edit periods, drive => drive.number >= first)
  @stay.links.truncate(first)
  @stay.looped_from = min(first, @stay.looped_from else first)
}

fn Bus.hold(edit self, edit periods: Map<Moment, Period>, take drive: HeldDrive, is_late: Bool) {
  edit period = periods.get_or_insert_by(drive.period_start, () => Period.new())
  period.streets.hold(drive.link, is_late)
  for run in drive.runs { period.corridors.hold(run.corridor, is_late) }
  @undecided.push(drive)
}

// Counts the held drives, up to the first that doesn't pass the test.
fn Bus.count(edit self, edit periods: Map<Moment, Period>, passes: fn(HeldDrive) -> Bool) {
  end = @undecided.find_where(drive => not passes(drive)) else @undecided.size
  for drive in @undecided[..end] { drive.decide(edit periods, is_timed: true) }
  @undecided.remove_range(0, end)
}

// Drops the held drives, from the first that passes the test.
fn Bus.drop(edit self, edit periods: Map<Moment, Period>, passes: fn(HeldDrive) -> Bool) {
  start = @undecided.find_where(passes) else @undecided.size
  for drive in @undecided[start..] { drive.decide(edit periods, is_timed: false) }
  @undecided.truncate(start)
  @streak.end()
}

fn HeldDrive.decide(self, edit periods: Map<Moment, Period>, is_timed: Bool) {
  edit period = periods[@period_start]
  period.streets.decide(@link, @seconds, is_timed)
  for run in @runs { period.corridors.decide(run.corridor, run.seconds, is_timed) }
}

// The drive took over 20 minutes, and was slower than 5 km/h. 1 cm/ms is 36 km/h.
fn is_parked(link: Link, driving: Seconds) -> Bool {
  driving > 20 * 60 and link.length() * 36 < driving.units * 5
}

// From now on, a drive is late if its period ended by `until`.
pub fn TravelTimes.mark_due(edit self, until: Moment) {
  @on_time_after = max(@on_time_after, until)
}

// Decides the drives whose periods ended by `until`, so that their rows wait for nothing but a next
// stretch that may show a detour.
pub fn TravelTimes.settle(edit self, until: Moment, may_pass_junction_by: fn(Str, Moment) -> Bool) {
  due = until - @period
  for vehicle, edit bus in @buses {
    if not (bus.undecided.first() is some(oldest) and oldest.period_start <= due) { continue }

    // These are likely to be in the next loop, which there's no time to wait for.
    if bus.stay.looped_from is some(first)
        and bus.undecided.any(drive => drive.number >= first and drive.period_start <= due) {
      bus.drop(edit @periods, drive => drive.number >= first)
    }

    last = bus.last
    may_be_detour = last is some(it) and may_pass_junction_by(vehicle, it.pair_deadline())
    bus.count(edit @periods, drive => {
      drive.period_start <= due and not (may_be_detour and drive.stretch_start == last?.start)
    })
  }
}

// Reports the periods that ended by `until`, and forgets them, but for the rows that have to wait.
pub fn TravelTimes.publish(edit self, until: Moment, edit events: List<Event>) {
  claim (old events).is_prefix_of(events)
  claim every event in events[(old events).size..] {
    event is :corridor_time(_)
      or (event is :travel_time(row) and is_believable(row.link, row.buses, row.total))
  }

  for start in @periods.keys().filter(start => start + @period <= until).sorted() {
    var period = @periods.swap_remove(start) else panic("it was just listed")
    end = start + @period
    @mark_due(end)
    for (link, tally) in period.streets.take_decided(link => link.id()) {
      (buses, total, is_late) = (tally.figures.buses, tally.figures.seconds, tally.is_late)
      if buses > 0 {
        events.push(:travel_time(TravelTime { link, start, end, buses, total, is_late }))
      }
    }

    for (corridor, tally) in period.corridors.take_decided(number => number) {
      (runs, is_late) = (tally.figures.runs.sorted(), tally.is_late)
      if runs.size > 0 {
        events.push(:corridor_time(CorridorTime { corridor, start, end, runs, is_late }))
      }
    }

    if period.streets.rows.size + period.corridors.rows.size > 0 { @periods[start] = period }
  }
}

// Every trip has to be closed first, so that no drive is undecided.
pub fn TravelTimes.publish_all(edit self, edit events: List<Event>) {
  last_start = @periods.keys().max() else return
  @publish(last_start + @period, edit events)
}
