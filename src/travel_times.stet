// Adds up how long buses took to drive each link and corridor from end to end, for each period.
import ./events { CorridorTime, Event, TravelTime }
import ./links { Link }
import ./runs { Run }
import ./stretches { Seconds }
import ./tallies { Figures, Tallies }

// A street's row adds up its drives, and a corridor's keeps each run's time.
type Totals { buses: Size = 0, seconds: Seconds = 0 }
type RunTimes { runs: List<Seconds> = [] }

Totals is Figures {
  fn empty() -> Totals { Totals {} }

  fn add(edit self, seconds: Seconds) {
    @buses += 1
    @seconds += seconds
  }
}

RunTimes is Figures {
  fn empty() -> RunTimes { RunTimes {} }
  fn add(edit self, seconds: Seconds) { @runs.push(seconds) }
}

type Period {
  streets: Tallies<Link, Totals> = Tallies.new(),
  corridors: Tallies<Size, RunTimes> = Tallies.new(),
}
  claim every link, tally in @streets.rows {
    is_believable(link, tally.figures.buses, tally.figures.seconds)
  }

// The buses' mean time is at most 20 minutes, or else at most 7.2 ms a centimeter, which is 5 km/h.
pub spec fn is_believable(link: Link, buses: Int, total: Seconds) -> Bool {
  total.units * 10 <= buses * max(12_000_000, link.length() * 72)
}

// One bus's time on the whole of a link, and the runs that it completes, which count just if it
// does.
pub type Timing { link: Link, seconds: Seconds, runs: List<Run>, period_end: Moment }
  claim is_believable(@link, 1, @seconds)

pub fn Timing.is_due(self, until: Moment) -> Bool { @period_end <= until }

pub type TravelTimes {
  period: Duration where it > 0s,
  periods: Map<Moment, Period> = Map(),    // by when they end
  on_time_after: Moment = Moment.epoch(),  // A period that ended by then is late.
}

pub fn TravelTimes.new(period: Duration) -> TravelTimes {
  require period > 0s

  TravelTimes { period }
}

// Makes the rows of a drive and its runs wait until the result is passed to `decide`. They're those
// of the period in which the bus left the link.
pub fn TravelTimes.hold(
  edit self,
  link: Link,
  seconds: Seconds,
  take runs: List<Run>,
  left_at: Moment,
) -> Timing {
  proved require is_believable(link, 1, seconds)

  period_end = left_at.round_down(@period) + @period
  is_late = period_end <= @on_time_after
  edit period = @periods.get_or_insert(period_end, Period {})
  period.streets.hold(link, is_late)
  for run in runs { period.corridors.hold(run.corridor, is_late) }
  Timing { link, seconds, runs, period_end }
}

pub fn TravelTimes.decide(edit self, timing: Timing, is_timed: Bool) {
  edit period = @periods[timing.period_end]
  period.streets.decide(timing.link, timing.seconds, is_timed)
  for run in timing.runs { period.corridors.decide(run.corridor, run.seconds, is_timed) }
}

// From now on, a drive is late if its period ended by `until`.
pub fn TravelTimes.mark_due(edit self, until: Moment) {
  @on_time_after = max(@on_time_after, until)
}

// Reports the periods that ended by `until`, and forgets them, but for the rows that have to wait.
pub fn TravelTimes.publish(edit self, until: Moment, edit events: List<Event>) {
  claim (old events).is_prefix_of(events)
  claim every event in events[(old events).size..] {
    event is :corridor_time(_)
      or (event is :travel_time(row) and is_believable(row.link, row.buses, row.total))
  }

  for end in @periods.keys().filter(end => end <= until).sorted() {
    var period = @periods.swap_remove(end) else panic("it was just listed")
    start = end - @period
    @mark_due(end)
    for (link, tally) in period.streets.take_decided(link => link.id()) {
      (buses, total, is_late) = (tally.figures.buses, tally.figures.seconds, tally.is_late)
      if buses > 0 {
        events.push(:travel_time(TravelTime { link, start, end, buses, total, is_late }))
      }
    }

    for (corridor, tally) in period.corridors.take_decided(number => number) {
      (runs, is_late) = (tally.figures.runs.sorted(), tally.is_late)
      if runs.size > 0 {
        events.push(:corridor_time(CorridorTime { corridor, start, end, runs, is_late }))
      }
    }

    if period.streets.rows.size + period.corridors.rows.size > 0 { @periods[end] = period }
  }
}

// Every trip has to be closed first, so that no drive is undecided.
pub fn TravelTimes.publish_all(edit self, edit events: List<Event>) {
  last_end = @periods.keys().max() else return
  @publish(last_end, edit events)
}
