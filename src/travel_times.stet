// Adds up how long buses took to drive each link from end to end, for each period.
import ./events { Event, TravelTime }
import ./links { Link }
import ./stretches { Seconds, Stretch }

type Tally { buses: Size = 0, total: Seconds = 0 }

type Period { is_late: Bool, tallies: Map<Link, Tally> = Map() }
  claim every link, tally in @tallies { is_believable(link, tally.buses, tally.total) }

// The buses' mean time is at most 20 minutes, or else at most 7.2 ms a centimeter, which is 5 km/h.
spec fn is_believable(link: Link, buses: Int, total: Seconds) -> Bool {
  total.units * 10 <= buses * max(12_000_000, link.length() * 72)
}

pub type TravelTimes {
  period: Duration where it > 0s,
  // How long each bus has driven on its current link, if it was seen to enter at the link's start.
  on_link: Map<Text, Seconds> = Map(),
  periods: Map<Moment, Period> = Map(),    // by when they begin
  on_time_after: Moment = Moment.epoch(),  // A period that ended by then is late.
}

pub fn TravelTimes.new(period: Duration) -> TravelTimes {
  require period > 0s

  TravelTimes { period }
}

// Each bus's events have to be recorded in order.
pub fn TravelTimes.record(edit self, event: Event) {
  match event {
    :stretch(vehicle, stretch) => @follow(vehicle, stretch)
    :gap(gap) => _ = @on_link.swap_remove(gap.vehicle)
    :trip_closed(trip) => _ = @on_link.swap_remove(trip.vehicle)
    :rejected(_, _) | :travel_time(_) => {}
  }
}

fn TravelTimes.follow(edit self, vehicle: Str, stretch: Stretch) {
  var driven: Seconds? = @on_link.get(vehicle), clock = stretch.start
  for number, share in stretch.shares {
    driven = driven.map(seconds => seconds + share.driving)
    clock += (share.driving + share.layover).units * 1ms

    has_left_link = number < stretch.shares.size - 1
    if has_left_link {
      if driven is some(seconds) { @count(share.piece.link, seconds, left_at: clock) }

      // Which way a bus faced on its first street may have been a guess, which a turn puts right.
      may_be_put_right =
        driven is none and stretch.shares[number + 1].piece.link.is_reverse_of(share.piece.link)
      driven = if may_be_put_right { none } else { 0 }
    }
  }

  if driven is some(seconds) { @on_link[vehicle] = seconds }
}

fn TravelTimes.count(edit self, link: Link, seconds: Seconds, left_at: Moment) {
  if is_parked(link, seconds) { return }

  start = left_at.round_down(@period)
  is_late = start + @period <= @on_time_after
  edit tally =
    @periods.get_or_insert(start, Period { is_late }).tallies.get_or_insert(link, Tally {})
  tally.buses += 1
  tally.total += seconds
}

// The drive took over 20 minutes, and was slower than 5 km/h. 1 cm/ms is 36 km/h.
fn is_parked(link: Link, driving: Seconds) -> Bool {
  driving > 20 * 60 and link.length() * 36 < driving.units * 5
}

// From now on, a drive is late if its period ended by `until`.
pub fn TravelTimes.mark_due(edit self, until: Moment) {
  @on_time_after = max(@on_time_after, until)
}

// Reports the periods that ended by `until`, and forgets them.
pub fn TravelTimes.publish(edit self, until: Moment, edit events: List<Event>) {
  claim (old events).is_prefix_of(events)
  claim every event in events[(old events).size..] {
    event is :travel_time(row) and is_believable(row.link, row.buses, row.total)
  }

  for start in @periods.keys().filter(start => start + @period <= until).sorted() {
    Period { is_late, tallies } = @periods.swap_remove(start) else panic("it was just listed")
    end = start + @period
    @mark_due(end)
    for entry in tallies.entry_list().sorted_by(entry => entry.key.id()) {
      (link, buses, total) = (entry.key, entry.value.buses, entry.value.total)
      events.push(:travel_time(TravelTime { link, start, end, buses, total, is_late }))
    }
  }
}

pub fn TravelTimes.publish_all(edit self, edit events: List<Event>) {
  last_start = @periods.keys().max() else return
  @publish(last_start + @period, edit events)
}
