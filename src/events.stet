// All that the worker has to report.
import ./links { Link }
import ./matcher { BreakReason }
import ./stretches { Seconds, Stretch }

pub type Event =
  | stretch(vehicle: Text, Stretch)
  | gap(Break)
  | trip_closed(ClosedTrip)
  | travel_time(TravelTime)
  | corridor_time(CorridorTime)
  | rejected(line: Size, Rejection)

pub data Break { vehicle: Text, start: Moment, end: Moment, reason: BreakReason }

pub data ClosedTrip {
  vehicle: Text,
  start: Moment,
  end: Moment,
  points: Size,
  thinned: Size,
  reason: CloseReason,
}

pub type CloseReason = silence | shutdown

// The buses that drove the whole of a link, and left it between `start` and `end`.
pub data TravelTime {
  link: Link,
  start: Moment,
  end: Moment,
  buses: Size where it > 0,
  total: Seconds,
  is_late: Bool,  // The period was published before, and these buses are to be added to it.
}

// The runs of a corridor that ended between `start` and `end`.
pub data CorridorTime {
  corridor: Size,
  start: Moment,
  end: Moment,
  runs: List<Seconds> where it.size > 0 and it.is_sorted(),
  is_late: Bool,
}

// Why a line of input wasn't used.
pub type Rejection = bad_line | bad_time | future_time | bad_position | out_of_order

// Returns the times of the two points, if the event is one of this bus's stretches or breaks.
pub spec fn Event.span(self, bus: Str) -> (Moment, Moment)? {
  match self {
    :stretch(vehicle, stretch) if vehicle == bus => (stretch.start, stretch.end)
    :gap(gap) if gap.vehicle == bus => (gap.start, gap.end)
    else => none
  }
}

// The events are the trip's stretches and breaks, in order, with no moment left out or repeated.
pub spec fn covers(events: [Event], trip: ClosedTrip) -> Bool {
  if events.size == 0 { return trip.start == trip.end }

  every i, event in events {
    event.span(trip.vehicle) is some((start, end))
      and start < end
      and (i > 0 or start == trip.start)
      and if i + 1 < events.size {
        events[i + 1].span(trip.vehicle) is some((next_start, _)) and next_start == end
      } else {
        end == trip.end
      }
  }
}
