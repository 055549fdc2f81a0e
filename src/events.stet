// All that the worker has to report.
import ./links { Link }
import ./matcher { BreakReason }
import ./stretches { Seconds, Stretch }

pub type Event =
  | stretch(vehicle: Text, Stretch)
  | gap(Break)
  | trip_closed(ClosedTrip)
  | travel_time(TravelTime)
  | rejected(line: Size, Rejection)

pub data Break { vehicle: Text, start: Moment, end: Moment, reason: BreakReason }

pub data ClosedTrip {
  vehicle: Text,
  start: Moment,
  end: Moment,
  points: Size,
  thinned: Size,
  reason: CloseReason,
}

pub type CloseReason = silence | shutdown

// The buses that drove the whole of a link, and left it between `start` and `end`.
pub data TravelTime {
  link: Link,
  start: Moment,
  end: Moment,
  buses: Size where it > 0,
  total: Seconds,
  is_late: Bool,  // The period was published before, and these buses are to be added to it.
}

// Why a line of input wasn't used.
pub type Rejection = bad_line | bad_time | future_time | bad_position | out_of_order
