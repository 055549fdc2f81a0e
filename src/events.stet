// All that the worker has to report.
import ./matcher { BreakReason }
import ./stretches { Stretch }

pub type Event =
  | stretch(vehicle: Text, Stretch)
  | gap(Break)
  | trip_closed(ClosedTrip)
  | rejected(line: Size, Rejection)

pub data Break { vehicle: Text, start: Moment, end: Moment, reason: BreakReason }

pub data ClosedTrip { vehicle: Text, start: Moment, end: Moment, points: Size, reason: CloseReason }

pub type CloseReason = silence | shutdown

// Why a line of input wasn't used.
pub type Rejection = bad_line | bad_time | future_time | bad_position | out_of_order
