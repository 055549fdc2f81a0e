// Shares the time between two points among the streets that a bus drove, and any layover.
import ./routes { Piece, Route }

pub type Seconds = Decimal(3)

// On the way into or out of a layover, nothing shows when the bus stopped or started. It's taken to
// have driven at this speed, in centimeters a second, which is 25 km/h.
const layover_approach_speed = 700

// How long a bus rested within a layover's window, and on which of its route's pieces.
pub data Rest { piece: Size, length: Duration }

// The time that a bus spent on one piece of its route.
pub data Share { piece: Piece, driving: Seconds, layover: Seconds }

// A committed route between two points.
pub type Stretch {
  pub readonly start: Moment,
  pub readonly end: Moment,
  pub readonly shares: List<Share>,
  pub readonly stay_start: Moment,  // of the stay that its first point is in
}
  claim @start < @end

  // The seconds add up to the time between the points.
  claim @shares.sum(share => share.driving.units + share.layover.units) == @end.ms() - @start.ms()
  claim every share in @shares { share.driving >= 0 and share.layover >= 0 }

// Gives the layover the part of its scheduled time that the driving didn't need, and divides the
// rest of the time by distance.
pub fn Stretch.new(
  route: Route,
  start: Moment,
  end: Moment,
  rest: Rest?,
  stay_start: Moment? = none,  // none if its first point begins a stay
) -> Stretch {
  require start < end
  require if rest is some(it) { it.piece < route.links.size and it.length >= 0s }
  claim result.start == start and result.end == end
  claim result.shares.map(share => share.piece) == route.pieces()

  // No more time is left out than was scheduled, and a bus that stands still leaves out all of it.
  spec scheduled = (rest?.length else 0s).ms()
  claim result.shares.sum(share => share.layover.units) <= scheduled
  claim if route.pieces().map(piece => piece.length()).sum() == 0 {
    result.shares.sum(share => share.layover.units) == min(scheduled, end.ms() - start.ms())
  }

  pieces = route.pieces()
  lengths = pieces.map(piece => piece.length())
  elapsed = end.ms() - start.ms()
  layover = ms_to_leave_out(rest?.length else 0s, elapsed, lengths.sum())
  driving = divide(elapsed - layover, lengths)

  var shares = List<Share>()
  for number, piece in pieces {
    invariant shares.map(share => share.piece) == pieces[..number]
    invariant shares.sum(share => share.driving.units + share.layover.units)
      == driving[..number].sum()
    invariant every share in shares { share.driving >= 0 and share.layover == 0 }

    shares.push(Share { piece, driving: Seconds.units(driving[number]), layover: 0 })
  }

  if rest is some(it) { shares[it.piece].layover = Seconds.units(layover) }
  Stretch { start, end, shares, stay_start: stay_start else start }
}

pub fn Stretch.passes_junction(self) -> Bool { @shares.size > 1 }

// The bus stayed at one place on one link.
pub fn Stretch.is_still(self) -> Bool { @shares is [only] and only.piece.from == only.piece.to }

// Both are still, and `next` begins when and where this one ends.
pub fn Stretch.can_join(self, next: Stretch) -> Bool {
  @is_still()
    and next.is_still()
    and next.start == @end
    and next.shares[0].piece == @shares[0].piece
}

pub fn Stretch.join(edit self, next: Stretch) {
  require @can_join(next)

  @shares[0].driving += next.shares[0].driving
  @shares[0].layover += next.shares[0].layover
  @end = next.end
}

fn ms_to_leave_out(scheduled: Duration, elapsed_ms: Size, length: Size) -> Int {
  min(scheduled.ms(), spare_ms(elapsed_ms, length))
}

// Returns how much of the time between two points a bus could have spent at rest.
pub fn spare_time(route: Route, start: Moment, end: Moment) -> Duration {
  spare_ms(end.ms() - start.ms(), route.length()) * 1ms
}

fn spare_ms(elapsed_ms: Size, length: Size) -> Int {
  needed_for_driving = length * 1000 / layover_approach_speed
  max(elapsed_ms - needed_for_driving, 0)
}

// Divides `total` in proportion to the lengths. If the bus didn't move, the first piece has it all.
fn divide(total: Size, lengths: [Size]) -> List<Size> {
  require lengths.size > 0
  claim result.size == lengths.size and result.sum() == total

  var parts = List<Size>(), time_left = total, length_left = lengths.sum()
  for length in lengths {
    part = if length == length_left { time_left } else { time_left * length / length_left }
    parts.push(part)
    time_left -= part
    length_left -= length
  }

  parts
}
