// What a path has to show for a bus to get a layover. Only claims use this, and it shares no
// numbers with the code that finds rests. Distances are in centimeters.
import ./matcher { Leg }

pub spec fn distance(leg: Leg) -> Int {
  if leg.course is :drive(route) { route.exact_length() } else { 0 }
}

// The legs have no break, take a minute or more, and cover no more than 1 m a second.
pub spec fn is_rest(legs: [Frozen<Leg>]) -> Bool {
  if legs.size == 0 { return false }

  elapsed = legs[legs.size - 1].end - legs[0].start
  elapsed >= 60s
    and legs.sum(leg => distance(leg)) * 10 <= elapsed.ms()
    and every leg in legs { leg.course is :drive(_) }
}

// One of the two points of `path[at]` is in a rest, which may begin or end with that point.
pub spec fn touches_rest(path: [Frozen<Leg>], at: Int) -> Bool {
  any from in 0..path.size {
    any to in from..path.size + 1 { from <= at + 1 and at <= to and is_rest(path[from..to]) }
  }
}

// No later leg can take a rest back.
pub proof fn rest_stands(path: [Frozen<Leg>], longer: [Frozen<Leg>], at: Int) {
  claim if path.is_prefix_of(longer) and touches_rest(path, at) { touches_rest(longer, at) }
}
