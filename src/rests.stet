// Tells a rest at a layover from a slow drive past it. A bus rests between two of its points if
// they're a minute or more apart, both are within the layover's reach, and it hardly moved.
part proofs/rests

import ./geo
import ./rest_spec { distance, rest_stands, is_rest, touches_rest }
import ./layovers { Schedule }
import ./links { Place }
import ./matcher { Leg, Noise, is_chain }
import ./routes { Route }
import ./setup { Setup }
import ./stretches { Rest }

// With a point every 30 s, this is all that a rest of two minutes is sure to show.
const min_rest = 1m

// In centimeters a second, so 3.6 km/h. A bus at 10 km/h can seem to go at 5 where it turns around.
const max_rest_speed = 100

// How far noise can seem to move a resting bus, in centimeters.
fn max_drift(noise: Noise) -> Int { geo.centimeters(noise * 4.0) }

// A point on a bus's path. Its `place` is `slip` behind the path's end, which never moves back.
type Fix { time: Moment, place: Place, driven: Size, slip: Size }

fn hardly_moved(from: Fix, to: Fix, drift: Int) -> Bool {
  // A bus that has turned around seems to slip backward until its path catches up, so that counts.
  moved = to.driven - from.driven + (to.slip - from.slip).abs()
  elapsed = to.time - from.time
  elapsed >= min_rest and moved <= drift and moved * 1000 <= elapsed.ms() * max_rest_speed
}

// Returns whether `fixes[at]` is in a rest, which may begin or end with it.
fn is_resting(fixes: [Fix], at: Size, drift: Int, is_in_reach: fn(Place) -> Bool) -> Bool {
  claim if result { is_slow_around(fixes, at) }

  // Looking up the schedule costs the most, so it comes last.
  fixes[..at + 1].any(from => fixes[at..].any(to => {
    hardly_moved(from, to, drift) and is_in_reach(from.place) and is_in_reach(to.place)
  }))
}

// A bus's latest committed points, back to one that's `min_rest` old or to a break. It's empty
// while the bus is away from the streets with layovers.
pub type Trail {
  fixes: List<Fix> = [],
  pub readonly history: ProofOnly<List<Frozen<Leg>>> = proof_only([]),  // every committed leg
}
  claim traces(@fixes, @history)

pub fn Trail.new() -> Trail { Trail {} }

pub fn Trail.add(edit self, schedule: Schedule, leg: Leg) {
  proved require is_chain(@history + [Frozen.of(leg)])
  claim @history == old @history + [Frozen.of(leg)]

  @history = proof_only(@history + [Frozen.of(leg)])
  :drive(route) = leg.course else return @fixes.clear()
  if not passes_layover(schedule, route) { return @fixes.clear() }

  extend(edit @fixes, leg, route)
  while @fixes[1].time <= leg.end - min_rest { _ = @fixes.remove(0) }
}

fn passes_layover(schedule: Schedule, route: Route) -> Bool {
  route.links.any(link => schedule.has_layover_on(link))
}

fn extend(edit fixes: List<Fix>, leg: Leg, route: Route) {
  if fixes.is_empty() {
    fixes.push(Fix { time: leg.start, place: route.start(), driven: 0, slip: 0 })
  }

  place = Place { link: route.end().link, offset: route.end_offset - leg.slip }
  driven = fixes[fixes.size - 1].driven + route.length()
  fixes.push(Fix { time: leg.end, place, driven, slip: leg.slip })
}

// The rest that the points so far show in a leg. It's final if later points can't show more.
pub data Finding { rest: Rest? = none, is_final: Bool = true }

// Looks for a rest in the first of `legs`, which carry on from the trail.
pub fn Trail.find_rest(self, setup: Setup, vehicle: Str, legs: [Frozen<Leg>]) -> Finding {
  require not legs.is_empty()
  claim if result.rest is not none and is_chain(@history + legs) {
    touches_rest(@history + legs, @history.size)
  }

  leg = legs[0]
  schedule = setup.schedule
  :drive(route) = leg.course else return Finding {}
  if not passes_layover(schedule, route) { return Finding {} }

  first = max(@fixes.size - 1, 0)
  var fixes = copy @fixes
  spec var traced = 0
  spec is_joined = is_chain(@history + legs)
  for count, next in legs {
    invariant traced == count
      and fixes.size == if count == 0 { @fixes.size } else { first + 1 + count }
    invariant if is_joined { traces(fixes, @history + legs[..count]) }

    :drive(next_route) = next.course else break
    extend(edit fixes, next, next_route)
    spec traced += 1
  }

  // The bus may have stood at the leg's first point and then driven, or driven and then stood.
  spare = stretches.spare_time(route, leg.start, leg.end)
  ends = [
    (first, 0, leg.start, leg.start + spare),
    (first + 1, route.links.size - 1, leg.end - spare, leg.end),
  ]

  drift = max_drift(setup.noise)
  has_break = legs.any(next => next.course is :broken(_))
  var finding = Finding {}
  for (at, piece, from, to) in ends {
    invariant if finding.rest is not none {
      is_slow_around(fixes, first) or is_slow_around(fixes, first + 1)
    }

    length = schedule.time_at(vehicle, fixes[at].place, from, to)
    if length <= (finding.rest?.length else 0s) { continue }

    if is_resting(fixes, at, drift, place => schedule.time_at(vehicle, place, from, to) > 0s) {
      finding.rest = Rest { piece, length }
    } else if not has_break and fixes[fixes.size - 1].driven - fixes[at].driven <= drift {
      finding.is_final = false
    }
  }

  prove if is_joined and finding.rest is not none {
    touches_rest(@history + legs, @history.size)
  } by {
    path = @history + legs[..traced]
    rest_is_on_path(
      fixes,
      path,
      if is_slow_around(fixes, first) { first } else { first + 1 },
      @history.size,
    )
    rest_stands(path, @history + legs, @history.size)
  }

  finding
}
