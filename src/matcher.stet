// Fits one trip's points to the map. It keeps the cheapest path to each link near the latest point,
// and commits the oldest leg of those paths when they agree on it or when it can't wait any longer.
//
// A path's cost is its length, plus a penalty for each point that grows with the square of the
// point's distance from it. That decides the way to each place. Which place is likeliest also goes
// by a path's debt, which is the cost of its slips. If debt chose the way too, a bus that stops
// just past a junction would be left at the end of the street before, where it has fewer slips.
import ./geo { Position }
import ./links { Place }
import ./points { Point }
import ./routes { Route }
import ./search { Arrival, Origin, Query, Target }
import ./slips { Slips }
import ./street_map { Nearby, StreetMap }
import ./turns

// No path is faster than this, in meters a second. It's 126 km/h.
const max_speed = 35.0

// How much a point's distance from a path counts against the path's length. With more, noise is
// explained by detours, and with less, real corners are cut. test/accuracy.py measures both.
const miss_weight = 0.6

// The usual error of a position, in meters along each axis.
pub type Noise = F64 where 1.0 <= it <= 200.0, "must be 1 to 200 meters"

// A street that's further than this from a point isn't considered.
pub fn search_radius(noise: Noise) -> F64 { noise * 4.5 }

// How far a bus could have gone between two points, in centimeters.
pub fn reach(elapsed: Duration, noise: Noise) -> Int {
  geo.centimeters(elapsed.float_seconds() * max_speed + search_radius(noise) * 2.0)
}

// How far behind a standing bus noise can put its next point, in centimeters.
pub fn max_slip(noise: Noise) -> Int { geo.centimeters(search_radius(noise) * 2.0) }

// A path is dropped if it costs this much more than the cheapest.
pub fn margin(noise: Noise) -> Int { miss_cost(search_radius(noise), noise) }

fn miss_cost(meters: F64, noise: Noise) -> Int {
  geo.centimeters(miss_weight * meters * meters / noise)
}

// A point, with the places on the map that it could stand for.
pub data Sighting { time: Moment, position: Position, nearby: List<Nearby> }

pub fn locate(map: StreetMap, noise: Noise, point: Point) -> Sighting {
  Point { time, position } = point
  Sighting { time, position, nearby: map.places_near(position, search_radius(noise)) }
}

pub type BreakReason =
  | off_map   // One of the two points is near no street.
  | no_route  // No legal route joins them in the time.

pub type Course = drive(Route) | broken(BreakReason)

// What a bus did between two points. If it seemed to slip backward, it's taken to have stood, and
// `slip` is how far behind it the second point was.
pub data Leg {
  start: Moment,
  end: Moment,
  course: Course,
  slip: Size = 0,
  held_from: Moment? = none,  // the first of the points that thinning merged into it
} where start < end and (held_from else end) <= end

// The time of the leg's first point after its start, which is the one that has waited longest.
pub fn Leg.first_point(self) -> Moment { @held_from else @end }

// Where a bus was at some time. It has no place at a break, or before a trip's first leg.
pub data Mark { time: Moment, place: Place? }

pub fn Leg.first(self) -> Mark {
  Mark { time: @start, place: if @course is :drive(route) { route.start() } else { none } }
}

pub fn Leg.last(self) -> Mark {
  Mark { time: @end, place: if @course is :drive(route) { route.end() } else { none } }
}

// No time passes between the two marks, and the bus doesn't jump.
pub spec fn joins(a: Mark, b: Mark) -> Bool {
  a.time == b.time and (a.place is none or b.place is none or a.place == b.place)
}

// Each leg begins when and where the one before it ends.
pub spec fn is_chain(legs: [Frozen<Leg>]) -> Bool {
  every i in 1..legs.size { joins(legs[i - 1].last(), legs[i].first()) }
}

pub proof fn chain_ends_in_order(legs: [Frozen<Leg>], at: Int) {
  require is_chain(legs), 0 <= at < legs.size
  claim legs[at].end <= legs[legs.size - 1].end

  decreases legs.size - at

  if at + 1 < legs.size { chain_ends_in_order(legs, at + 1) }
}

// One way that the bus may have gone since the last commit. It has no end if it's off the map.
pub type Path {
  pub readonly legs: List<Frozen<Leg>>,
  end: Place?,
  cost: Size,
  slips: Slips = Slips {},
}

spec fn Path.runs(self, from: Mark, until: Moment) -> Bool {
  tip = Mark { time: until, place: @end }
  if @legs.size == 0 { return joins(from, tip) }

  joins(from, @legs[0].first()) and is_chain(@legs) and joins(@legs[@legs.size - 1].last(), tip)
}

pub spec fn Path.extends_one_of(self, paths: [Path]) -> Bool {
  any path in paths { path.legs.is_prefix_of(@legs) }
}

pub type Matcher {
  pub readonly committed: Mark,  // the end of the last committed leg
  pub readonly latest: Moment,  // the time of the last point
  pub readonly paths: List<Path>,  // cheapest first, counting their debts
  pub readonly history: ProofOnly<List<Frozen<Leg>>> = proof_only([]),  // every committed leg
}
  claim @paths.size > 0 and every path in @paths { path.runs(@committed, @latest) }

  claim is_chain(@history)
    and (@history.size == 0 or @history[@history.size - 1].last() == @committed)

  // What's committed is never taken back.
  claim every method except [commit] { @committed == old @committed and @history == old @history }

pub fn Matcher.new(map: StreetMap, noise: Noise, first: Point) -> Matcher {
  claim result.committed.time == first.time and result.latest == first.time
  claim result.history == []

  Matcher {
    committed: Mark { time: first.time, place: none },
    latest: first.time,
    paths: fresh_paths([], targets_for(noise, locate(map, noise, first))),
  }
}

// Extends the paths to a new point. If none can reach it, the cheapest goes on after a break.
pub fn Matcher.add(edit self, map: StreetMap, noise: Noise, point: Sighting) {
  require point.time > @latest
  claim @latest == point.time
  claim every path in @paths { path.extends_one_of(old @paths) }

  targets = targets_for(noise, point)
  var paths = @extended(map, noise, point, targets)
  if paths.is_empty() {
    is_on_map = @paths[0].end is not none and not targets.is_empty()
    course: Course = :broken(if is_on_map { :no_route } else { :off_map })
    leg = Leg { start: @latest, end: point.time, course }
    paths = fresh_paths(@paths[0].legs + [Frozen.of(leg)], targets)
  }

  @paths = paths
  @latest = point.time
}

// Where a bus's only path ends, and the slack that it has there.
pub data Tip { place: Place, slack: Size }

// Returns the path's tip, if there's only one path and all of it has been committed.
pub fn Matcher.settled_tip(self) -> Tip? {
  if @paths.size > 1 or not @paths[0].legs.is_empty() { return none }
  Tip { place: try @paths[0].end, slack: @paths[0].slips.slack }
}

// Returns the legs of the cheapest path that aren't committed yet. The first is the next to be.
pub fn Matcher.pending(self) -> [Frozen<Leg>] { @paths[0].legs }

pub proof fn Matcher.pending_ends_by_latest(self) {
  claim every leg in @pending() { leg.end <= @latest }
}

// Returns whether the uncommitted legs of every path but the cheapest pass the test.
pub fn Matcher.all_rivals(self, passes: pure fn([Frozen<Leg>]) -> Bool) -> Bool {
  @paths[1..].all(path => passes(path.legs))
}

// Drops every path but the cheapest, unless its uncommitted legs pass the test.
pub fn Matcher.retain_rivals(edit self, passes: pure fn([Frozen<Leg>]) -> Bool) {
  var rivals = @paths.split_off(1)
  rivals.retain(path => passes(path.legs))
  @paths.append(rivals)
}

// Moves a settled bus along its link, with no search.
pub fn Matcher.coast(edit self, held_from: Moment, time: Moment, to: Tip) {
  require time > @latest
  require @settled_tip() is some(from)
    and from.place.link == to.place.link
    and from.place.offset <= to.place.offset
  claim @latest == time

  from = @settled_tip() else panic("the bus is settled")
  course: Course = :drive(Route([to.place.link], from.place.offset, to.place.offset))
  leg = Leg { start: @latest, end: time, course, held_from }
  slips = Slips { slack: to.slack }
  @paths = [Path { legs: [Frozen.of(leg)], end: to.place, cost: 0, slips }]
  @latest = time
}

// Returns whether there's a next leg, which every path agrees on or which ended by `deadline`.
pub fn Matcher.is_ready(self, deadline: Moment) -> Bool {
  leg = @paths[0].legs.first() else return false
  leg.end <= deadline or @paths.all(path => path.begins_with(leg))
}

// Commits and returns the next leg, if it's ready.
pub fn Matcher.commit(edit self, deadline: Moment) -> Leg? {
  claim @latest == old @latest

  // Each leg begins when and where the one before it ended.
  claim if result is some(leg) {
    joins(old @committed, leg.first())
      and @committed == leg.last()
      and @history == old @history + [Frozen.of(leg)]
  } else {
    @committed == old @committed and @history == old @history
  }

  // Each path that's left is one that was possible before.
  claim every path in @paths {
    any earlier in old @paths { old @history + earlier.legs == @history + path.legs }
  }

  // A leg is only kept waiting if it ended after the deadline.
  claim if result is none {
    @committed.time == @latest or @paths[0].legs[0].end > deadline
  }

  if not @is_ready(deadline) { return none }

  leg = copy @paths[0].legs[0]
  @paths.retain(path => path.begins_with(leg))
  for edit path in @paths { _ = path.legs.remove(0) }
  @committed = leg.last()
  @history = proof_only(@history + [leg])
  leg.into_owned()
}

fn Path.begins_with(self, leg: Frozen<Leg>) -> Bool { @legs.size > 0 and @legs[0] == leg }

fn targets_for(noise: Noise, point: Sighting) -> List<Target> {
  point.nearby.map(near => Target { place: near.place, cost: miss_cost(near.meters, noise) })
}

// Returns paths that start over at the targets after these legs.
fn fresh_paths(legs: List<Frozen<Leg>>, targets: List<Target>) -> List<Path> {
  claim result.size > 0 and every path in result { path.legs == legs }

  if targets.is_empty() { return [Path { legs, end: none, cost: 0 }] }
  targets
    .sorted_by(target => target.cost)
    .map(target => Path { legs, end: target.place, cost: target.cost })
}

// Returns the cheapest way to extend a path to each target that one can reach.
fn Matcher.extended(
  self,
  map: StreetMap,
  noise: Noise,
  point: Sighting,
  targets: List<Target>,
) -> List<Path> {
  claim every path in result { path.runs(@committed, point.time) }
  claim every path in result { path.extends_one_of(@paths) }

  if targets.is_empty() { return [] }
  var origins = List<Origin>()
  for path in @paths { origins.push(path.origin() else return []) }

  query = Query {
    origins,
    targets,
    center: point.position,
    radius: search_radius(noise),
    max_length: reach(point.time - @latest, noise),
    max_slip: max_slip(noise),
    margin: margin(noise),
  }

  arrivals = search.best_arrivals(map, query)
  ranked(arrivals.map(arrival => {
    @paths[arrival.origin].followed_by(arrival, @latest, point, least_cost: arrivals[0].cost)
  }))
}

// Returns where a search goes on from the path, or none if it's off the map.
fn Path.origin(self) -> Origin? {
  for_turn = if @legs.last()?.course is some(:drive(route)) { turns.cost_after(route) } else { 0 }
  Origin { place: try @end, cost: @cost + for_turn, debt: @slips.debt }
}

// Returns the path with one more leg, from `start` to the point. Costs count from `least_cost`.
fn Path.followed_by(
  self,
  arrival: Arrival,
  start: Moment,
  point: Sighting,
  least_cost: Int,
) -> Path {
  Arrival { route, slip, cost, .. } = arrival
  leg = Leg { start, end: point.time, course: :drive(route), slip }
  Path {
    legs: @legs + [Frozen.of(leg)],
    end: route.end(),
    cost: cost - least_cost,
    slips: @slips.after(route, slip, point.nearby),
  }
}

// Puts the likeliest path first. The debt that they all share is forgiven, so a turn pays only what
// some other path has avoided.
fn ranked(take paths: List<Path>) -> List<Path> {
  claim every path in result {
    any given in old paths { given.legs == path.legs and given.end == path.end }
  }

  shared_debt = paths.map(path => path.slips.debt).min() else return []
  for edit path in paths { path.slips.debt -= shared_debt }
  paths.sort_by(path => path.cost + path.slips.debt)
  paths
}
