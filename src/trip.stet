// One bus's run of points, with no long silence between any two.
import ./events { Break, CloseReason, ClosedTrip, Event, covers }
import ./rest_spec { touches_rest }
import ./joining { Joiner }
import ./matcher { Leg, Matcher, Sighting, Tip }
import ./points { Point }
import ./rests { Finding, Trail }
import ./setup { Setup }
import ./stays { Stays }
import ./stretches { Rest, Stretch }
import ./thinning

// The last of a run of points on an unambiguous road, which stands in for them all.
type Held { time: Moment, tip: Tip, first_time: Moment }

pub type Trip {
  pub readonly vehicle: Text,
  pub readonly start: Moment,
  matcher: Matcher,
  trail: Trail = Trail.new(),
  stays: Stays,
  held: Held? = none,
  joiner: Joiner,
  points: Size = 1,
  thinned: Size = 0,
}
  // Each committed leg goes to the joiner once, in order, and the first begins with the trip.
  claim @joiner.taken.size == @matcher.history.size
  claim every i, event in @joiner.taken { reports(event, @vehicle, @matcher.history[i]) }
  claim @start
    == if @joiner.taken.size == 0 { @matcher.committed.time } else { @matcher.history[0].start }

  // Whichever path is printed in the end, a stretch only has a layover if it touches a rest on it.
  claim every path in @matcher.paths { bears_out(@matcher.history + path.legs, @joiner.taken) }
  claim @trail.history == @matcher.history

  // A held point is the trip's last, and a trip with one point covers no time.
  claim if @held is some(held) { held.time > @matcher.latest }
  claim @start <= @matcher.latest and @points > 0
  claim if @points == 1 { @held is none and @start == @matcher.latest }

  claim every method { @joiner.is_enabled == old @joiner.is_enabled }

// The event has the leg's own times and its own route.
spec fn reports(event: Event, vehicle: Str, leg: Leg) -> Bool {
  match leg.course {
    :drive(route) => event is :stretch(name, stretch)
      and name == vehicle
      and stretch.start == leg.start
      and stretch.end == leg.end
      and stretch.shares.map(share => share.piece) == route.pieces()
    :broken(reason) => event is :gap(gap)
      and gap.vehicle == vehicle
      and gap.start == leg.start
      and gap.end == leg.end
      and gap.reason == reason
  }
}

spec fn has_layover(event: Event) -> Bool {
  event is :stretch(_, stretch) and stretch.shares.sum(share => share.layover.units) > 0
}

// Each layover that was reported touches a rest on this path, which starts with the trip.
spec fn bears_out(path: [Frozen<Leg>], reported: [Event]) -> Bool {
  every i, event in reported {
    if has_layover(event) { touches_rest(path, i) }
  }
}

// No point from `deadline` or before is waiting, for its path, for a rest, to be thinned or to be
// joined.
pub spec fn Trip.is_up_to(self, deadline: Moment) -> Bool {
  // Every thinned point is later than the last matched one.
  (@held is none or @matcher.latest > deadline)
    and (@matcher.committed.time == @matcher.latest or @matcher.pending()[0].end > deadline)
    and @joiner.is_up_to(deadline)
}

pub fn Trip.new(setup: Setup, vehicle: Str, first: Point) -> Trip {
  claim result.joiner.is_enabled == setup.join_halts

  Trip {
    vehicle,
    start: first.time,
    matcher: Matcher(setup.map, setup.noise, first),
    stays: Stays(first),
    joiner: Joiner(setup.join_halts),
  }
}

// The time of the last point.
pub fn Trip.latest(self) -> Moment { @held?.time else @matcher.latest }

pub fn Trip.has_one_point(self) -> Bool { @points == 1 }

// Returns whether the next stretch to be committed may pass a junction and end by `deadline`.
pub fn Trip.may_pass_junction_by(self, deadline: Moment) -> Bool {
  // Held points stay on their street, and without thinning they'd have been committed by now.
  // A halt that's being joined would have been reported by now too.
  if @held is not none or @joiner.is_holding() { return false }

  if @matcher.pending().first() is some(leg) { leg.end <= deadline } else { @latest() < deadline }
}

pub fn Trip.add(edit self, setup: Setup, point: Point, may_thin: Bool, edit events: List<Event>) {
  require point.time > @latest()
  claim @latest() == point.time and @is_up_to(point.time - setup.wait)
  claim (old @joiner.taken).is_prefix_of(@joiner.taken)
  claim (old @joiner.passed).is_prefix_of(@joiner.passed)
  claim events == old events + @joiner.passed[(old @joiner.passed).size..]

  @points += 1
  @stays.add(setup.noise, point)
  sighting = matcher.locate(setup.map, setup.noise, point)
  if may_thin and @unambiguous_tip(setup, sighting) is some(tip) {
    if @held is not none { @thinned += 1 }
    @held = Held { time: point.time, tip, first_time: @held?.first_time else point.time }
  } else {
    @release_held()
    @matcher.add(setup.map, setup.noise, sighting)
  }

  @commit_until(setup, point.time - setup.wait, edit events)
}

fn Trip.unambiguous_tip(self, setup: Setup, point: Sighting) -> Tip? {
  from = @held?.tip else try @matcher.settled_tip()
  thinning.further_on(setup, from, point.time - @latest(), point.nearby)
}

fn Trip.release_held(edit self) {
  held = @held.take() else return
  @matcher.coast(held.first_time, held.time, held.tip)
}

// Commits the legs whose path and rest are both decided, or that ended by `deadline`, which is by
// this bus's own clock.
pub fn Trip.commit_until(edit self, setup: Setup, deadline: Moment, edit events: List<Event>) {
  claim @latest() == old @latest() and @is_up_to(deadline)
  claim (old @joiner.taken).is_prefix_of(@joiner.taken)
  claim (old @joiner.passed).is_prefix_of(@joiner.passed)
  claim events == old events + @joiner.passed[(old @joiner.passed).size..]

  if @matcher.latest <= deadline { @release_held() }
  while @commit_next(setup, deadline, edit events) {
    invariant events == old events + @joiner.passed[(old @joiner.passed).size..]
  }

  @joiner.release_until(deadline, edit events)
}

// Commits the next leg, if its path and rest are both decided or it ended by `deadline`.
// Returns whether it did.
fn Trip.commit_next(edit self, setup: Setup, deadline: Moment, edit events: List<Event>) -> Bool {
  claim (old @joiner.taken).is_prefix_of(@joiner.taken)
  claim (old @joiner.passed).is_prefix_of(@joiner.passed)
  claim events == old events + @joiner.passed[(old @joiner.passed).size..]
  claim @held == old @held and @matcher.latest == old @matcher.latest
  claim if not result {
    @matcher.committed.time == @matcher.latest or @matcher.pending()[0].end > deadline
  }

  if not @matcher.is_ready(deadline) { return false }

  finding = @decide_rest(setup, deadline) else return false
  spec before = @matcher
  leg = @matcher.commit(deadline) else panic("the leg is ready")

  // Every path that's left bears out the earlier layovers, and this one too.
  prove every path in @matcher.paths { bears_out(@matcher.history + path.legs, @joiner.taken) }
  prove every path in @matcher.paths {
    any earlier in before.paths {
      earlier.legs.first() == before.pending()[0]
        and before.history + earlier.legs == @matcher.history + path.legs
    }
  }

  // The prover finds this by itself, but it's the reason that the new layover is borne out.
  prove every path in @matcher.paths {
    finding.rest is none or touches_rest(@matcher.history + path.legs, @joiner.taken.size)
  }

  @trail.add(setup.schedule, leg)
  event = event_for(@vehicle, leg, finding.rest, @stays.start_at(leg.start))
  @joiner.add(setup.wait, event, leg.first_point(), edit events)
  true
}

// Returns the next leg's rest, once every path agrees on it. If the leg ended by `deadline`, the
// cheapest path decides, and those that disagree are dropped.
fn Trip.decide_rest(edit self, setup: Setup, deadline: Moment) -> Finding? {
  require not @matcher.pending().is_empty()
  claim @matcher.pending() == old @matcher.pending()
  claim result is not none or @matcher.pending()[0].end > deadline
  claim every path in @matcher.paths {
    if result?.rest is not none and path.legs.first() == @matcher.pending()[0] {
      touches_rest(@matcher.history + path.legs, @joiner.taken.size)
    }
  }

  // Most legs are decided without those after them, and so are the same on every path.
  alone = @trail.find_rest(setup, @vehicle, @matcher.pending()[..1])
  if alone.is_final { return alone }

  finding = @trail.find_rest(setup, @vehicle, @matcher.pending())
  if @matcher.pending()[0].end <= deadline {
    @matcher.retain_rivals(legs => @trail.find_rest(setup, @vehicle, legs).rest == finding.rest)
    return finding
  }

  is_agreed = finding.is_final
    and @matcher.all_rivals(legs => @trail.find_rest(setup, @vehicle, legs) == finding)
  if is_agreed { finding } else { none }
}

pub fn Trip.close(take self, setup: Setup, reason: CloseReason, edit events: List<Event>) {
  // With what was reported before, all of the trip's time is reported, and then its end.
  claim events.size > (old events).size and (old events).is_prefix_of(events)
  claim events[events.size - 1] is :trip_closed(trip)
    and trip.vehicle == old @vehicle
    and trip.start == old @start
    and trip.end == old @latest()
    and covers(old @joiner.passed + events[(old events).size..events.size - 1], trip)

  end = @latest()
  @commit_until(setup, end, edit events)
  proof @matcher.pending_ends_by_latest()
  spec joiner = @joiner
  prove joiner.held.size == 0 by {
    if joiner.held.size > 0 {
      at = joiner.taken.size - joiner.held.size
      prove joiner.held[0] == joiner.taken[at]
      matcher.chain_ends_in_order(@matcher.history, at)
    }
  }

  prove joiner.taken[..joiner.taken.size] == joiner.taken
  closed = ClosedTrip {
    vehicle: @vehicle,
    start: @start,
    end,
    points: @points,
    thinned: @thinned,
    reason,
  }

  proof joining.lines_cover(joiner.passed, joiner.taken, closed)
  events.push(:trip_closed(closed))
}

fn event_for(vehicle: Str, leg: Leg, rest: Rest?, stay_start: Moment) -> Event {
  claim reports(result, vehicle, leg)
  claim rest is not none or not has_layover(result)

  match leg.course {
    :drive(route) => :stretch(vehicle, Stretch(route, leg.start, leg.end, rest, stay_start))
    :broken(reason) => :gap(Break { vehicle, start: leg.start, end: leg.end, reason })
  }
}
