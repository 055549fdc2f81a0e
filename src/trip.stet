// One bus's run of points, with no long silence between any two.
import ./events { Break, CloseReason, ClosedTrip, Event }
import ./links { Place }
import ./matcher { Leg, Matcher, Sighting }
import ./points { Point }
import ./rests { Trail }
import ./setup { Setup }
import ./stretches { Rest, Stretch }
import ./thinning

// The last of a run of points on an unambiguous road, which stands in for them all.
type Held { time: Moment, place: Place }

pub type Trip {
  vehicle: Text,
  start: Moment,
  matcher: Matcher,
  trail: Trail = Trail.new(),
  held: Held? = none,
  points: Size = 1,
  thinned: Size = 0,
}

pub fn Trip.new(setup: Setup, vehicle: Str, first: Point) -> Trip {
  Trip { vehicle, start: first.time, matcher: Matcher(setup.map, setup.noise, first) }
}

// The time of the last point.
pub fn Trip.latest(self) -> Moment { @held?.time else @matcher.latest }

pub fn Trip.has_one_point(self) -> Bool { @points == 1 }

pub fn Trip.add(edit self, setup: Setup, point: Point, may_thin: Bool, edit events: List<Event>) {
  require point.time > @latest()

  @points += 1
  sighting = matcher.locate(setup.map, setup.noise, point)
  if may_thin and @unambiguous_place(setup, sighting) is some(place) {
    if @held is not none { @thinned += 1 }
    @held = Held { time: point.time, place }
  } else {
    @release_held()
    @matcher.add(setup.map, setup.noise, sighting)
  }

  @commit_due(setup, point.time, edit events)
}

fn Trip.unambiguous_place(self, setup: Setup, point: Sighting) -> Place? {
  from = try (@held?.place else @matcher.settled_place())
  thinning.place_further_on(setup, from, point.time - @latest(), point.nearby)
}

fn Trip.release_held(edit self) {
  if @held.take() is some(held) { @matcher.coast(held.time, held.place) }
}

// Commits the legs whose path and rest are both decided, or that have waited for as long as they
// may. `now` is by this bus's own clock.
pub fn Trip.commit_due(edit self, setup: Setup, now: Moment, edit events: List<Event>) {
  // Whatever it waits for, the next leg is only kept waiting if it ended within the limit.
  claim @matcher.committed.time == @matcher.latest or @matcher.pending()[0].end > now - setup.wait

  deadline = now - setup.wait
  if @matcher.latest <= deadline { @release_held() }
  while @commit_next(setup, deadline) is some(event) { events.push(event) }
}

// Commits the next leg, if its path and rest are both decided or it ended by `deadline`.
fn Trip.commit_next(edit self, setup: Setup, deadline: Moment) -> Event? {
  if not @matcher.is_ready(deadline) { return none }

  // A rest is seen in later legs too, so whichever path wins in the end has to show the same one.
  finding = @trail.find_rest(setup, @vehicle, @matcher.pending())
  if @matcher.pending()[0].end <= deadline {
    @matcher.retain_rivals(legs => @trail.find_rest(setup, @vehicle, legs).rest == finding.rest)
  } else {
    is_decided = finding.is_final
      and @matcher.all_rivals(legs => @trail.find_rest(setup, @vehicle, legs) == finding)
    if not is_decided { return none }
  }

  leg = @matcher.commit(deadline) else panic("the leg is ready")
  @trail.add(setup.schedule, leg)
  @event_for(leg, finding.rest)
}

pub fn Trip.close(take self, setup: Setup, reason: CloseReason, edit events: List<Event>) {
  end = @latest()
  @commit_due(setup, end + setup.wait, edit events)
  closed = ClosedTrip {
    vehicle: @vehicle,
    start: @start,
    end,
    points: @points,
    thinned: @thinned,
    reason,
  }

  events.push(:trip_closed(closed))
}

fn Trip.event_for(self, leg: Leg, rest: Rest?) -> Event {
  // A leg is reported with its own times and its own route.
  claim match leg.course {
    :drive(route) => result is :stretch(_, stretch)
      and stretch.start == leg.start
      and stretch.end == leg.end
      and stretch.shares.map(share => share.piece) == route.pieces()
    :broken(_) => result is :gap(gap) and gap.start == leg.start and gap.end == leg.end
  }

  match leg.course {
    :drive(route) => :stretch(@vehicle, Stretch(route, leg.start, leg.end, rest))
    :broken(reason) => :gap(Break { vehicle: @vehicle, start: leg.start, end: leg.end, reason })
  }
}
