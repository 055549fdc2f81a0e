// Opens and closes the trips of a set of buses.
import ./events { CloseReason, Event }
import ./feed_clock { Reading, Stamp }
import ./points { Point }
import ./setup { Setup }
import ./trip { Trip }

// A point, with the number of its line and when it arrived.
pub data Report { line: Size, vehicle: Text, point: Point, arrived: Stamp, may_thin: Bool = false }

// Silence is measured from `heard`, which is by the feed's clock, so that a bus whose own clock is
// slow doesn't seem to be silent.
type OpenTrip { trip: Trip, heard: Stamp }

spec fn OpenTrip.has_nothing_due(self, setup: Setup, now: Reading) -> Bool {
  @trip.is_up_to(@trip.latest() + now.since(@heard) - setup.wait)
}

pub type Tracker {
  open: Map<Text, OpenTrip> = Map(),
  // Where each bus's closed trips end. It stops a feed that repeats itself from being counted
  // twice.
  reported_until: Map<Text, Moment> = Map(),
  only_points: Map<Text, Moment> = Map(),  // for each bus whose last closed trip had one point
}
  // A bus's open trip begins after all the time that its closed trips have reported.
  claim every vehicle, open in @open {
    open.trip.vehicle == vehicle
      and if @reported_until.get(vehicle) is some(until) { until < open.trip.start }
  }
  claim every method {
    every vehicle, until in old @reported_until {
      @reported_until.get(vehicle) is some(later) and later >= until
    }
  }

pub fn Tracker.new() -> Tracker { Tracker {} }

pub fn Tracker.add(edit self, setup: Setup, report: Report, edit events: List<Event>) {
  Report { line, vehicle, point, arrived, may_thin } = report
  if @is_out_of_order(setup, vehicle, point.time) {
    events.push(:rejected(line, :out_of_order))
    return
  }

  if edit @open.get(vehicle) is some(open) and is_same_trip(setup, open.trip.latest(), point.time) {
    open.heard = arrived
    open.trip.add(setup, point, may_thin, edit events)
    return
  }

  if @open.has(vehicle) { @close(setup, vehicle, :silence, edit events) }
  @open[vehicle] = OpenTrip { trip: Trip(setup, vehicle, point), heard: arrived }
}

// Applies the waiting limit and the limit on silence, given the feed's time.
pub fn Tracker.sweep(edit self, setup: Setup, now: Reading, edit events: List<Event>) {
  // Afterward nothing has waited past the limit, and just the silent trips have been closed.
  claim every _, open in @open { open.has_nothing_due(setup, now) }
  claim every vehicle: Text {
    @open.has(vehicle)
      == ((old @open).get(vehicle) is some(open) and now.since(open.heard) <= setup.silence)
  }

  var silent = List<Text>()
  for vehicle, edit open in @open {
    invariant every name, it in @open { _rest.has(name) or it.has_nothing_due(setup, now) }
    invariant every name: Text { @open.get(name)?.heard == (old @open).get(name)?.heard }
    invariant every name: Text {
      silent.has(name)
        == (not _rest.has(name)
          and @open.get(name) is some(it)
          and now.since(it.heard) > setup.silence)
    }

    // The deadline is by the bus's own clock.
    silent_for = now.since(open.heard)
    open.trip.commit_until(setup, open.trip.latest() + silent_for - setup.wait, edit events)
    if silent_for > setup.silence { silent.push(vehicle) }
  }

  spec swept = @open
  for at, vehicle in silent {
    invariant every name: Text {
      identical(@open.get(name), if silent[..at].has(name) { none } else { swept.get(name) })
    }

    @close(setup, vehicle, :silence, edit events)
  }
}

pub fn Tracker.close_all(edit self, setup: Setup, edit events: List<Event>) {
  for vehicle in @open.keys() { @close(setup, vehicle, :shutdown, edit events) }
}

pub fn Tracker.open_trips(self) -> Size { @open.size }

// Returns whether the bus's next stretch may yet pass a junction and end by `deadline`.
pub fn Tracker.may_pass_junction_by(self, vehicle: Str, deadline: Moment) -> Bool {
  @open.get(vehicle) is some(open) and open.trip.may_pass_junction_by(deadline)
}

fn is_same_trip(setup: Setup, a: Moment, b: Moment) -> Bool { (a - b).abs() <= setup.silence }

fn Tracker.is_out_of_order(self, setup: Setup, vehicle: Str, time: Moment) -> Bool {
  if @reported_until.get(vehicle) is some(until) and time <= until { return true }
  open = @open.get(vehicle)
  if open is some(it) and not it.trip.has_one_point() { return time <= it.trip.latest() }

  // One point that's dated far too late has reported nothing, and mustn't shut out those after it.
  only_point = (open?.trip.latest() else @only_points.get(vehicle)) else return false
  time <= only_point and is_same_trip(setup, only_point, time)
}

fn Tracker.close(
  edit self,
  setup: Setup,
  vehicle: Str,
  reason: CloseReason,
  edit events: List<Event>,
) {
  claim if (old @open).get(vehicle) is some(open) and open.trip.start != open.trip.latest() {
    @reported_until.get(vehicle) == open.trip.latest()
  }

  OpenTrip { trip, .. } = @open.swap_remove(vehicle) else panic("only an open trip is closed")
  if trip.has_one_point() {
    @only_points[vehicle] = trip.latest()
  } else {
    _ = @only_points.swap_remove(vehicle)
    @reported_until[vehicle] = trip.latest()
  }

  trip.close(setup, reason, edit events)
}
