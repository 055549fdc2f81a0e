// The worker's whole state. It divides the buses into lanes, which are matched on all cores, and
// gives the same events in the same order however many cores there are.
import fnv
import ./drives { Drives }
import ./events { Event }
import ./feed { Entry }
import ./feed_clock { FeedClock }
import ./setup { Setup }
import ./sweeps { Sweeps }
import ./tracker { Report, Tracker }
import ./travel_times { TravelTimes }

const lane_count = 32

// An event, after the number of the line that caused it.
type NumberedEvent = (Size, Event)

type Lane { tracker: Tracker, waiting: List<Report> = [], events: List<NumberedEvent> = [] }

fn lane_of(vehicle: Str) -> Int { Int(fnv.hash_32(vehicle)) % lane_count }

pub type Fleet {
  lanes: List<Lane>,
  clock: FeedClock,
  drives: Drives = Drives.new(),
  travel_times: TravelTimes,
  lines_read: Size = 0,
  sweeps: Sweeps = Sweeps.new(),
  rejections: List<NumberedEvent> = [],
}

pub fn Fleet.new(setup: Setup) -> Fleet {
  Fleet {
    lanes: List.filled_by(lane_count, _ => Lane { tracker: Tracker.new() }),
    clock: FeedClock(setup.silence),
    travel_times: TravelTimes(setup.period),
  }
}

// Takes the next lines of the feed.
pub fn Fleet.add(
  edit self,
  setup: Setup,
  take entries: List<Entry>,
  may_thin: Bool = false,
) -> List<Event> {
  var events = List<Event>()
  for entry in take entries {
    @lines_read += 1
    @sweeps.count_line()
    match take entry {
      :point(vehicle, point) => {
        @clock.hear(vehicle, point.time)
        arrived = @clock.stamp(point.time)
        lane = lane_of(vehicle)
        report = Report { line: @lines_read, vehicle, point, arrived, may_thin }
        @lanes[lane].waiting.push(report)
        @sweep_if_due(setup, edit events)
      }
      :rejected(reason) => @rejections.push((@lines_read, :rejected(@lines_read, reason)))
      :nothing => {}
    }
  }

  @run_lanes(setup, edit events, (_, _) => {})
  events
}

// Notes that a second of real time has passed.
pub fn Fleet.tick(edit self, setup: Setup) -> List<Event> {
  var events = List<Event>()
  @clock.tick()
  @sweeps.tick()
  @sweep_if_due(setup, edit events)
  events
}

// Closes every trip and publishes every period, even one that hasn't ended.
pub fn Fleet.finish(take self, setup: Setup) -> List<Event> {
  var events = List<Event>()
  @run_lanes(setup, edit events, (edit tracker, edit found) => tracker.close_all(setup, edit found))
  @travel_times.publish_all(edit events)
  events
}

fn Fleet.sweep_if_due(edit self, setup: Setup, edit events: List<Event>) {
  now = @clock.now() else return
  reason = @sweeps.reason_at(now, setup.silence) else return
  @sweeps.record(reason, now, open_trips: @lanes.sum(lane => lane.tracker.open_trips()))
  @apply_limits(setup, edit events)
  @publish_due_rows(setup, now, edit events)
}

// Commits what has waited too long, and closes the trips that have been silent too long.
fn Fleet.apply_limits(edit self, setup: Setup, edit events: List<Event>) {
  reading = @clock.read()
  @run_lanes(
    setup,
    edit events,
    (edit tracker, edit found) => tracker.sweep(setup, reading, edit found),
  )
}

fn Fleet.publish_due_rows(edit self, setup: Setup, now: Moment, edit events: List<Event>) {
  // The point that shows a bus to have left a street can follow a silence, and then has its wait.
  due = now - setup.silence - setup.wait
  @drives.settle(due, edit @travel_times, (vehicle, deadline) => {
    @lanes[lane_of(vehicle)].tracker.may_pass_junction_by(vehicle, deadline)
  })

  @travel_times.publish(due, edit events)
  if @clock.has_second_witness() { @travel_times.mark_due(due) }
}

// Matches the points that are waiting, and then calls `after` on each lane's tracker.
fn Fleet.run_lanes(
  edit self,
  setup: Setup,
  edit events: List<Event>,
  after: pure fn(edit Tracker, edit List<Event>),
) {
  next_line = @lines_read + 1
  @lanes.parallel_each((_, edit lane) => {
    for report in take replace(edit lane.waiting, []) {
      lane.collect(
        report.line,
        (edit tracker, edit found) => tracker.add(setup, report, edit found),
      )
    }

    lane.collect(next_line, after)
  })

  var numbered = replace(edit @rejections, [])
  for edit lane in @lanes { numbered.append(replace(edit lane.events, [])) }
  numbered.sort_by_int(((line, _)) => line)
  for (_, event) in take numbered {
    @drives.record(setup, event, edit @travel_times)
    events.push(event)
  }
}

fn Lane.collect(edit self, line: Size, step: fn(edit Tracker, edit List<Event>)) {
  var found = List<Event>()
  step(edit @tracker, edit found)
  for event in take found { @events.push((line, event)) }
}
