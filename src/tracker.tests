import ./feed_clock { FeedClock }
import ./towns { fork, moment, outline, point, setup_for }

type Step =
  | at(seconds: Int, east: Int, north: Int)
  | delayed(seconds: Int, east: Int, by: Int)
  | sweep(seconds: Int)
  | stop

// Another bus sets the feed's time.
fn report(edit clock: FeedClock, line: Size, point: Point, feed_time: Int) -> Report {
  clock.hear("8", moment(feed_time))
  Report { line, vehicle: "7", point, arrived: clock.stamp(point.time) }
}

fn events_after(steps: [Step]) -> List<Event> {
  setup = setup_for(fork())
  var tracker = Tracker.new(), clock = FeedClock(setup.silence), events = List<Event>()
  for line, step in steps {
    match step {
      :at(seconds, east, north) => {
        punctual = report(edit clock, line, point(seconds, east, north), 0)
        tracker.add(setup, punctual, edit events)
      }
      :delayed(seconds, east, by) => {
        late = report(edit clock, line, point(seconds, east, 0), seconds + by)
        tracker.add(setup, late, edit events)
      }
      :sweep(seconds) => {
        clock.hear("8", moment(seconds))
        tracker.sweep(setup, clock.read(), edit events)
      }
      :stop => tracker.close_all(setup, edit events)
    }
  }

  events
}

fn after(steps: [Step]) -> List<Text> { outline(fork(), events_after(steps)) }

test "an undecided stretch is committed at the waiting limit, with or without more points" {
  undecided: List<Step> = [:at(0, 300, 0), :at(30, 800, 15)]
  expect after(undecided + [:sweep(149)]) == []
  expect after(undecided + [:sweep(150)]) == ["7 0-30 stem south"]
  expect after(undecided + [:at(149, 900, 15)]) == []
  expect after(undecided + [:at(150, 900, 15)]).first() == "7 0-30 stem south"
  expect after(undecided + [:stop]) == ["7 0-30 stem south", "7 0-30 closed by shutdown"]
}

test "silence closes a trip, and no path is drawn across it" {
  trip: List<Step> = [:at(0, 100, 0), :at(30, 200, 0)]
  expect after(trip + [:sweep(330)]) == ["7 0-30 stem"]
  expect after(trip + [:sweep(331)]) == ["7 0-30 stem", "7 0-30 closed by silence"]
  expect after(trip + [:at(330, 300, 0)]) == ["7 0-30 stem", "7 30-330 stem"]
  expect after(trip + [:at(331, 300, 0), :at(340, 350, 0)])
    == ["7 0-30 stem", "7 0-30 closed by silence", "7 331-340 stem"]
}

test "a bus whose points come late isn't silent" {
  expect after([:delayed(0, 100, 900), :sweep(920), :delayed(30, 200, 900)]) == ["7 0-30 stem"]
}

test "a point is refused unless it's later than the last, even after its trip has closed" {
  trip: List<Step> = [:at(0, 100, 0), :at(30, 200, 0)]
  repeat: Step = :at(each(30, 29, 0, -9000), 200, 0)
  expect after(trip + [repeat]) == ["7 0-30 stem", "out_of_order"]
  expect after(trip + [:sweep(400), repeat]).last() == "out_of_order"
}

test "a trip's only point shuts out the same points before and after the trip has closed" {
  trip: List<Step> = [:at(1000, 100, 0), :sweep(each(1001, 1400))]
  expect after(trip + [:at(each(1000, 999, 700), 100, 0)]).last() == "out_of_order"
  expect after(trip + [:at(699, 100, 0), :at(729, 200, 0)]).last() == "7 699-729 stem"
}

test "a point that was dated far ahead shuts out nothing when its time comes" {
  events = after([:at(1000, 0, 0), :at(600, 0, 0), :at(630, 100, 0), :sweep(950), :at(990, 200, 0)])
  expect not events.has("out_of_order")
}

test "one point that's dated a day ahead doesn't silence its bus for a day" {
  events =
    after([:at(0, 0, 0), :at(30, 100, 0), :at(86_460, 200, 0), :at(90, 300, 0), :at(120, 400, 0)])
  expect events.last() == "7 90-120 stem"
}

type Seconds = Int where 0 <= it <= 1500
type East = Int where 0 <= it <= 2600

test "in whatever order points come, no moment is reported twice" (moves: [(Seconds, East?)]) {
  steps = moves.map(((seconds, east)) => {
    if east is some(meters) { Step.at(seconds, meters, 0) } else { Step.sweep(seconds) }
  })

  var until = moment(0)
  for event in events_after(steps + [:stop]) {
    (start, end) = match event {
      :stretch(_, stretch) => (stretch.start, stretch.end)
      :gap(gap) => (gap.start, gap.end)
      else => continue
    }

    expect until <= start < end
    until = end
  }
}
