import ./events { Break, ClosedTrip }
import ./routes { Route }
import ./stretches { Rest }
import ./towns { grid, moment, outline, place }

// A drive from the middle of the first link to the middle of the last. Each is 200 m long.
fn drive(vehicle: Str, names: Str, start: Int, end: Int, rest: Rest? = none) -> Event {
  map = grid([])
  route = Route(names.words().map(name => place(map, name, 0).link), 100_00, 100_00)
  :stretch(vehicle, Stretch(route, moment(start), moment(end), rest))
}

fn TravelTimes.after(edit self, events: [Event], until: Int) -> List<Text> {
  for event in events { @record(event) }
  var published = List<Event>()
  @publish(moment(until), edit published)
  outline(grid([]), published)
}

fn published(events: [Event]) -> List<Text> {
  var times = TravelTimes(15m)
  times.after(events, 9000)
}

test "a link counts once a bus has driven all of it, however many stretches that took" {
  events = [drive("7", "e00 e10", 0, 20), drive("7", "e10", 20, 50)]
  expect published(events) == []
  expect published(events + [drive("7", "e10 e20 n30", 50, 90)])
    == ["e10 0-900 1 in 50s", "e20 0-900 1 in 20s"]
}

test "buses, directions and periods are kept apart" {
  expect published([
    drive("7", "e00 e10", 0, 20),
    drive("8", "e00 e10", 0, 40),
    drive("9", "-e20 -e10 -e00", 0, 40),
    drive("7", "e10 e20", 20, 40),
    drive("8", "e10 e20", 40, 80),
    drive("10", "e00 e10 e20", 880, 920),
  ]) == ["e10 0-900 2 in 60s", "-e10 0-900 1 in 20s", "e10 900-1800 1 in 20s"]
}

test "a layover is left out, but a link is left at the time after it" {
  rest = Rest { piece: 1, length: 120s }
  expect published([drive("7", "e00 e10 e20", 800, 1000, rest)]) == ["e10 900-1800 1 in 40s"]
}

test "a link isn't counted across a break or the end of a trip" {
  (start, end) = (moment(20), moment(30))
  interruption = each(
    Event.gap(Break { vehicle: "7", start, end, reason: :no_route }),
    Event.trip_closed(ClosedTrip {
      vehicle: "7",
      start,
      end,
      points: 2,
      thinned: 0,
      reason: :silence,
    }),
  )
  expect published([drive("7", "e00 e10", 0, 20), interruption, drive("7", "e10 e20", 30, 50)])
    == []
}

test "a period is published once, and a bus that's heard of later is marked late" {
  var times = TravelTimes(15m)
  expect times.after([drive("7", "e00 e10 e20", 0, 40)], 899) == []
  expect times.after([], 900) == ["e10 0-900 1 in 20s"]
  expect times.after([], 901) == []
  expect times.after([drive("8", "e00 e10 e20", 0, 60)], 902) == ["e10 0-900 1 in 30s late"]
}
