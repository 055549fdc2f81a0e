// These tests time a few stretches that are written by hand. drawn_rows.tests has whole mornings.
import ./drives { Drives }
import ./events { Break, ClosedTrip }
import ./routes { Route }
import ./setup { Setup }
import ./stretches { Rest, Stretch }
import ./towns { corridors_along, grid, moment, outline, place, setup_for }

// A drive from the middle of the first link to the middle of the last. Each is 200 m long.
fn drive(
  vehicle: Str,
  names: Str,
  start: Int,
  end: Int,
  rest: Rest? = none,
  stay_start: Int? = none,
) -> Event {
  map = grid([])
  route = Route(names.words().map(name => place(map, name, 0).link), 100_00, 100_00)
  :stretch(vehicle, Stretch(route, moment(start), moment(end), rest, moment(stay_start else start)))
}

type Timer { drives: Drives = Drives.new(), times: TravelTimes = TravelTimes(15m) }

// Records the events, and returns the rows of the periods that ended by `until`.
fn Timer.after(edit self, events: [Event], until: Int, corridors: [Text] = []) -> List<Text> {
  setup = Setup { ..setup_for(grid([])), corridors: corridors_along(grid([]), corridors) }
  for event in events { @drives.record(setup, event, edit @times) }
  @drives.settle(moment(until), edit @times, (_, _) => false)
  var published = List<Event>()
  @times.publish(moment(until), edit published)
  outline(grid([]), published)
}

fn published(events: [Event], corridors: [Text] = []) -> List<Text> {
  var timer = Timer {}
  timer.after(events, 9000, corridors)
}

test "a link counts once a bus has driven all of it, however many stretches that took" {
  events = [drive("7", "e00 e10", 0, 20), drive("7", "e10", 20, 50)]
  expect published(events) == []
  expect published(events + [drive("7", "e10 e20 n30", 50, 90)])
    == ["e10 0-900 1 in 50s", "e20 0-900 1 in 20s"]
}

test "a turn back along a bus's first street doesn't count, but one along a later street does" {
  expect published([drive("7", "e10 -e10 -e00 e00 e10", 0, 80)])
    == ["e00 0-900 1 in 20s", "-e00 0-900 1 in 20s"]
}

test "buses, directions and periods are kept apart" {
  expect published([
    drive("7", "e00 e10", 0, 20),
    drive("8", "e00 e10", 0, 40),
    drive("9", "-e20 -e10 -e00", 0, 40),
    drive("7", "e10 e20", 20, 40),
    drive("8", "e10 e20", 40, 80),
    drive("10", "e00 e10 e20", 880, 920),
  ]) == ["e10 0-900 2 in 60s", "-e10 0-900 1 in 20s", "e10 900-1800 1 in 20s"]
}

test "a layover is left out, but a link is left at the time after it" {
  rest = Rest { piece: 1, length: 120s }
  expect published([drive("7", "e00 e10 e20", 800, 1000, rest)]) == ["e10 900-1800 1 in 40s"]
}

test "a link isn't counted across a break or the end of a trip" {
  (start, end) = (moment(20), moment(30))
  interruption = each(
    Event.gap(Break { vehicle: "7", start, end, reason: :no_route }),
    Event.trip_closed(ClosedTrip {
      vehicle: "7",
      start,
      end,
      points: 2,
      thinned: 0,
      reason: :silence,
    }),
  )
  expect published([drive("7", "e00 e10", 0, 20), interruption, drive("7", "e10 e20", 30, 50)])
    == []
}

test "a period is published once, and a bus that's heard of later is marked late" {
  var timer = Timer {}
  expect timer.after([drive("7", "e00 e10 e20", 0, 40)], 899) == []
  expect timer.after([], 900) == ["e10 0-900 1 in 20s"]
  expect timer.after([], 901) == []
  expect timer.after([drive("8", "e00 e10 e20", 0, 60)], 902) == ["e10 0-900 1 in 30s late"]
}

// Returns the streets that are timed, of a bus that sets out slowly along e00 and e10.
fn timed_after_e10(events: [Event]) -> Text {
  published([drive("7", "e00 e10", -300, 0)] + events).map(row => row.cut(' ').0).join(" ")
}

test "one stretch is an unlikely detour only above 50 km/h, however long it lasts" {
  // It drives 1,000 m, and ends 200 m from where it began.
  expect timed_after_e10([drive("7", "e10 e20 n30 -e21 -n20 e20", 0, 71)]) == ""
  expect timed_after_e10([drive("7", "e10 e20 n30 -e21 -n20 e20", 0, 72)])
    == "e10 e20 -n20 -e21 n30"
  expect timed_after_e10([drive("7", "e10 {"e20 n30 -e21 -n20 ".repeat(3)}e20", 0, 150)]) == ""
}

test "a fast stretch is an unlikely detour only above 1.5 times the straight line" {
  // They drive 1.41 and 1.57 times as far.
  expect timed_after_e10([drive("7", "e10 n20", 0, 10)]) == "e10"
  expect timed_after_e10([drive("7", "e10 n20 n21 -e12 n12", 0, 30)]) == ""
}

test "a detour's speed is over all of its time, with any layover" {
  // It drives 1,000 m in 100 s, of which 33 s are layover.
  out = drive("7", "e10 e20 n30", 0, 90, Rest { piece: 0, length: 60s })
  expect timed_after_e10([out, drive("7", "n30 -e21 -e11 -e01", 90, 100)])
    == "e10 -e11 e20 -e21 n30"
}

test "two stretches make a detour only if they last two minutes at most, with nothing between" {
  // The first is too direct to be one, and the second too slow.
  out = drive("7", "e10 e20 n30 n31 n32", 0, 40)
  back = "n32 -e23 -e13 -e03 -n02 -n01"
  up_to_n31 = "-n02 -e03 e10 -e13 e20 -e23 n30 n31"
  expect timed_after_e10([out, drive("7", back, 40, 120)]) == ""
  expect timed_after_e10([out, drive("7", back, 40, 121)]) == "{up_to_n31} n32"

  back_later = drive("7", back, 41, 120)
  gap = Break { vehicle: "7", start: moment(40), end: moment(41), reason: :no_route }
  expect timed_after_e10([out, drive("7", "n32", 40, 41), back_later]) == "{up_to_n31} n32"
  expect timed_after_e10([out, :gap(gap), back_later]) == up_to_n31
}

test "after a detour, a bus is timed from the next street that it enters, even by a turn" {
  detour = drive("7", "e10 n20 -e11", 0, 20)
  expect timed_after_e10([detour, drive("7", "-e11", 20, 30), drive("7", "-e11 e11 e21", 30, 90)])
    == "e11"
}

test "a run is in the period in which it ended, after its streets and in the file's order" {
  events = [drive("7", "e00 e10 e20 n30", 860, 920), drive("8", "e00 e10 e20 n30", 900, 930)]
  expect published(events, ["e20", "e10 e20", "e10"]) == [
    "e10 0-900 1 in 20s",
    "#2 0-900 20s",
    "e10 900-1800 1 in 10s",
    "e20 900-1800 2 in 30s",
    "#0 900-1800 10s 20s",
    "#1 900-1800 20s 40s",
    "#2 900-1800 10s",
  ]
}

test "a late row has only its own runs" {
  var timer = Timer {}
  expect timer.after([drive("7", "e00 e10 e20", 0, 40)], 900, ["e10"]).last() == "#0 0-900 20s"
  expect timer.after([drive("8", "e00 e10 e20", 0, 60)], 901, ["e10"]).last() == "#0 0-900 30s late"
}

// Returns the corridor's rows, for a bus that has just driven e10 in 20 s and is halfway along e20.
fn runs_after_e10(corridor: Str, events: [Event]) -> List<Text> {
  published([drive("7", "e00 e10 e20", 0, 40)] + events, [corridor])
    .filter(row => row.starts_with("#"))
}

test "parking or a break spoils a run, and a layover is left out of it" {
  onward = drive("7", "e20 n30 n31", 1500, 1540)
  rest = Rest { piece: 0, length: 1h }
  gap = Break { vehicle: "7", start: moment(40), end: moment(1500), reason: :no_route }
  expect runs_after_e10("e10 e20 n30", [drive("7", "e20", 40, 1500, rest), onward])
    == ["#0 900-1800 60s"]
  expect runs_after_e10("e10 e20 n30", [drive("7", "e20", 40, 1500), onward]) == []
  expect runs_after_e10("e10 e20 n30", [:gap(gap), onward]) == []
}

test "a detour spoils a run, even if it's only the next stretch that shows it" {
  // The way out is too direct to be a detour by itself.
  (out, corridor) = (drive("7", "e20 n30 n31", 40, 60), each("e10 e20", "e10 e20 n30 n31"))
  expect runs_after_e10(corridor, [out, drive("7", "n31 -e22 -n21", 60, 80)]) == []
  expect runs_after_e10(corridor, [out, drive("7", "n31 -e22 -n21", 60, 150)]).size == 1
}

test "the drives on either side of a detour aren't joined into a run" {
  way_in = drive("7", "e00 e10 e20", 0, 40)
  detour = drive("7", "e20 n30 -e21 -n20", 41, 70)
  way_out = drive("7", "-n20 e20 n30", 70, 200)
  expect published([way_in, drive("7", "e20", 40, 41), detour, way_out], ["e10 e20"])
    == ["e10 0-900 1 in 20s", "e20 0-900 1 in 65s"]
}

// The bus stays put from 08:00 on. Its path takes 200 s over e10, and then goes round a block.
fn round_the_block(start: Int) -> List<Event> {
  [
    drive("7", "e00 e10 e20", start, start + 400, stay_start: 0),
    drive("7", "e20 n30 -e21", start + 400, start + 600, stay_start: 0),
    drive("7", "-e21 -n20 e20", start + 600, start + 800, stay_start: 0),
  ]
}

test "a loop in a stay isn't timed, nor any run in it, but the drives before and after it are" {
  onward = drive("7", "e20 n30 n31", 800, 880, stay_start: 0)
  expect published(round_the_block(0) + [onward, drive("7", "n31 n32", 880, 900)], [
    "e10 e20", "-n20 e20", "e20 n30",
  ])
    == [
      "e10 0-900 1 in 200s",
      "e20 0-900 1 in 70s",
      "n30 0-900 1 in 40s",
      "n31 0-900 1 in 30s",
      "#2 0-900 110s",
    ]
}

test "a loop is timed if the bus has stayed put for under 30 s, or has moved on since it began" {
  lap = "e20 n30 -e21 -n20 e20"
  expect published([drive("7", lap, 100, 300, stay_start: 71)]).size == 3
  expect published([drive("7", lap, 100, 300, stay_start: 70)]) == []

  moved_on = drive("7", "-e21 -n20 e20", 600, 800, stay_start: 500)
  expect published(round_the_block(0)[..2] + [moved_on]).size == 5
}

test "no row waits for a loop to close, and once one has, later drives go as they fall due" {
  var timer = Timer {}
  events = round_the_block(400)
  expect timer.after(events[..2], 900) == ["e10 0-900 1 in 200s", "e20 0-900 1 in 150s"]
  expect timer.after(events[2..] + [drive("7", "e20 n30", 1200, 1300, stay_start: 0)], 1800) == []
  expect published(round_the_block(0) + [drive("7", "e20 n30", 800, 880, stay_start: 0)])
    == ["e10 0-900 1 in 200s"]
}
