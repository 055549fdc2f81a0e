import tzdata
import ./columns { UnknownColumn }
import ./towns { Line, fork, moment, place, schedule_at, town }

// The seconds of rest for bus 7 if it stands 200 m along the stem between these two times.
fn rest_seconds(rows: [Str], start: Int, end: Int, zone_name: Str = "UTC") -> Int {
  map = fork()
  schedule = schedule_at(map, 200, rows, zone_name)
  schedule.time_at("7", place(map, "stem", 200), moment(start), moment(end)).seconds()
}

test "only the time inside a window counts, and counts once" {
  expect rest_seconds(["08:01,08:05,,"], 0, 60) == 0
  expect rest_seconds(["08:01,08:05,,"], 50, 80) == 20
  expect rest_seconds(["08:01,08:05,,"], 0, 600) == 240
  expect rest_seconds(["08:03,08:06,,", "08:01,08:05,,", "08:02,08:03,,"], 0, 600) == 300
  expect rest_seconds(["08:01,08:02,,", "08:04,08:05,,"], 0, 600) == 120
}

test "a layover may be for some days, or for one bus" {
  expect rest_seconds(["08:00,09:00,mon fri,7"], 0, 30) == 30
  expect rest_seconds(["08:00,09:00,sat sun,"], 0, 30) == 0
  expect rest_seconds(["08:00,09:00,,8"], 0, 30) == 0
}

test "a window that passes midnight belongs to the day on which it opens" {
  expect rest_seconds(["23:00,08:01,sun,"], 0, 120) == 60
  expect rest_seconds(["23:00,08:01,mon,"], 0, 120) == 0
  expect rest_seconds(["00:00,00:00,,"], 0, 86_400) == 86_400
}

test "windows follow the local clock into summer time" {
  week = 7 * 86_400
  expect rest_seconds(["03:00,03:10,,"], 0, 30, "America/New_York") == 30
  expect rest_seconds(["03:00,03:10,,"], week, week + 30, "America/New_York") == 0
  expect rest_seconds(["04:00,04:10,,"], week, week + 30, "America/New_York") == 30
}

test "a bus has to be near the layover" {
  map = fork()
  schedule = schedule_at(map, 200, ["08:00,09:00,,"])
  expect schedule.time_at("7", place(map, "stem", each(149, 251)), moment(0), moment(30)) == 0s
  expect schedule.time_at("7", place(map, "stem", each(151, 249)), moment(0), moment(30)) == 30s
}

test "a layover that could never apply is refused" {
  expect schedule_at(fork(), -900, ["08:00,09:00,,"]) fails BadSchedule {
    line: 2,
    problem: :no_street,
  }

  expect schedule_at(fork(), 0, ["08:00,09:00,monday,"]) fails BadSchedule {
    problem: :bad_days,
    ..,
  }

  expect schedule_at(fork(), 0, ["8 am,09:00,,"]) fails csv.RecordError { column: "from", .. }
}

type Coordinate = Int where -150 <= it <= 150
type Spot = (Coordinate, Coordinate)

test "a layover reaches all of a street that's within its distance, and no more" (
  from: Spot,
  bends: [Spot; 3],
  to: Spot,
) {
  // The second street is there so that the layover is never refused.
  map = town([
    Line { id: "a", from, bends: bends.map(((east, north)) => (east, north)), to },
    Line { id: "beside", from: (0, 0), to: (0, 1) },
  ])
  schedule = schedule_at(map, 0, ["08:00,09:00,,"])
  (forward, backward) = (place(map, "a", 0).link, place(map, "-a", 0).link)

  // Walk the street on flat paper, where the layover is at (0, 0) and reaches 50 m.
  shape = [from, bends[0], bends[1], bends[2], to].map(((east, north)) => (F64(east), F64(north)))
  var walked = 0.0
  for i in 1..shape.size {
    (east, north) = (shape[i].0 - shape[i - 1].0, shape[i].1 - shape[i - 1].1)
    for step in 0..=40 {
      part = F64(step) / 40.0
      meters = (shape[i - 1].0 + east * part).hypot(shape[i - 1].1 + north * part)
      if (meters - 50.0).abs() < 0.1 { continue }  // Lengths are rounded to centimeters.

      offset = min(geo.centimeters(walked + east.hypot(north) * part), forward.length())
      for (link, at) in [(forward, offset), (backward, forward.length() - offset)] {
        time = schedule.time_at("7", Place { link, offset: at }, moment(0), moment(30))
        expect (time > 0s) == (meters < 50.0)
      }
    }

    walked += east.hypot(north)
  }
}

test "spaces around a layover's vehicle are ignored, as they are in the feed" {
  expect rest_seconds(["08:00,09:00,,{each(" 7", "7 ", " ", `" 7"`)}"], 0, 30) == 30
  expect rest_seconds(["08:00,09:00,, 8"], 0, 30) == 0
}

// When New York's clocks went from 02:00 to 03:00 in 2020, and from 02:00 back to 01:00.
const spring_change = 6 * 86_400 - 3600
const autumn_change = 244 * 86_400 - 7200

test "a window follows the clocks when they change between two points" {
  (spring, autumn) = (spring_change, autumn_change)
  expect rest_seconds(["03:00,04:00,,"], spring - 120, spring + 120, "America/New_York") == 120
  expect rest_seconds(["02:00,03:00,,"], autumn - 120, autumn + 120, "America/New_York") == 0
}

type MinuteOfNight = Int where 0 <= it < 300
type Minutes = Int where 1 <= it <= 150

test "a window has just the minutes at which the local clock is in it" (
  opens: MinuteOfNight,
  length: Minutes,
  before: Minutes,
  after: Minutes,
  is_spring: Bool,
) {
  change = if is_spring { spring_change } else { autumn_change }
  new_york = tzdata.load("America/New_York") else panic("it's a zone")
  var expected = 0
  for minute in -before..after {
    shown = new_york.to_local(moment(change + minute * 60)).time.ms_since_midnight() / 60_000
    if opens <= shown < opens + length { expected += 60 }
  }

  window = [opens, opens + length].map(it => "0{it / 60}:{(it % 60).zero_pad(2)}").join(",")
  (start, end) = (change - before * 60, change + after * 60)
  expect rest_seconds(["{window},,"], start, end, "America/New_York") == expected
}

// Each column that a schedule may have, with its cell in a layover for bus 8 on Sunday mornings.
const sunday_cells: List<(Text, Text)> = [
  ("latitude", "0"),
  ("longitude", "0"),
  ("radius", "20"),
  ("from", "08:00"),
  ("to", "09:00"),
  ("days", "sun"),
  ("vehicle", "8"),
  ("note", `"mon, 7"`),
]

type Typo = cut_short | plural | capitals | blank

fn Typo.applied_to(self, name: Str) -> Text {
  match self {
    :cut_short => copy name[..name.size - 1]
    :plural => "{name}s"
    :capitals => name.upper_ascii()
    :blank => ""
  }
}

type Column = Int where 0 <= it < 8
type Spaces = Int where 0 <= it <= 2

test "each column of a schedule is obeyed, or else the first unknown one is named" (
  order: [u8; 8],
  spaces: [(Spaces, Spaces); 8],
  typos: [(Column, Typo)?; 2],
  has_row: Bool,
) {
  cells = List.filled_by(8, i => i).sorted_by(i => order[i]).map(i => sunday_cells[i])
  var names = cells.map(cell => cell.0)
  for typo in typos {
    if typo is some((at, kind)) { names[at] = kind.applied_to(cells[at].0) }
  }

  header = List.filled_by(8, i => " ".repeat(spaces[i].0) + names[i] + " ".repeat(spaces[i].1))
  text = header.join(",") + "\n" + if has_row { cells.map(cell => cell.1).join(",") } else { "" }
  unknown = names.first_where(name => not cells.any(cell => cell.0 == name))
  schedule = parse(text, Zone.new_utc(), fork(), 30.0) catch e {
    name = unknown else panic("a good schedule was refused: {e}")
    message: LogLine = "line 1: a schedule can't have a column called {name}"
    expect "{e}" == "{message}"
    return
  }

  expect unknown is none
  (bus, day) = (each("7", "8"), each(0, 6))
  start = moment(day * 86_400)
  expect schedule.time_at(bus, place(fork(), "stem", 0), start, start + 2h)
    == if has_row and bus == "8" and day == 6 { 1h } else { 0s }
}

test "a column isn't let in by padding that would keep it from being read" {
  name = "days{each("\n", "\r", "\u{c}", "\u{a0}")}"
  text = "latitude,longitude,radius,from,to,\"{name}\"\n"
  expect parse(text, Zone.new_utc(), fork(), 30.0) fails UnknownColumn { line: 1, .. }
}
