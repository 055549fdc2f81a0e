// The schedule of where and when buses rest between runs.
import csv
import time { TimeOfDay }
import zone { Zone }
import ./columns
import ./geo
import ./links { Link, Place }
import ./street_map { StreetMap }

// These are in the order of `Date.weekday`.
type Weekday = mon | tue | wed | thu | fri | sat | sun

// A window of local time, which comes around on each of its days.
type Layover {
  opens: Duration,  // after midnight
  length: Duration,
  days: List<Weekday>,
  vehicle: Text?,  // none if it's for any bus
}

// A part of a link, in centimeters, on which a bus counts as being at a layover.
type Stand { layover: Size, from: Int, to: Int }

pub type Schedule {
  zone: Zone = Zone.new_utc(),
  layovers: List<Layover> = [],
  stands: Map<Int, List<Stand>> = Map(),  // by link id
}

pub fn Schedule.empty() -> Schedule { Schedule {} }

pub fn Schedule.has_layover_on(self, link: Link) -> Bool { @stands.has(link.id()) }

type Window = (Moment, Moment)

// Returns the time between `start` and `end` that's in a layover which reaches this place. Time
// that's in two layovers counts once.
pub fn Schedule.time_at(self, vehicle: Str, place: Place, start: Moment, end: Moment) -> Duration {
  stands = @stands.get(place.link.id()) else return 0s
  if @zone.next_change(start) is some(change) and change < end {
    return @time_at(vehicle, place, start, change) + @time_at(vehicle, place, change, end)
  }

  utc_offset = @zone.offset_at(start).seconds * 1s
  var windows = List<Window>()
  for stand in stands {
    layover = @layovers[stand.layover]
    if not stand.from <= place.offset <= stand.to { continue }
    if layover.vehicle is some(only) and only != vehicle { continue }

    // Every window is moved by the same offset, so they can stay in local time.
    windows.append(layover.windows_between(start + utc_offset, end + utc_offset))
  }

  time_covered(windows)
}

// Returns the parts of the layover's windows that are between two local times.
fn Layover.windows_between(self, start: Moment, end: Moment) -> List<Window> {
  var windows = List<Window>()
  var midnight = start.round_down(24h) - 24h  // Yesterday's window may still be open.
  while midnight < end {
    (from, to) = (max(midnight + @opens, start), min(midnight + @opens + @length, end))
    if from < to and @days.has(Weekday.all[time.date(midnight).weekday() - 1]) {
      windows.push((from, to))
    }

    midnight += 24h
  }

  windows
}

fn time_covered(take windows: List<Window>) -> Duration {
  windows.sort()
  var total = 0s, covered_until: Moment? = none
  for (from, to) in windows {
    new_from = max(from, covered_until else from)
    if new_from < to {
      total += to - new_from
      covered_until = to
    }
  }

  total
}

type Radius = F64 where 0.0 <= it <= 1000.0, "must be 0 to 1000 meters"

data Row {
  latitude: F64,
  longitude: F64,
  radius: Radius,
  from: TimeOfDay,
  to: TimeOfDay,
  days: Text = "",
  vehicle: Text? = none,
}

Row is csv.Csv

pub table Problem | message: LogLine {
  bad_position    | "the latitude or the longitude is out of range"
  bad_days        | "the days aren't a list such as `mon tue sat`"
  no_street       | "no street is near this layover"
}

pub data BadSchedule { line: Size, problem: Problem }

pub BadSchedule is Shown {
  fn text(self) -> LogLine { "line {@line}: {@problem.message}" }
}

// Reads a schedule from CSV. Noise can place a standing bus some way from where it is, so each
// radius is widened by `allowance` meters.
pub fn parse(text: Str, zone: Zone, map: StreetMap, allowance: F64) -> Schedule {
  columns.refuse_unknown(text, "a schedule", csv.column_names<Row>())
  var schedule = Schedule { zone }, reader = csv.named_reader(text, ',')
  while reader.next() {
    options = csv.RecordOptions { allow_missing: ["days", "vehicle"], trim_cells: true }
    row = reader.decode<Row>(options)
    line = reader.line
    days = parse_days(row.days) else fail BadSchedule { line, problem: :bad_days }
    position = geo.from_degrees(row.latitude, row.longitude)
      else fail BadSchedule { line, problem: :bad_position }
    pieces = map.pieces_within(position, row.radius + allowance)
    if pieces.is_empty() { fail BadSchedule { line, problem: :no_street } }

    for piece in pieces {
      stand = Stand { layover: schedule.layovers.size, from: piece.from, to: piece.to }
      schedule.stands.get_or_insert(piece.link.id(), []).push(stand)
    }

    (opens, closes) = (row.from.ms_since_midnight() * 1ms, row.to.ms_since_midnight() * 1ms)
    length = if opens < closes { closes - opens } else { closes + 24h - opens }
    schedule.layovers.push(Layover { opens, length, days, vehicle: row.vehicle })
  }

  schedule
}

fn parse_days(text: Str) -> List<Weekday>? {
  if text.is_blank() { return Weekday.all.map(day => day) }

  var days = List<Weekday>()
  for word in text.words() { days.push(try Weekday.from_name(word)) }
  days
}
