// Writes each event as one line of JSON.
import json { Json }
import ./corridors { Corridor }
import ./events { Break, ClosedTrip, CorridorTime, Event, Rejection, TravelTime }
import ./links { Direction }
import ./setup { Setup }
import ./speeds { Speed }
import ./street_map { StreetMap }
import ./stretches { Seconds, Share, Stretch }

type Meters = Decimal(2)

type Line =
  | stretch(StretchLine)
  | gap(Break)
  | trip_closed(ClosedTrip)
  | travel_time(TravelTimeLine)
  | corridor_time(CorridorTimeLine)
  | rejected(RejectedLine)

Line is Json {
  tag = :member("type")
  gap as "break"
}

data StretchLine { vehicle: Text, start: Moment, end: Moment, path: List<PathItem> }

data PathItem {
  street: Text,
  direction: Direction,
  from_meters: Meters,
  to_meters: Meters,
  seconds: Seconds,
  layover_seconds: Seconds,
}

data TravelTimeLine {
  street: Text,
  name: Text,
  direction: Direction,
  start: Moment,
  end: Moment,
  meters: Meters,
  buses: Int,
  total_seconds: Seconds,
  mean_seconds: Seconds,
  km_per_hour: Speed?,  // none if the street is too short to take any time
  late: Bool,
}

data CorridorTimeLine {
  corridor: Text,
  start: Moment,
  end: Moment,
  meters: Meters,
  buses: Int,
  total_seconds: Seconds,
  mean_seconds: Seconds,
  km_per_hour: Speed?,  // left out if it's none, as a street's is
  median_seconds: Seconds,
  p95_seconds: Seconds,
  // These two are never left out, and `some(none)` is written as null.
  free_seconds: Seconds??,
  delay_seconds: Seconds??,
  run_seconds: List<Seconds>,
  late: Bool,
}

data RejectedLine { line: Int, reason: Rejection }

pub fn line_for(setup: Setup, event: Event) -> Text {
  Setup { map, corridors, .. } = setup
  line: Line = match event {
    :stretch(vehicle, stretch) => :stretch(stretch_line(map, vehicle, stretch))
    :gap(gap) => :gap(gap)
    :trip_closed(trip) => :trip_closed(trip)
    :travel_time(row) => :travel_time(travel_time_line(map, row))
    :corridor_time(row) => :corridor_time(corridor_time_line(corridors.all[row.corridor], row))
    :rejected(number, reason) => :rejected(RejectedLine { line: number, reason })
  }

  json.encode(line) + "\n"
}

fn stretch_line(map: StreetMap, vehicle: Str, stretch: Stretch) -> StretchLine {
  claim result.vehicle == vehicle and result.start == stretch.start and result.end == stretch.end

  // The path that's printed is the one that was committed, and no second changes its kind.
  claim result.path.size == stretch.shares.size
  claim every i, item in result.path {
    Share { piece, driving, layover } = stretch.shares[i]
    item.street == map.names[piece.link.street.number].id
      and item.direction == piece.link.direction
      and item.from_meters.units == piece.from
      and item.to_meters.units == piece.to
      and item.seconds == driving
      and item.layover_seconds == layover
  }

  // The seconds still add up in what's printed.
  claim result.path.sum(item => item.seconds.units + item.layover_seconds.units)
    == result.end.ms() - result.start.ms()

  path = stretch.shares.map(share => path_item(map, share))
  StretchLine { vehicle, start: stretch.start, end: stretch.end, path }
}

fn path_item(map: StreetMap, share: Share) -> PathItem {
  PathItem {
    street: map.names[share.piece.link.street.number].id,
    direction: share.piece.link.direction,
    from_meters: Meters.units(share.piece.from),
    to_meters: Meters.units(share.piece.to),
    seconds: share.driving,
    layover_seconds: share.layover,
  }
}

fn travel_time_line(map: StreetMap, row: TravelTime) -> TravelTimeLine {
  street = map.names[row.link.street.number]
  TravelTimeLine {
    street: street.id,
    name: street.name,
    direction: row.link.direction,
    start: row.start,
    end: row.end,
    meters: Meters.units(row.link.length()),
    buses: row.buses,
    total_seconds: row.total,
    mean_seconds: row.total.div(row.buses, :half_up),
    km_per_hour: speeds.mean(row.link.length() * row.buses, row.total),
    late: row.is_late,
  }
}

fn corridor_time_line(corridor: Corridor, row: CorridorTime) -> CorridorTimeLine {
  // Rows are combined by their runs, so the line has just those, and its other figures agree.
  claim result.run_seconds == row.runs and result.buses == row.runs.size
  claim result.total_seconds.units == row.runs.sum(run => run.units)
  claim is_percentile(result.median_seconds, row.runs, 50)
  claim is_percentile(result.p95_seconds, row.runs, 95)

  // A fast run never hides another's delay.
  claim if corridor.free_time is some(free) {
    result.delay_seconds is some(some(delay))
      and delay >= 0
      and every run in row.runs { delay.units >= run.units - free.units }
  }

  runs = row.runs
  (length, total) = (corridor.links.sum(link => link.length()), runs.sum(run => run))
  CorridorTimeLine {
    corridor: corridor.name,
    start: row.start,
    end: row.end,
    meters: Meters.units(length),
    buses: runs.size,
    total_seconds: total,
    mean_seconds: total.div(runs.size, :half_up),
    km_per_hour: speeds.mean(length * runs.size, total),
    median_seconds: percentile(runs, 50),
    p95_seconds: percentile(runs, 95),
    free_seconds: some(corridor.free_time),
    delay_seconds: some(corridor.free_time.map(free => delay(runs, free))),
    run_seconds: runs,
    late: row.is_late,
  }
}

fn delay(runs: [Seconds], free_time: Seconds) -> Seconds {
  runs.sum(run => max(run - free_time, 0))
}

// It's the shortest of the runs' times that at least `percent` of them don't exceed.
spec fn is_percentile(time: Seconds, runs: [Seconds], percent: Int) -> Bool {
  runs.has(time)
    and runs.count(run => run <= time) * 100 >= runs.size * percent
    and runs.count(run => run < time) * 100 < runs.size * percent
}

fn percentile(runs: [Seconds], percent: Int) -> Seconds {
  require runs.size > 0 and runs.is_sorted() and 0 < percent <= 100
  claim is_percentile(result, runs, percent)

  runs[(runs.size * percent).ceil_div(100) - 1]
}
