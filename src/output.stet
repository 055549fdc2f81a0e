// Writes each event as one line of JSON.
import json { Json }
import ./events { Break, ClosedTrip, Event, Rejection, TravelTime }
import ./links { Direction }
import ./street_map { StreetMap }
import ./stretches { Seconds, Share, Stretch }

type Meters = Decimal(2)
type Speed = Decimal(1)

type Line =
  | stretch(StretchLine)
  | gap(Break)
  | trip_closed(ClosedTrip)
  | travel_time(TravelTimeLine)
  | rejected(RejectedLine)

Line is Json {
  tag = :member("type")
  gap as "break"
}

data StretchLine { vehicle: Text, start: Moment, end: Moment, path: List<PathItem> }

data PathItem {
  street: Text,
  direction: Direction,
  from_meters: Meters,
  to_meters: Meters,
  seconds: Seconds,
  layover_seconds: Seconds,
}

data TravelTimeLine {
  street: Text,
  name: Text,
  direction: Direction,
  start: Moment,
  end: Moment,
  meters: Meters,
  buses: Int,
  total_seconds: Seconds,
  mean_seconds: Seconds,
  km_per_hour: Speed?,  // none if the street is too short to take any time
  late: Bool,
}

data RejectedLine { line: Int, reason: Rejection }

pub fn line_for(map: StreetMap, event: Event) -> Text {
  line: Line = match event {
    :stretch(vehicle, stretch) => :stretch(stretch_line(map, vehicle, stretch))
    :gap(gap) => :gap(gap)
    :trip_closed(trip) => :trip_closed(trip)
    :travel_time(row) => :travel_time(travel_time_line(map, row))
    :rejected(number, reason) => :rejected(RejectedLine { line: number, reason })
  }

  json.encode(line) + "\n"
}

fn stretch_line(map: StreetMap, vehicle: Str, stretch: Stretch) -> StretchLine {
  claim result.vehicle == vehicle and result.start == stretch.start and result.end == stretch.end

  // The path that's printed is the one that was committed, and no second changes its kind.
  claim result.path.size == stretch.shares.size
  claim every i, item in result.path {
    Share { piece, driving, layover } = stretch.shares[i]
    item.street == map.names[piece.link.street.number].id
      and item.direction == piece.link.direction
      and item.from_meters.units == piece.from
      and item.to_meters.units == piece.to
      and item.seconds == driving
      and item.layover_seconds == layover
  }

  // The seconds still add up in what's printed.
  claim result.path.sum(item => item.seconds.units + item.layover_seconds.units)
    == result.end.ms() - result.start.ms()

  path = stretch.shares.map(share => path_item(map, share))
  StretchLine { vehicle, start: stretch.start, end: stretch.end, path }
}

fn path_item(map: StreetMap, share: Share) -> PathItem {
  PathItem {
    street: map.names[share.piece.link.street.number].id,
    direction: share.piece.link.direction,
    from_meters: Meters.units(share.piece.from),
    to_meters: Meters.units(share.piece.to),
    seconds: share.driving,
    layover_seconds: share.layover,
  }
}

fn travel_time_line(map: StreetMap, row: TravelTime) -> TravelTimeLine {
  street = map.names[row.link.street.number]
  TravelTimeLine {
    street: street.id,
    name: street.name,
    direction: row.link.direction,
    start: row.start,
    end: row.end,
    meters: Meters.units(row.link.length()),
    buses: row.buses,
    total_seconds: row.total,
    mean_seconds: row.total.div(row.buses, :half_up),
    km_per_hour: km_per_hour(row.link.length() * row.buses, row.total),
    late: row.is_late,
  }
}

fn km_per_hour(centimeters: Int, time: Seconds) -> Speed? {
  if time == 0 { return none }
  Speed.from_ratio(centimeters * 36, time.units, :half_up)  // 1 cm/ms is 36 km/h.
}
