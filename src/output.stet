// Writes each event as one line of JSON.
import json { Json }
import ./events { Break, ClosedTrip, Event, Rejection }
import ./links { Direction }
import ./street_map { StreetMap }
import ./stretches { Seconds, Share, Stretch }

type Meters = Decimal(2)

type Line = stretch(StretchLine) | gap(Break) | trip_closed(ClosedTrip) | rejected(RejectedLine)

Line is Json {
  tag = :member("type")
  gap as "break"
}

data StretchLine { vehicle: Text, start: Moment, end: Moment, path: List<PathItem> }

data PathItem {
  street: Text,
  direction: Direction,
  from_meters: Meters,
  to_meters: Meters,
  seconds: Seconds,
  layover_seconds: Seconds,
}

data RejectedLine { line: Int, reason: Rejection }

pub fn line_for(map: StreetMap, event: Event) -> Text {
  line: Line = match event {
    :stretch(vehicle, stretch) => :stretch(stretch_line(map, vehicle, stretch))
    :gap(gap) => :gap(gap)
    :trip_closed(trip) => :trip_closed(trip)
    :rejected(number, reason) => :rejected(RejectedLine { line: number, reason })
  }

  json.encode(line) + "\n"
}

fn stretch_line(map: StreetMap, vehicle: Str, stretch: Stretch) -> StretchLine {
  // The seconds still add up in what's printed.
  claim result.path.sum(item => item.seconds.units + item.layover_seconds.units)
    == result.end.ms() - result.start.ms()

  path = stretch.shares.map(share => path_item(map, share))
  StretchLine { vehicle, start: stretch.start, end: stretch.end, path }
}

fn path_item(map: StreetMap, share: Share) -> PathItem {
  PathItem {
    street: map.names[share.piece.link.street.number].id,
    direction: share.piece.link.direction,
    from_meters: Meters.units(share.piece.from),
    to_meters: Meters.units(share.piece.to),
    seconds: share.driving,
    layover_seconds: share.layover,
  }
}
