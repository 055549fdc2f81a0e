// Reads the lines of the feed, each of which is `vehicle,time,latitude,longitude`.
import csv
import time
import ./events { Rejection }
import ./geo
import ./points { Point }

const header: List<Text> = ["vehicle", "time", "latitude", "longitude"]

// How far a bus's clock may be ahead of this machine's.
const max_clock_lead = 10m

pub type Entry = point(vehicle: Text, Point) | nothing | rejected(Rejection)

// `now` is this machine's time.
pub fn parse_line(line: [u8], now: Moment) -> Entry {
  text = line.utf8() else return :rejected(:bad_line)
  rows = csv.rows(text, ',') catch _ { return :rejected(:bad_line) }
  if text.is_blank() or rows == [header] { return :nothing }

  [[vehicle, when, latitude, longitude]] = rows else return :rejected(:bad_line)
  if vehicle.is_blank() { return :rejected(:bad_line) }

  moment = parse_time(when.trim()) else return :rejected(:bad_time)
  if moment > now + max_clock_lead { return :rejected(:future_time) }

  position = parse_position(latitude.trim(), longitude.trim()) else return :rejected(:bad_position)
  :point(vehicle.trim(), Point { time: moment, position })
}

// Reads RFC 3339 or whole seconds since 1970. The output has milliseconds, so no more is kept.
fn parse_time(text: Str) -> Moment? {
  moment = try if text.to_int() is some(seconds) {
    Moment.checked_from_seconds(seconds)
  } else {
    time.parse(text)
  }

  if moment >= Moment.epoch() { moment.round_down(1ms) } else { none }
}

fn parse_position(latitude: Str, longitude: Str) -> geo.Position? {
  geo.from_degrees(try latitude.to_float(), try longitude.to_float())
}
