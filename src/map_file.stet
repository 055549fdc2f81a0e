// Reads a street map from CSV, which has a row for each street from one junction to the next.
import csv
import ./geo { Position }
import ./street_map { StreetMap, StreetName }

// How far apart two streets may draw the junction that they share, in meters. More than this
// usually means that a shape is drawn backward, which would turn a one-way street around.
const junction_tolerance = 10.0

data Row { id: Text, name: Text = "", from: Text, to: Text, one_way: Bool, shape: Text }
Row is csv.Csv

pub table Problem | message: LogLine {
  repeated_id     | "an earlier street has the same id"
  bad_shape       | "the shape isn't LINESTRING (longitude latitude, longitude latitude, ...)"
  moved_junction  | "the shape doesn't run from the junction `from` to the junction `to`"
  no_streets      | "the map has no streets"
}

pub data BadMap { line: Size, problem: Problem }

pub BadMap is Shown {
  fn text(self) -> LogLine { "line {@line}: {@problem.message}" }
}

pub fn parse(text: Str) -> StreetMap {
  var map = StreetMap.new(), ids = Set<Text>(), junctions = Map<Text, Size>()
  var reader = csv.named_reader(text, ',')
  while reader.next() {
    row = reader.decode<Row>(csv.RecordOptions { allow_missing: ["name"] })
    line = reader.line
    if not ids.add(row.id) { fail BadMap { line, problem: :repeated_id } }

    var shape = parse_shape(row.shape) else fail BadMap { line, problem: :bad_shape }
    (first, last) = (shape[0], shape[shape.size - 1])
    from = junctions.get_or_insert_by(row.from, () => map.add_junction(first))
    to = junctions.get_or_insert_by(row.to, () => map.add_junction(last))
    if not (is_same_spot(map.junctions[from], first) and is_same_spot(map.junctions[to], last)) {
      fail BadMap { line, problem: :moved_junction }
    }

    // Closing any small gap keeps a route from being shorter than a straight line.
    shape[0] = map.junctions[from]
    shape[shape.size - 1] = map.junctions[to]
    map.add_street(StreetName { id: row.id, name: row.name }, from, to, row.one_way, shape)
  }

  if ids.is_empty() { fail BadMap { line: 1, problem: :no_streets } }
  map
}

fn is_same_spot(a: Position, b: Position) -> Bool { geo.meters_between(a, b) <= junction_tolerance }

// Reads a line of two or more points in the well-known text (WKT) format.
fn parse_shape(text: Str) -> List<Position>? {
  in_brackets = (try text.trim().strip_prefix("LINESTRING")).trim()
  pairs = try (try in_brackets.strip_prefix("(")).strip_suffix(")")

  var shape = List<Position>()
  for pair in pairs.split(',') {
    [longitude, latitude] = pair.words().list() else return none
    shape.push(try geo.from_degrees(try latitude.to_float(), try longitude.to_float()))
  }

  if shape.size >= 2 { shape } else { none }
}
