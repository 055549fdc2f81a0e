// Reads corridors from CSV, which has a row for each street of a corridor, in driving order.
import csv
import ./columns { padding }
import ./corridors { Corridor, FreeSpeed }
import ./links { Direction, Link, Street }
import ./street_map { StreetMap }

const required_columns: List<Text> = ["corridor", "street", "direction"]
const speed_column = "free_km_per_hour"

pub type BadHeader = missing(column: Text) | repeated(column: Text)

pub BadHeader is Shown {
  fn text(self) -> LogLine {
    match self {
      :missing(column) => "there's no column called {column}"
      :repeated(column) => "two columns are called {column}"
    }
  }
}

pub table Problem | message: LogLine {
  cell_count      | "the row has a different number of cells than the header"
  blank_name      | "the name is blank"
  unknown_street  | "the street isn't in the map"
  bad_direction   | "the direction isn't `forward` or `backward`"
  bad_speed       | "the speed isn't a whole number from 1 to 130"
  wrong_way       | "a one-way street is driven backward"
  repeated_street | "an earlier row has the same street and direction"
  not_connected   | "the street doesn't begin at the junction where the previous one ends"
  some_speeds     | "only some of the corridor's rows have a speed"
}

pub data BadRow { line: Size, corridor: Text, problem: Problem }

pub BadRow is Shown {
  fn text(self) -> LogLine { "line {@line}: corridor {@corridor}: {@problem.message}" }
}

// Returns the corridors in the order of their first rows. The cells are read as plain text, and not
// decoded, so that whatever is wrong with a row, its corridor can be named.
pub fn parse(text: Str, map: StreetMap) -> List<Corridor> {
  columns.refuse_unknown(text, "a corridor file", required_columns + [speed_column])
  var reader = csv.reader(text, ',')
  header = read_header(edit reader)
  var draft = Draft { streets: Map.of(map.streets, it => (map.names[it.number].id, it)) }
  while reader.next() {
    row = Row { header, cells: reader.row }
    draft.add(row) catch problem {
      fail BadRow { line: reader.line, corridor: row.trimmed("corridor"), problem }
    }
  }

  draft.corridors
}

fn read_header(edit reader: csv.Reader) -> List<Text> {
  var header = List<Text>()
  if reader.next() {
    for cell in reader.row {
      name = cell.trim_chars(padding)
      if header.has(name) { fail BadHeader.repeated(name) }
      header.push(name)
    }
  }

  for name in required_columns {
    if not header.has(name) { fail BadHeader.missing(name) }
  }

  header
}

type Row { header: [Text], cells: [Text] }

// A cell that the row doesn't have is blank.
fn Row.cell(self, column: Str) -> Str {
  at = @header.find(column) else return ""
  @cells.get(at) else ""
}

fn Row.trimmed(self, column: Str) -> Str { @cell(column).trim_chars(padding) }

fn Row.link(self, streets: Map<Text, Street>) -> Link {
  // The map keeps the spaces around an id.
  street = (streets.get(@cell("street")) else streets.get(@trimmed("street")))
    else fail Problem.unknown_street
  direction = Direction.from_name(@trimmed("direction")) else fail Problem.bad_direction
  street.links().first_where(link => link.direction == direction) else fail Problem.wrong_way
}

fn Row.speed(self) -> FreeSpeed? {
  digits = @trimmed(speed_column)
  if digits.is_empty() { return none }

  number = digits.parse_digits(10) else fail Problem.bad_speed
  some(FreeSpeed.of(number) else fail Problem.bad_speed)
}

// What has been read so far.
type Draft {
  streets: Map<Text, Street>,  // by id
  corridors: List<Corridor> = [],
  numbers: Map<Text, Size> = Map(),  // by name
  used: Set<(Size, Int)> = Set(),    // a corridor's number, and the id of one of its links
}

fn Draft.add(edit self, row: Row) {
  if row.cells.size != row.header.size { fail Problem.cell_count }

  name = row.trimmed("corridor")
  if name.is_blank() { fail Problem.blank_name }

  (link, speed) = (row.link(@streets), row.speed())
  number = @numbers.get_or_insert(name, @corridors.size)
  if not @used.add((number, link.id())) { fail Problem.repeated_street }

  if number == @corridors.size { return @corridors.push(Corridor(name, link, speed)) }

  edit corridor = @corridors[number]
  if corridor.last_link().end() != link.start() { fail Problem.not_connected }
  if (speed is none) != (corridor.free_time is none) { fail Problem.some_speeds }
  corridor.extend(link, speed)
}
