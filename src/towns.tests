// Small maps for tests, which are laid out in meters east and north of a point on the equator.
import tzdata
import ./corridor_file
import ./events { Event }
import ./geo { Position }
import ./layovers { Schedule }
import ./links { Direction, Link, Place }
import ./points { Point }
import ./routes { Route }
import ./runs { Corridors }
import ./setup { Setup }
import ./street_map { StreetMap, StreetName }

pub fn latitude(north: Int) -> F64 { F64(north) / 110_574.276 }
pub fn longitude(east: Int) -> F64 { F64(east) / 111_319.491 }

pub fn at(east: Int, north: Int) -> Position {
  geo.from_degrees(latitude(north), longitude(east)) else panic("a town is small")
}

// A street, which is straight between its bends. Streets meet where their ends are the same.
pub data Line {
  id: Text,
  from: (Int, Int),
  bends: List<(Int, Int)> = [],
  to: (Int, Int),
  is_one_way: Bool = false,
}

pub fn town(lines: [Line]) -> StreetMap {
  var map = StreetMap.new(), junctions = Map<(Int, Int), Size>()
  for line in lines {
    shape = ([line.from] + line.bends + [line.to]).map(((east, north)) => at(east, north))
    from = junctions.get_or_insert_by(line.from, () => map.add_junction(shape[0]))
    to = junctions.get_or_insert_by(line.to, () => map.add_junction(shape[shape.size - 1]))
    map.add_street(StreetName { id: line.id, name: "" }, from, to, line.is_one_way, shape)
  }

  map
}

// Makes a road that runs east through these junctions. Its streets are a, b, c and so on. If it's
// divided, each is one-way, and the street that runs back beside it is called -a, -b and so on.
pub fn road_through(
  junctions: [Int],
  is_divided: Bool = false,
  is_one_way: Bool = false,
) -> List<Line> {
  var lines = List<Line>()
  for i in 1..junctions.size {
    id = "abcdefg"[i - 1..i]
    from = (junctions[i - 1], 0)
    to = (junctions[i], 0)
    if is_divided {
      lines.push(Line { id: "-{id}", from: to, to: from, is_one_way: true })
    }

    lines.push(Line { id, from, to, is_one_way: is_one_way or is_divided })
  }

  lines
}

// Makes a one-way road that runs east from 0, with this many streets of one length.
pub fn one_way_road(streets: Int, meters: Int) -> List<Line> {
  road_through(evenly(streets, meters), is_one_way: true)
}

// Returns the junctions of this many streets of one length.
pub fn evenly(streets: Int, meters: Int) -> List<Int> {
  List.filled_by(streets + 1, i => i * meters)
}

// A one-way road of 150 m streets, with a way round the block to the north of c.
pub fn road_with_block(streets: Int) -> List<Line> {
  one_way_road(streets, 150) + [
    Line { id: "up", from: (300, 0), to: (300, 150), is_one_way: true },
    Line { id: "over", from: (300, 150), to: (450, 150), is_one_way: true },
    Line { id: "down", from: (450, 150), to: (450, 0), is_one_way: true },
  ]
}

// Makes the four sides of a square block, which run east, north, west and south in turn.
pub fn block_of(ids: [Str], side: Int, is_one_way: Bool = false) -> List<Line> {
  corners = [(0, 0), (side, 0), (side, side), (0, side), (0, 0)]
  List.filled_by(4, i => Line { id: ids[i], from: corners[i], to: corners[i + 1], is_one_way })
}

// Names a link by its street's id, with a minus sign if it's driven backward.
pub fn link_name(map: StreetMap, link: Link) -> Text {
  "{if link.direction is :backward { "-" } else { "" }}{map.names[link.street.number].id}"
}

pub fn place(map: StreetMap, name: Str, meters: Int) -> Place {
  links = map.streets.flat_map(street => street.links())
  link = links.first_where(link => link_name(map, link) == name) else panic("no such link")
  Place { link, offset: meters * 100 }
}

pub type Traffic = two_way | one_way | other_way | divided | closed

// Makes a town of four by four junctions, 200 m apart. Its first streets have the given traffic,
// and the rest are two-way. "e12" runs east from column 1 of row 2, and "n12" runs north.
pub fn grid(traffic: [Traffic]) -> StreetMap {
  var lines = List<Line>(), count = 0
  for column in 0..4 {
    for row in 0..4 {
      for (letter, east, north) in [("e", column + 1, row), ("n", column, row + 1)] {
        if east == 4 or north == 4 { continue }
        id = "{letter}{column}{row}"
        from = (column * 200, row * 200)
        to = (east * 200, north * 200)
        match traffic.get(count) else :two_way {
          :two_way => lines.push(Line { id, from, to })
          :one_way => lines.push(Line { id, from, to, is_one_way: true })
          :other_way => lines.push(Line { id, from: to, to: from, is_one_way: true })
          :divided => {
            lines.push(Line { id, from, to, is_one_way: true })
            lines.push(Line { id: "-{id}", from: to, to: from, is_one_way: true })
          }
          :closed => {}
        }

        count += 1
      }
    }
  }

  town(lines)
}

pub fn route_name(map: StreetMap, route: Route) -> Text {
  route.links.map(link => link_name(map, link)).join(" ")
}

// Tests count time in seconds from 08:00 UTC on Monday, 2 March 2020.
pub fn moment(seconds: Int) -> Moment { Moment.from_seconds(1_583_136_000 + seconds) }

pub fn point(seconds: Int, east: Int, north: Int) -> Point {
  Point { time: moment(seconds), position: at(east, north) }
}

// A road that divides into two, which run 40 m apart until the northern one turns away.
pub fn fork() -> StreetMap {
  town([
    Line { id: "stem", from: (0, 0), to: (500, 0), is_one_way: true },
    Line { id: "south", from: (500, 0), to: (2500, 0), is_one_way: true },
    Line { id: "ramp", from: (500, 0), to: (600, 40), is_one_way: true },
    Line { id: "north", from: (600, 40), to: (1500, 40), is_one_way: true },
    Line { id: "away", from: (1500, 40), to: (1500, 900), is_one_way: true },
  ])
}

// Makes a schedule of layovers within 50 m of one spot. A row has `from,to,days,vehicle`.
pub fn schedule_at(map: StreetMap, east: Int, rows: [Str], zone_name: Str = "UTC") -> Schedule {
  var text = "latitude,longitude,radius,from,to,days,vehicle\n"
  for row in rows { text.add("0,{longitude(east)},20,{row}\n") }
  layovers.parse(text, tzdata.load(zone_name) else panic("no such zone"), map, 30.0)
}

// Makes a corridor of each list of links, such as "e10 -n20", which is also its name.
pub fn corridors_along(map: StreetMap, names: [Text]) -> Corridors {
  var text = "corridor,street,direction\n"
  for name in names {
    for link in name.words() {
      direction = if link.starts_with("-") { "backward" } else { "forward" }
      text.add("{name},{link.trim_prefix("-")},{direction}\n")
    }
  }

  Corridors(corridor_file.parse(text, map))
}

pub fn setup_for(map: StreetMap) -> Setup {
  Setup { map, schedule: Schedule.empty(), noise: 20.0, wait: 2m, silence: 5m, period: 15m }
}

fn span(start: Moment, end: Moment) -> Text {
  "{(start - moment(0)).seconds()}-{(end - moment(0)).seconds()}"
}

// Describes each event in a few words.
pub fn outline(map: StreetMap, events: [Event]) -> List<Text> {
  events.map(event => match event {
    :stretch(vehicle, stretch) => {
      streets = stretch.shares.map(share => link_name(map, share.piece.link)).join(" ")
      "{vehicle} {span(stretch.start, stretch.end)} {streets}"
    }
    :gap(gap) => "{gap.vehicle} {span(gap.start, gap.end)} {gap.reason.name}"
    :trip_closed(trip) => "{trip.vehicle} {span(trip.start, trip.end)} closed by {trip.reason.name}"
    :travel_time(row) => {
      late = if row.is_late { " late" } else { "" }
      seconds = row.total.to_int(:half_up)
      "{link_name(map, row.link)} {span(row.start, row.end)} {row.buses} in {seconds}s{late}"
    }
    :corridor_time(row) => {
      late = if row.is_late { " late" } else { "" }
      runs = row.runs.map(run => "{run.to_int(:half_up)}s").join(" ")
      "#{row.corridor} {span(row.start, row.end)} {runs}{late}"
    }
    :rejected(_, reason) => copy reason.name
  })
}
