// Small maps for tests, which are laid out in meters east and north of a point on the equator.
import ./geo { Position }
import ./links { Direction, Link, Place }
import ./street_map { StreetMap, StreetName }

pub fn latitude(north: Int) -> F64 { F64(north) / 110_574.276 }
pub fn longitude(east: Int) -> F64 { F64(east) / 111_319.491 }

pub fn at(east: Int, north: Int) -> Position {
  geo.from_degrees(latitude(north), longitude(east)) else panic("a town is small")
}

// A straight street. Streets meet where their ends are the same.
pub data Line { id: Text, from: (Int, Int), to: (Int, Int), is_one_way: Bool = false }

pub fn town(lines: [Line]) -> StreetMap {
  var map = StreetMap.new(), junctions = Map<(Int, Int), Size>()
  for line in lines {
    shape = [at(line.from.0, line.from.1), at(line.to.0, line.to.1)]
    from = junctions.get_or_insert_by(line.from, () => map.add_junction(shape[0]))
    to = junctions.get_or_insert_by(line.to, () => map.add_junction(shape[1]))
    map.add_street(StreetName { id: line.id, name: "" }, from, to, line.is_one_way, shape)
  }

  map
}

// Names a link by its street's id, with a minus sign if it's driven backward.
pub fn link_name(map: StreetMap, link: Link) -> Text {
  "{if link.direction is :backward { "-" } else { "" }}{map.names[link.street.number].id}"
}

pub fn place(map: StreetMap, name: Str, meters: Int) -> Place {
  links = map.streets.flat_map(street => street.links())
  link = links.first_where(link => link_name(map, link) == name) else panic("no such link")
  Place { link, offset: meters * 100 }
}
