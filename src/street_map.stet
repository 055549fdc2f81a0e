// The street network, with an index that finds the streets near a position.
import ./geo { Position }
import ./links { Link, Place, Street }
import ./routes { Piece }

// The side of one cube of the index, in meters.
const cell_size = 200.0

pub data StreetName { id: Text, name: Text }

// A straight part of a street, no longer than a cell. Its offsets are from the street's start.
type Segment { street: Size, start: Position, end: Position, start_offset: Size, length: Size }

// A part of a street, between two offsets from its start.
type Span { street: Size, from: Size, to: Size }

// Where one of a street's segments ends.
type Waypoint { position: Position, offset: Size }

type Cell = (Int, Int, Int)

pub type StreetMap {
  pub readonly streets: List<Street> = [],
  pub readonly names: List<StreetName> = [],
  pub readonly junctions: List<Position> = [],
  exits: List<List<Link>> = [],          // for each junction
  waypoints: List<List<Waypoint>> = [],  // for each street
  cells: Map<Cell, List<Segment>> = Map(),
}
  claim every junction, links in @exits {
    every link in links { link.start() == junction }
  }

// A place where a link passes some position, and how many meters away it is.
pub data Nearby { place: Place, meters: F64 }

pub fn StreetMap.new() -> StreetMap { StreetMap {} }

// Returns the new junction's number.
pub fn StreetMap.add_junction(edit self, position: Position) -> Size {
  @junctions.push(position)
  @exits.push([])
  @junctions.size - 1
}

// Adds a street whose shape runs from the junction `from` to the junction `to`.
pub fn StreetMap.add_street(
  edit self,
  take name: StreetName,
  from: Size,
  to: Size,
  is_one_way: Bool,
  shape: [Position],
) {
  number = @streets.size
  segments = split_into_segments(number, shape)
  for segment in segments {
    each_cell(segment.start, segment.end, cell => @cells.get_or_insert(cell, []).push(segment))
  }

  street = Street { number, from, to, length: segments.sum(segment => segment.length), is_one_way }
  for link in street.links() { @exits[link.start()].push(link) }
  @streets.push(street)
  @names.push(name)
  @waypoints.push(segments.map(it => Waypoint { position: it.end, offset: it.offset(1.0) }))
}

// Returns where a place is, following the bends of its street.
pub fn StreetMap.position_of(self, place: Place) -> Position {
  Place { link, offset } = place
  from_start = if link.direction is :forward { offset } else { link.length() - offset }
  start = Waypoint { position: @junctions[link.street.from], offset: 0 }
  if from_start == 0 { return start.position }

  waypoints = @waypoints[link.street.number]
  next = waypoints.partition_point(waypoint => waypoint.offset < from_start)
  (before, after) = (if next == 0 { start } else { waypoints[next - 1] }, waypoints[next])
  fraction = F64(from_start - before.offset) / F64(after.offset - before.offset)
  geo.part_way(before.position, after.position, fraction)
}

// Returns the links that a bus may take when it reaches the end of `link`.
pub fn StreetMap.links_after(self, link: Link) -> [Link] {
  claim every next in result { next.start() == link.end() }

  @exits[link.end()]
}

// Returns the nearest place on each link that comes within `radius` meters of the position. A link
// that bends back, as a hairpin or a loop does, has one for each time that it passes.
pub fn StreetMap.places_near(self, position: Position, radius: F64) -> List<Nearby> {
  var found = Map<Size, List<(F64, Size)>>()  // meters away and offset, for each street
  @each_segment_around(position, radius, segment => {
    nearest = segment.nearest(position)
    if nearest.0 <= radius { found.get_or_insert(segment.street, []).push(nearest) }
  })

  var places = List<Nearby>()
  for number, edit spots in found {
    // A straight street is out of range at `radius` from its nearest spot, and this allows a curve.
    keep_nearest_of_each_pass(edit spots, pass_length: geo.centimeters(radius * 1.5))
    for (meters, from_start) in spots {
      for link in @streets[number].links() {
        offset = if link.direction is :forward { from_start } else { link.length() - from_start }
        places.push(Nearby { place: Place { link, offset }, meters })
      }
    }
  }

  places
}

// Drops each spot that's within `pass_length` along the street of a nearer one that's kept.
fn keep_nearest_of_each_pass(edit spots: List<(F64, Size)>, pass_length: Int) {
  spots.sort_by(spot => spot)
  var kept = 0
  for i in 0..spots.size {
    offset = spots[i].1
    if spots[..kept].all(nearer => (nearer.1 - offset).abs() > pass_length) {
      spots.swap(kept, i)
      kept += 1
    }
  }

  spots.truncate(kept)
}

// Returns every part of every link that's within `radius` meters of the position. A link that
// leaves that circle and comes back has several.
pub fn StreetMap.pieces_within(self, position: Position, radius: F64) -> List<Piece> {
  var spans = List<Span>()
  @each_segment_around(position, radius, segment => {
    (from, to) = geo.fractions_within(segment.start, segment.end, position, radius) else return
    spans.push(Span { street: segment.street, from: segment.offset(from), to: segment.offset(to) })
  })

  var pieces = List<Piece>()
  for span in merged(spans) {
    Span { street, from, to } = span
    for link in @streets[street].links() {
      pieces.push(match link.direction {
        :forward => Piece { link, from, to }
        :backward => Piece { link, from: link.length() - to, to: link.length() - from }
      })
    }
  }

  pieces
}

// Joins the spans that touch.
fn merged(spans: [Span]) -> List<Span> {
  var joined = List<Span>()
  for span in spans.sorted_by(span => (span.street, span.from)) {
    if edit joined.last() is some(last) and last.street == span.street and span.from <= last.to {
      last.to = max(last.to, span.to)
    } else {
      joined.push(span)
    }
  }

  joined
}

// Visits each segment that may be within `radius` meters of the position, some more than once.
fn StreetMap.each_segment_around(self, position: Position, radius: F64, visit: fn(Segment)) {
  reach = Position { x: radius, y: radius, z: radius }
  each_cell(position - reach, position + reach, cell => {
    segments = @cells.get(cell) else return
    for segment in segments { visit(segment) }
  })
}

// Returns how many meters away the segment passes, and the street's offset there.
fn Segment.nearest(self, to: Position) -> (F64, Size) {
  fraction = geo.nearest_fraction(@start, @end, to)
  meters = geo.meters_between(geo.part_way(@start, @end, fraction), to)
  (meters, @offset(fraction))
}

// Returns the street's offset at `fraction` of the way along the segment.
fn Segment.offset(self, fraction: F64) -> Size {
  @start_offset + (fraction * F64(@length)).round().to_int_clamped(0, @length)
}

fn split_into_segments(street: Size, shape: [Position]) -> List<Segment> {
  var segments = List<Segment>(), start_offset = 0
  for i in 1..shape.size {
    (from, to) = (shape[i - 1], shape[i])
    count = cell_number(geo.meters_between(from, to)) + 1
    for k in 0..count {
      start = geo.part_way(from, to, F64(k) / F64(count))
      end = geo.part_way(from, to, F64(k + 1) / F64(count))
      length = geo.centimeters(geo.meters_between(start, end))
      segments.push(Segment { street, start, end, start_offset, length })
      start_offset += length
    }
  }

  segments
}

fn cell_number(meters: F64) -> Int {
  (meters / cell_size).floor().to_int() else panic("a distance on earth fits in an Int")
}

// Visits each cell of the box that has these opposite corners.
fn each_cell(a: Position, b: Position, visit: fn(Cell)) {
  for x in cell_number(min(a.x, b.x))..=cell_number(max(a.x, b.x)) {
    for y in cell_number(min(a.y, b.y))..=cell_number(max(a.y, b.y)) {
      for z in cell_number(min(a.z, b.z))..=cell_number(max(a.z, b.z)) { visit((x, y, z)) }
    }
  }
}
