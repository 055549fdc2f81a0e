// The pieces of a street network that a path is made of.

// One street, from one junction to the next. Streets and junctions are numbered by the map.
pub data Street {
  number: Size,
  from: Size,
  to: Size,
  length: Size,      // centimeters
  is_one_way: Bool,  // It may only be driven from `from` to `to`.
}

pub type Direction = forward | backward

// A street, driven in one direction.
pub type Link { pub readonly street: Street, pub readonly direction: Direction }
  // Every path is made of links, so none goes the wrong way on a one-way street.
  claim not (@street.is_one_way and @direction is :backward)

// Returns the ways in which the street may be driven.
pub fn Street.links(self) -> List<Link> {
  claim every link in result { link.street == self }
  claim result.size == if @is_one_way { 1 } else { 2 }

  forward = Link { street: self, direction: :forward }
  if @is_one_way { [forward] } else { [forward, Link { street: self, direction: :backward }] }
}

// The junction at which a bus enters the link.
pub fn Link.start(self) -> Size {
  if @direction is :forward { @street.from } else { @street.to }
}

// The junction at which a bus leaves the link.
pub fn Link.end(self) -> Size {
  if @direction is :forward { @street.to } else { @street.from }
}

pub fn Link.length(self) -> Size { @street.length }

// The two run opposite ways along one road. That's a two-way street, or two one-way streets between
// the same two junctions.
pub fn Link.is_reverse_of(self, other: Link) -> Bool {
  if @street == other.street { return @direction != other.direction }

  is_opposite = @start() == other.end() and @end() == other.start() and @start() != @end()
  is_opposite and @street.is_one_way and other.street.is_one_way
}

// A number that no other link of the same map has.
pub fn Link.id(self) -> Int { @street.number * 2 + Int(@direction) }

// A place on a link, `offset` centimeters after its start.
pub data Place { link: Link, offset: Size } where offset <= link.length()

test "a one-way street has one link, and any other has two" {
  street = Street { number: 3, from: 5, to: 6, length: 100, is_one_way: true }
  expect street.links().map(link => (link.start(), link.end())) == [(5, 6)]

  two_way = Street { ..street, is_one_way: false }
  expect two_way.links().map(link => (link.start(), link.end())) == [(5, 6), (6, 5)]
}

test "two streets are one road only if they're one-way, and opposite between two junctions" {
  there = Street { number: 3, from: 5, to: 6, length: 100, is_one_way: true }
  back = Street { ..there, number: 4, from: 6, to: 5 }
  expect back.links()[0].is_reverse_of(there.links()[0])

  other = each(Street { ..back, is_one_way: false }, Street { ..back, to: 7 }, there)
  expect not other.links()[0].is_reverse_of(there.links()[0])

  loops = [3, 4].map(number => Street { ..there, number, to: 5 }.links()[0])
  expect not loops[1].is_reverse_of(loops[0])
}
