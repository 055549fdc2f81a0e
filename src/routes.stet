// A way to drive from one place to another.
import ./links { Link, Place }

// It begins `start_offset` along its first link, and ends `end_offset` along its last.
pub type Route {
  pub readonly links: List<Link>,
  pub readonly start_offset: Size,
  pub readonly end_offset: Size,
}
  claim is_drivable(@links, @start_offset, @end_offset)

pub spec fn is_connected(links: [Link]) -> Bool {
  every i in 1..links.size { links[i - 1].end() == links[i].start() }
}

pub spec fn is_drivable(links: [Link], start_offset: Int, end_offset: Int) -> Bool {
  links.size > 0
    and is_connected(links)
    and start_offset <= links[0].length()
    and end_offset <= links[links.size - 1].length()
    and (links.size > 1 or start_offset <= end_offset)
}

pub fn Route.new(take links: List<Link>, start_offset: Size, end_offset: Size) -> Route {
  proved require is_drivable(links, start_offset, end_offset)
  claim result.links == old links
  claim result.start_offset == start_offset and result.end_offset == end_offset

  Route { links, start_offset, end_offset }
}

pub fn Route.start(self) -> Place { Place { link: @links[0], offset: @start_offset } }

pub fn Route.end(self) -> Place { Place { link: @links[@links.size - 1], offset: @end_offset } }

pub spec fn Route.exact_length(self) -> Int {
  @links[..@links.size - 1].sum(link => link.street.length) + @end_offset - @start_offset
}

pub fn Route.length(self) -> Size {
  claim result == @exact_length()

  @links[..@links.size - 1].sum(link => link.length()) + @end_offset - @start_offset
}

pub fn Route.turns_around(self) -> Bool {
  for i in 1..@links.size {
    if @links[i].is_reverse_of(@links[i - 1]) { return true }
  }

  false
}

// The part of one link that a route covers.
pub data Piece { link: Link, from: Size, to: Size } where from <= to

pub fn Piece.length(self) -> Size { @to - @from }

// Returns a piece for each link.
pub fn Route.pieces(self) -> List<Piece> {
  claim result.map(piece => piece.link) == @links
  claim result.sum(piece => piece.to - piece.from) == @exact_length()
  claim result[0].from == @start_offset and result[result.size - 1].to == @end_offset
  claim every i in 1..result.size {
    result[i - 1].to == result[i - 1].link.length() and result[i].from == 0
  }

  List.filled_by(@links.size, i => Piece {
    link: @links[i],
    from: if i == 0 { @start_offset } else { 0 },
    to: if i == @links.size - 1 { @end_offset } else { @links[i].length() },
  })
}
