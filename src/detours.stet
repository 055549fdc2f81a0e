// Tells when a path goes too far round, too fast, to be believed. One wild point or a turn in
// mid-street makes such a path.
import ./geo
import ./links { Place }
import ./street_map { StreetMap }
import ./stretches { Stretch }

const longest_pair = 2m

// A stretch that passes a junction, or two such in a row. Its length is in centimeters.
pub type Passage { pub readonly start: Moment, end: Moment, from: Place, to: Place, length: Size }

// Returns none if the stretch stays on one street, as all that are made by thinning do.
pub fn Passage.of(stretch: Stretch) -> Passage? {
  Stretch { start, end, shares, .. } = stretch
  if shares.size < 2 { return none }

  (first, last) = (shares[0].piece, shares[shares.size - 1].piece)
  Passage {
    start,
    end,
    from: Place { link: first.link, offset: first.from },
    to: Place { link: last.link, offset: last.to },
    length: shares.sum(share => share.piece.length()),
  }
}

// The next stretch has to end by this time to be judged together with this one.
pub fn Passage.pair_deadline(self) -> Moment { @start + longest_pair }

// Returns whether this stretch and the next one make an unlikely detour together.
pub fn Passage.is_unlikely_with(self, map: StreetMap, next: Passage) -> Bool {
  pair = Passage { ..self, end: next.end, to: next.to, length: @length + next.length }
  next.end <= @pair_deadline() and pair.is_unlikely(map)
}

// It's faster than 50 km/h, and over 1.5 times as long as the straight line. 1 cm/ms is 36 km/h.
pub fn Passage.is_unlikely(self, map: StreetMap) -> Bool {
  if @length * 36 <= (@end - @start).ms() * 50 { return false }

  straight = geo.meters_between(map.position_of(@from), map.position_of(@to))
  @length * 2 > geo.centimeters(straight) * 3
}
