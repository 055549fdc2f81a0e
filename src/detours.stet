// Tells when a path goes too far round, too fast, to be believed. One wild point or a turn in
// mid-street makes such a path.
import ./geo
import ./links { Place }
import ./speeds
import ./street_map { StreetMap }
import ./stretches { Stretch }

const longest_pair = 2m

// Watches one bus's stretches, which have no break between them.
pub type DetourWatch { last: Passage? = none }

pub fn DetourWatch.new() -> DetourWatch { DetourWatch {} }

// Takes the bus's next stretch. If that's in an unlikely detour, returns when the detour began,
// which is with this stretch or with the last one.
pub fn DetourWatch.add(edit self, map: StreetMap, stretch: Stretch) -> Moment? {
  previous = replace(edit @last, Passage.of(stretch))
  passage = try @last
  if previous is some(first) and first.is_unlikely_with(map, passage) { return first.start }
  if passage.is_unlikely(map) { passage.start } else { none }
}

// Returns the last stretch's start, if the next one may yet make an unlikely detour with it.
pub fn DetourWatch.possible_start(self, may_pass_junction_by: fn(Moment) -> Bool) -> Moment? {
  last = try @last
  if may_pass_junction_by(last.pair_deadline()) { last.start } else { none }
}

// A stretch that passes a junction, or two such in a row. Its length is in centimeters.
type Passage { start: Moment, end: Moment, from: Place, to: Place, length: Size }

// Returns none if the stretch stays on one street, as all that are made by thinning do.
fn Passage.of(stretch: Stretch) -> Passage? {
  if not stretch.passes_junction() { return none }

  Stretch { start, end, shares, .. } = stretch
  (first, last) = (shares[0].piece, shares[shares.size - 1].piece)
  Passage {
    start,
    end,
    from: Place { link: first.link, offset: first.from },
    to: Place { link: last.link, offset: last.to },
    length: shares.sum(share => share.piece.length()),
  }
}

// The next stretch has to end by this time to be judged together with this one.
fn Passage.pair_deadline(self) -> Moment { @start + longest_pair }

// Returns whether this stretch and the next one make an unlikely detour together.
fn Passage.is_unlikely_with(self, map: StreetMap, next: Passage) -> Bool {
  pair = Passage { ..self, end: next.end, to: next.to, length: @length + next.length }
  next.end <= @pair_deadline() and pair.is_unlikely(map)
}

// It's faster than 50 km/h, and over 1.5 times as long as the straight line.
fn Passage.is_unlikely(self, map: StreetMap) -> Bool {
  if not speeds.is_above(@length, (@end - @start).ms(), km_per_hour: 50) { return false }

  straight = geo.meters_between(map.position_of(@from), map.position_of(@to))
  @length * 2 > geo.centimeters(straight) * 3
}
