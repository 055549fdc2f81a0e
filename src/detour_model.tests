// A plain version of the rule on unlikely detours, which follows README.md's words.
import ./geo { Position }
import ./links { Link }
import ./stretches { Stretch }

// Returns whether `path[at]` is in an unlikely detour. The path is one bus's, and has no break.
pub fn is_in_detour(path: [Stretch], at: Int, position_of: fn(Link, Int) -> Position) -> Bool {
  [(at, at + 1), (at - 1, at + 1), (at, at + 2)].any(((from, to)) => {
    0 <= from and to <= path.size and is_unlikely_detour(path[from..to], position_of)
  })
}

fn is_unlikely_detour(stretches: [Stretch], position_of: fn(Link, Int) -> Position) -> Bool {
  pieces = stretches.flat_map(stretch => stretch.shares.map(share => share.piece))
  (first, last) = (pieces[0], pieces[pieces.size - 1])
  elapsed = stretches[stretches.size - 1].end - stretches[0].start
  driven = pieces.sum(piece => piece.to - piece.from)
  straight =
    geo.meters_between(position_of(first.link, first.from), position_of(last.link, last.to))

  (stretches.size == 1 or elapsed <= 2m)
    and stretches.all(stretch => stretch.shares.size > 1)
    and driven * 3_600_000 > 50_000_00 * elapsed.ms()
    and F64(driven) > 1.5 * F64(geo.centimeters(straight))
}
