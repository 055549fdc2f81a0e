// Tells when a bus is going nowhere. That's when its path enters a link again while its points stay
// put. The earlier drive of that link is in a loop, and so is each one since.
import ./links { Link }
import ./stretches { Stretch }

// A loop is only taken for noise once the bus has stayed put this long. Any one point is a stay.
const min_stay = 30s

// Watches a bus's path during one stay. A drive is known by its place in `links`.
pub type LoopWatch {
  stay_start: Moment,
  links: List<Link>,          // those that the path has been on, with each loop taken out
  looped_from: Size? = none,  // the earliest place at which a loop began
}

// Begins with the stay of the stretch's first point, and the link on which that is.
pub fn LoopWatch.new(stretch: Stretch) -> LoopWatch {
  LoopWatch { stay_start: stretch.stay_start, links: [stretch.shares[0].piece.link] }
}

// Returns whether the stretch is in a later stay, so that no loop can reach the drives before it.
pub fn LoopWatch.is_ended_by(self, stretch: Stretch) -> Bool {
  // Thinning and joining change the stretches that stay on one link, so those decide nothing.
  stretch.passes_junction() and stretch.stay_start != @stay_start
}

// The place of the drive that the bus is making.
pub fn LoopWatch.current_place(self) -> Size { @links.size - 1 }

// Notes that the path enters a link in this stretch. If that closes a loop, returns the place of
// the loop's first drive.
pub fn LoopWatch.enter(edit self, link: Link, stretch: Stretch) -> Size? {
  has_stayed_put = stretch.start - @stay_start >= min_stay
  loop_start = if has_stayed_put { @links.find(link) } else { none }
  if loop_start is some(place) {
    @links.truncate(place)
    @looped_from = min(place, @looped_from else place)
  }

  @links.push(link)
  loop_start
}

// Returns the place from which the drives are likely to be in the next loop, since the path has
// already looped from there. No row waits to see, so they're dropped if their row falls due.
pub fn LoopWatch.likely_loop_start(self) -> Size? { @looped_from }
