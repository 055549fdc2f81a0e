// Decides which points can be thinned. A run of points in the middle of a lone street becomes one
// stretch. The run's last point is kept, so the bus still enters and leaves at the same times.
import ./matcher { Tip }
import ./setup { Setup }
import ./slips
import ./street_map { Nearby }

pub type Policy = busy | always | off

// The worker is busy if it spent most of the last second or so at work, and not waiting for input.
// The length of its queue would say less, as it depends on the size of each read.
pub type Load { waited: Duration = 0s, worked: Duration = 0s, is_busy: Bool = false }

pub fn Load.new() -> Load { Load {} }

pub fn Load.record(edit self, waited: Duration, worked: Duration) {
  @waited += waited
  @worked += worked
  if @waited + @worked >= 1s { self = Load { is_busy: @worked > @waited } }
}

pub fn Policy.should_thin(self, load: Load) -> Bool {
  match self {
    :busy => load.is_busy
    :always => true
    :off => false
  }
}

// Returns where a bus that was at `tip` is now, if a search could only find it on the same link.
pub fn further_on(setup: Setup, tip: Tip, elapsed: Duration, nearby: [Nearby]) -> Tip? {
  claim if result is some(to) {
    to.place.link == tip.place.link and to.place.offset >= tip.place.offset
  }

  from = tip.place

  // Merging stretches would hide how long the bus stood there.
  if setup.schedule.has_layover_on(from.link) { return none }

  if nearby.any(near => near.place.link.street != from.link.street) { return none }

  // A street that bends back may pass the point twice.
  [only] = nearby.filter(near => near.place.link == from.link) else return none
  seen = only.place
  ahead = seen.offset - from.offset
  if not -matcher.max_slip(setup.noise) <= ahead <= matcher.reach(elapsed, setup.noise) {
    return none
  }

  // Near the end of the link, the bus may have gone there and turned back.
  to = if ahead > 0 { seen } else { from }
  there_and_back = (to.link.length() - to.offset) * 2
  slip = max(-ahead, 0)
  if there_and_back <= matcher.margin(setup.noise) + slips.extra_margin(slip) { return none }

  Tip { place: to, slack: slips.slack_after(tip.slack, max(ahead, 0), slip) }
}
