// Decides when to sweep, which is to look for what has waited too long.

// How often to sweep, by the feed's clock and in real time.
const interval = 5s

// If many buses' clocks disagree, the feed's time jumps back every few lines. A sweep visits every
// open trip, so those that follow it back have a budget of visits, which each line adds to. It
// starts full, at a fraction of a second's work.
const visits_per_line = 1
pub const max_spare_visits = 15_000_000

pub type Reason = feed_moved_on | real_time_passed | feed_went_back

pub type Sweeps {
  last: Moment = Moment.epoch(),  // by the feed's clock
  since_last: Duration = 0s,      // in real time
  pub readonly spare_visits: Int,
}

pub fn Sweeps.new(spare_visits: Int = max_spare_visits) -> Sweeps { Sweeps { spare_visits } }

// Notes that a line of the feed has been read.
pub fn Sweeps.count_line(edit self) {
  @spare_visits = min(@spare_visits + visits_per_line, max_spare_visits)
}

// Notes that a second of real time has passed.
pub fn Sweeps.tick(edit self) { @since_last += 1s }

// Returns why a sweep is due when the feed's time is `now`, if one is.
pub fn Sweeps.reason_at(self, now: Moment, silence: Duration) -> Reason? {
  if now >= @last + interval { return :feed_moved_on }
  if @since_last > interval { return :real_time_passed }

  // The feed's time wavers, but if it has gone back a long way the sweeps have to follow it.
  if now < @last - silence and @spare_visits >= 0 { return :feed_went_back }
  none
}

// Notes a sweep that visits this many open trips.
pub fn Sweeps.record(edit self, reason: Reason, now: Moment, open_trips: Size) {
  if reason is :feed_went_back { @spare_visits -= open_trips }
  @last = now
  @since_last = 0s
}
