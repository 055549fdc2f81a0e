// Tells what time it is in the feed, so that a recording and a live feed are treated alike.
//
// It's the median time of the last few buses to report, so one bus with a wrong clock can't move
// it. It runs on by itself when they fall silent, and it may go back, as when a stalled feed
// resumes.

const max_witnesses = 5

type Witness { vehicle: Text, time: Moment, heard_at_tick: Size }

pub type FeedClock {
  witnesses: List<Witness> = [],  // a bus at most once, and the most recent last
  last_times: Map<Text, Moment> = Map(),
  ticks: Size = 0,
}

pub fn FeedClock.new() -> FeedClock { FeedClock {} }

pub fn FeedClock.hear(edit self, vehicle: Str, time: Moment) {
  // Many feeds repeat a parked bus's last point for hours, which says nothing about the time.
  if @last_times.get(vehicle) == time { return }
  @last_times[vehicle] = time

  @witnesses.retain(witness => witness.vehicle != vehicle)
  if @witnesses.size == max_witnesses { _ = @witnesses.remove(0) }
  @witnesses.push(Witness { vehicle, time, heard_at_tick: @ticks })
}

// Notes that a second of real time has passed.
pub fn FeedClock.tick(edit self) { @ticks += 1 }

// Returns none until a bus has been heard.
pub fn FeedClock.now(self) -> Moment? {
  if @witnesses.is_empty() { return none }

  // The first tick may come just after a point, so it doesn't count.
  times = @witnesses.map(witness => witness.time + max(@ticks - witness.heard_at_tick - 1, 0) * 1s)
  times.sorted()[(times.size - 1) / 2]
}
