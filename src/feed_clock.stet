// Tells what time it is in the feed, so that a recording and a live feed are treated alike.
//
// It's the median time of the last few buses to report, so one bus with a wrong clock can't move
// it. It runs on by itself when they fall silent, and it may go back, as when a stalled feed
// resumes. It jumps to and fro if many buses' clocks disagree, so a wait isn't measured by
// subtracting two of its times, but by `Reading.since`.

const max_witnesses = 5

type Witness { vehicle: Text, time: Moment, heard_at_tick: Size }

// The time of a bus's point, and its turn among the points of all the buses.
type Heard { turn: Size, time: Moment }

pub type FeedClock {
  silence: Duration,
  witnesses: List<Witness> = [],  // a bus at most once, and the most recent last
  // each bus's points in its last `silence`, in order
  recent: Map<Text, Deque<Heard>> = Map(),
  turns: Size = 0,
  ticks: Size = 0,
}

// The clock needn't tell apart waits that are longer than `silence`, which closes the trip.
pub fn FeedClock.new(silence: Duration) -> FeedClock { FeedClock { silence } }

pub fn FeedClock.hear(edit self, vehicle: Str, time: Moment) {
  // Many feeds repeat a parked bus's last point for hours, which says nothing about the time.
  edit recent = @recent.get_or_insert(vehicle, Deque())
  if recent.last()?.time == time { return }

  @turns += 1
  while recent.first() is some(first) and first.time < time - @silence { recent.pop_front() }
  while recent.last() is some(last) and last.time >= time { recent.pop_back() }
  recent.push_back(Heard { turn: @turns, time })

  @witnesses.retain(witness => witness.vehicle != vehicle)
  if @witnesses.size == max_witnesses { _ = @witnesses.remove(0) }
  @witnesses.push(Witness { vehicle, time, heard_at_tick: @ticks })
}

// Notes that a second of real time has passed.
pub fn FeedClock.tick(edit self) { @ticks += 1 }

// Returns none until a bus has been heard.
pub fn FeedClock.now(self) -> Moment? {
  if @witnesses.is_empty() { return none }
  median(@witnesses.map(witness => witness.time_at(@ticks)))
}

// Until a second bus has been heard, one wrong date can put the time anywhere.
pub fn FeedClock.has_second_witness(self) -> Bool { @witnesses.size > 1 }

fn Witness.time_at(self, tick: Size) -> Moment { @time + real_time(@heard_at_tick, tick) }

// The first tick may come just after a point, so it doesn't count.
fn real_time(from_tick: Size, to_tick: Size) -> Duration { max(to_tick - from_tick - 1, 0) * 1s }

fn median<T: Ordered + Copy>(take values: List<T>) -> T {
  values.sort()
  values[(values.size - 1) / 2]
}

// When a point arrived.
pub type Stamp { turn: Size, tick: Size, time: Moment }

// Stamps the point that was just heard. The feed's time may lag, but the point can't have arrived
// before it was made.
pub fn FeedClock.stamp(self, made: Moment) -> Stamp {
  now = @now() else panic("a bus has been heard")
  Stamp { turn: @turns, tick: @ticks, time: max(now, made) }
}

// What one witness's clock says, and what it said before.
type Testimony { now: Moment, recent: List<Heard> }

// The clock at one instant.
pub type Reading { testimonies: List<Testimony>, tick: Size }

pub fn FeedClock.read(self) -> Reading {
  testimonies = @witnesses.map(witness => {
    Testimony { now: witness.time_at(@ticks), recent: @recent[witness.vehicle].into_list() }
  })

  Reading { testimonies, tick: @ticks }
}

// Returns how much time has passed since a point arrived. That's at least the real time, whatever
// any bus's clock says.
pub fn Reading.since(self, stamp: Stamp) -> Duration {
  max(median(@testimonies.map(testimony => testimony.since(stamp))), real_time(stamp.tick, @tick))
}

// However far ahead a witness's clock is, no more time has passed than it shows since its last
// point before the stamp.
fn Testimony.since(self, stamp: Stamp) -> Duration {
  earlier = @recent[..@recent.partition_point(heard => heard.turn <= stamp.turn)]
  @now - max(stamp.time, earlier.last()?.time else stamp.time)
}
