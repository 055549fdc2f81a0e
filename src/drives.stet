// Follows each bus's stretches, and decides which of its drives are timed. A drive is held until no
// detour or loop can drop it any more, or until its row falls due.
import ./detours { DetourWatch }
import ./events { Event }
import ./links { Link }
import ./loops { LoopWatch }
import ./parking { is_parked }
import ./runs { Corridors, Streak }
import ./setup { Setup }
import ./stretches { Seconds, Stretch }
import ./travel_times { Timing, TravelTimes }

// A bus's drive of the link that it's on, so far.
type Drive { link: Link, is_from_start: Bool, seconds: Seconds = 0, is_in_detour: Bool = false }

fn Drive.may_be_timed(self) -> Bool {
  @is_from_start and not @is_in_detour and not is_parked(@link, @seconds)
}

// Which way a bus faced on its first road may have been a guess, which a turn puts right. So it's
// only seen to enter a link at its start once it has left that road.
fn Drive.followed_by(self, next: Link) -> Drive {
  Drive { link: next, is_from_start: @is_from_start or not next.is_reverse_of(@link) }
}

// A drive that has ended, and that a detour or a loop may yet drop.
type HeldDrive {
  timing: Timing,
  stretch_start: Moment,  // of the stretch in which it ended
  place_in_stay: Size,
}

// What's known of a bus since its trip's start or its last break.
type Bus {
  drive: Drive,
  held: List<HeldDrive> = [],  // in order
  detours: DetourWatch = DetourWatch.new(),
  loops: LoopWatch,
  streak: Streak = Streak.new(),
}

fn Bus.new(first: Stretch) -> Bus {
  drive = Drive { link: first.shares[0].piece.link, is_from_start: false }
  Bus { drive, loops: LoopWatch(first) }
}

pub type Drives { buses: Map<Text, Bus> = Map() }

pub fn Drives.new() -> Drives { Drives {} }

// Each bus's events have to be recorded in order.
pub fn Drives.record(edit self, setup: Setup, event: Event, edit times: TravelTimes) {
  match event {
    :stretch(vehicle, stretch) => {
      @buses.get_or_insert_by(vehicle, () => Bus(stretch)).follow(setup, stretch, edit times)
    }
    :gap(gap) => @forget(gap.vehicle, edit times)
    :trip_closed(trip) => @forget(trip.vehicle, edit times)
    :rejected(_, _) | :travel_time(_) | :corridor_time(_) => {}
  }
}

fn Drives.forget(edit self, vehicle: Str, edit times: TravelTimes) {
  var bus = @buses.swap_remove(vehicle) else return
  bus.count_while(edit times, _ => true)
}

// Decides the drives whose periods ended by `until`, so that their rows wait for nothing but a next
// stretch that may show a detour.
pub fn Drives.settle(
  edit self,
  until: Moment,
  edit times: TravelTimes,
  may_pass_junction_by: fn(Str, Moment) -> Bool,
) {
  for vehicle, edit bus in @buses {
    if bus.held.first() is some(oldest) and oldest.timing.is_due(until) {
      bus.settle(until, edit times, deadline => may_pass_junction_by(vehicle, deadline))
    }
  }
}

fn Bus.follow(edit self, setup: Setup, stretch: Stretch, edit times: TravelTimes) {
  detour_start = @detours.add(setup.map, stretch)
  if detour_start is some(start) { @drop_from(edit times, held => held.stretch_start >= start) }

  if @loops.is_ended_by(stretch) {
    @count_while(edit times, _ => true)
    @loops = LoopWatch(stretch)
  }

  var clock = stretch.start
  for number, share in stretch.shares {
    if number > 0 {
      @leave_link(setup.corridors, stretch, clock, edit times)
      @enter_link(share.piece.link, stretch, edit times)
    }

    @drive.seconds += share.driving
    if detour_start is not none { @drive.is_in_detour = true }
    clock += (share.driving + share.layover).units * 1ms
  }
}

fn Bus.leave_link(
  edit self,
  corridors: Corridors,
  stretch: Stretch,
  left_at: Moment,
  edit times: TravelTimes,
) {
  if not @drive.may_be_timed() { return @streak.end() }

  Drive { link, seconds, .. } = @drive
  timing = times.hold(link, seconds, @streak.add(corridors, link, seconds), left_at)
  place_in_stay = @loops.current_place()
  @held.push(HeldDrive { timing, stretch_start: stretch.start, place_in_stay })
}

fn Bus.enter_link(edit self, link: Link, stretch: Stretch, edit times: TravelTimes) {
  @drive = @drive.followed_by(link)
  if @loops.enter(link, stretch) is some(loop_start) {
    @drop_from(edit times, held => held.place_in_stay >= loop_start)
  }
}

fn Bus.settle(
  edit self,
  until: Moment,
  edit times: TravelTimes,
  may_pass_junction_by: fn(Moment) -> Bool,
) {
  if @loops.likely_loop_start() is some(start) {
    @drop_from(edit times, held => held.timing.is_due(until) and held.place_in_stay >= start)
  }

  in_doubt = @detours.possible_start(may_pass_junction_by)
  @count_while(edit times, held => held.timing.is_due(until) and held.stretch_start != in_doubt)
}

// Counts the held drives, up to the first that doesn't pass the test.
fn Bus.count_while(edit self, edit times: TravelTimes, passes: fn(HeldDrive) -> Bool) {
  end = @held.find_where(held => not passes(held)) else @held.size
  for held in @held[..end] { times.decide(held.timing, is_timed: true) }
  @held.remove_range(0, end)
}

// Drops the held drives from the first that passes the test, which spoils the runs they began.
fn Bus.drop_from(edit self, edit times: TravelTimes, passes: fn(HeldDrive) -> Bool) {
  start = @held.find_where(passes) else return
  for held in @held[start..] { times.decide(held.timing, is_timed: false) }
  @held.truncate(start)
  @streak.end()
}
