// A plain version of the rules on which drives and runs are timed, which follows README.md's words.
// It works from the stretches and breaks that were printed for a drawn morning.
//
// The model doesn't know when a row fell due, and in a stay that has a loop that decides what
// counts. So it gives two answers: what must count, and what may.
import ./detour_model
import ./events { Event }
import ./links { Link }
import ./mornings
import ./setup { Setup }
import ./street_map { StreetMap }
import ./stretches { Seconds, Stretch }

// One bus's time on a link, from when it entered to when it left.
pub data Drive {
  bus: Text,
  link: Link,
  seconds: Seconds,
  left_at: Moment,
  is_in_detour: Bool = false,
  stay_start: Moment? = none,  // of the stay in which the bus left the link
  is_in_loop: Bool = false,
  // Its stay has a loop, so whether it counts depends on when its row was due.
  is_in_doubt: Bool = false,
}

// One bus's run of a corridor.
pub data Run {
  corridor: Size,
  seconds: Seconds,
  left_at: Moment,
  is_in_loop: Bool,
  is_in_doubt: Bool,
}

// Returns every drive of a link from end to end, whether it's timed or not.
pub fn all_whole_drives(map: StreetMap, events: [Event]) -> List<Drive> {
  whole_drives_by_path(map, events).flat_map(drives => drives)
}

// Returns the whole drives, but for those in unlikely detours and those of parked buses.
pub fn drives_that_may_count(map: StreetMap, events: [Event]) -> List<Drive> {
  all_whole_drives(map, events).filter(drive => drive.may_count())
}

// Returns those of the drives that may count which aren't in doubt.
pub fn drives_that_must_count(map: StreetMap, events: [Event]) -> List<Drive> {
  drives_that_may_count(map, events).filter(drive => not drive.is_in_doubt)
}

// Returns the runs whose drives may all count, by trying every corridor from every drive.
pub fn runs_that_may_count(setup: Setup, events: [Event]) -> List<Run> {
  var runs = List<Run>()
  for drives in whole_drives_by_path(setup.map, events) {
    for first in 0..drives.size {
      for corridor, it in setup.corridors.all {
        along = drives[first..].first_items(it.links.size)
        if along.map(drive => drive.link) == it.links and along.all(drive => drive.may_count()) {
          runs.push(Run {
            corridor,
            seconds: along.sum(drive => drive.seconds),
            left_at: along[along.size - 1].left_at,
            is_in_loop: along.any(drive => drive.is_in_loop),
            is_in_doubt: along.any(drive => drive.is_in_doubt),
          })
        }
      }
    }
  }

  runs
}

// Returns the runs whose drives must all count.
pub fn runs_that_must_count(setup: Setup, events: [Event]) -> List<Run> {
  runs_that_may_count(setup, events).filter(run => not run.is_in_doubt)
}

fn Drive.may_count(self) -> Bool {
  is_parked = @seconds > 1200 and @link.length() * 3_600_000 < 5_000_00 * @seconds.units
  not @is_in_detour and not is_parked
}

// Each list has one bus's whole drives, with no break and no end of a trip between them.
fn whole_drives_by_path(map: StreetMap, events: [Event]) -> List<List<Drive>> {
  mornings.buses.flat_map(bus => {
    mornings.unbroken_paths(events, bus).map(path => without_ends(drives_along(map, bus, path)))
  })
}

// Returns a drive for each time that the path is on a link, even for a part of it.
fn drives_along(map: StreetMap, bus: Str, path: [Stretch]) -> List<Drive> {
  var drives = List<Drive>(), clock = path[0].start
  for at, stretch in path {
    is_in_detour =
      detour_model.is_in_detour(path, at, (link, offset) => mornings.position_of(map, link, offset))
    for number, share in stretch.shares {
      // A stretch's first street is the one on which the last stretch ended.
      if number > 0 {
        drives[drives.size - 1].stay_start = stretch.stay_start
        if stretch.start - stretch.stay_start >= 30s { mark_loop(edit drives, share.piece.link) }
      }

      if drives.is_empty() or number > 0 {
        drives.push(Drive { bus, link: share.piece.link, seconds: 0, left_at: clock })
      }

      clock += (share.driving.units + share.layover.units) * 1ms
      edit drive = drives[drives.size - 1]
      drive.seconds += share.driving
      drive.left_at = clock
      if is_in_detour { drive.is_in_detour = true }
    }
  }

  looped = drives.filter(drive => drive.is_in_loop).map(drive => drive.stay_start)
  for edit drive in drives { drive.is_in_doubt = looped.has(drive.stay_start) }
  drives
}

// The bus has just left the last of these links for `entered`, in a stay of 30 s or more.
fn mark_loop(edit drives: List<Drive>, entered: Link) {
  stay_start = drives[drives.size - 1].stay_start
  first = drives.find_where(it => {
    it.stay_start == stay_start and it.link == entered and not it.is_in_loop
  }) else return

  for edit drive in drives[first..] { drive.is_in_loop = true }
}

// The bus wasn't seen to enter its first road, even if it turned back along it, or to leave its
// last street. These towns have one road at most between two junctions.
fn without_ends(drives: [Drive]) -> List<Drive> {
  first_road = [drives[0].link.start(), drives[0].link.end()]
  entered = drives.find_where(drive => not first_road.has(drive.link.end())) else return []
  copy drives[entered..drives.size - 1]
}
