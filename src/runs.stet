// Finds the corridors that a bus has just driven from end to end.
import ./corridors { Corridor }
import ./links { Link }
import ./stretches { Seconds }

// One bus's time on the whole of a corridor, which is given by its number.
pub data Run { corridor: Size, seconds: Seconds }

// A drive that counts toward its street's travel time.
type Drive { link_id: Int, seconds: Seconds }

// All the corridors, which are numbered in the order of their first rows.
pub type Corridors {
  pub readonly all: List<Corridor> = [],
  pub readonly most_links: Size = 0,
  ending_on: Map<Int, List<Size>> = Map(),  // by link id
}
  claim every number, corridor in @all {
    corridor.links.size <= @most_links
      and @ending_on.get(corridor.last_link().id()) is some(numbers)
      and numbers.has(number)
  }
  claim every _, numbers in @ending_on {
    every at, number in numbers {
      number < @all.size and every earlier in numbers[..at] { earlier < number }
    }
  }

// The last of the drives were along all of these links, in order.
spec fn ends_along(drives: [Drive], links: [Link]) -> Bool {
  drives.size >= links.size
    and every at, link in links { drives[drives.size - links.size + at].link_id == link.id() }
}

// Each corridor that the drives end along has one run, which took as long as its drives did, and
// there are no others.
spec fn are_runs_of(runs: [Run], drives: [Drive], corridors: [Corridor]) -> Bool {
  (every run in runs {
    corridors.get(run.corridor) is some(corridor)
      and ends_along(drives, corridor.links)
      and run.seconds.units
        == drives[drives.size - corridor.links.size..].sum(drive => drive.seconds.units)
  })
    and (every number, corridor in corridors {
      if ends_along(drives, corridor.links) {
        any run in runs { run.corridor == number }
      }
    })
    and every at, run in runs {
      every earlier in runs[..at] { earlier.corridor < run.corridor }
    }
}

pub fn Corridors.new(take all: List<Corridor>) -> Corridors {
  var corridors = Corridors {}
  for corridor in take all { corridors.add(corridor) }
  corridors
}

fn Corridors.add(edit self, take corridor: Corridor) {
  @ending_on.get_or_insert(corridor.last_link().id(), []).push(@all.size)
  @most_links = max(@most_links, corridor.links.size)
  @all.push(corridor)
}

// Returns the runs that end with the last of these drives.
fn Corridors.runs_ending(self, drives: [Drive]) -> List<Run> {
  claim are_runs_of(result, drives, @all)

  var runs = List<Run>()
  last = drives.last() else return runs
  numbers = @ending_on.get(last.link_id) else return runs
  for at, number in numbers {
    invariant every run in runs { numbers[..at].has(run.corridor) }

    invariant every done in numbers[..at] {
      if ends_along(drives, @all[done].links) {
        any run in runs { run.corridor == done }
      }
    }

    if time_along(@all[number].links, drives) is some(seconds) {
      runs.push(Run { corridor: number, seconds })
    }
  }

  runs
}

// Returns how long the last drives took, if they were along these links.
fn time_along(links: [Link], drives: [Drive]) -> Seconds? {
  claim (result is not none) == ends_along(drives, links)
  claim if result is some(seconds) {
    seconds.units == drives[drives.size - links.size..].sum(drive => drive.seconds.units)
  }

  if drives.size < links.size { return none }

  last = drives[drives.size - links.size..]
  for at, link in links {
    if last[at].link_id != link.id() { return none }
  }

  last.sum(drive => drive.seconds)
}

// A bus's latest drives, which it made one after another. It keeps enough for the longest corridor.
pub type Streak { drives: List<Drive> = [] }

pub fn Streak.new() -> Streak { Streak {} }

// Adds the bus's next drive, and returns the runs that it completes.
pub fn Streak.add(edit self, corridors: Corridors, link: Link, seconds: Seconds) -> List<Run> {
  spec driven = old @drives + [Drive { link_id: link.id(), seconds }]
  claim are_runs_of(result, driven, corridors.all)

  // It forgets only the drives that are too long ago for any run.
  claim if (old @drives).size <= corridors.most_links {
    @drives == driven.last_items(corridors.most_links)
  }

  if corridors.most_links == 0 { return [] }

  if @drives.size >= corridors.most_links { _ = @drives.remove(0) }
  @drives.push(Drive { link_id: link.id(), seconds })
  corridors.runs_ending(@drives)
}

// The bus has left a street on which it wasn't timed, which spoils each run that it had begun.
pub fn Streak.end(edit self) { @drives.clear() }
