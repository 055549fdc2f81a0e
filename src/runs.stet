// Finds the corridors that a bus has just driven from end to end.
import ./corridors { Corridor }
import ./links { Link }
import ./stretches { Seconds }

// One bus's time on the whole of a corridor, which is given by its number.
pub data Run { corridor: Size, seconds: Seconds }

// A drive that counts toward its street's travel time.
type Drive { link_id: Int, seconds: Seconds }

// All the corridors, which are numbered in the order of their first rows.
pub type Corridors {
  pub readonly all: List<Corridor> = [],
  pub readonly most_links: Size = 0,
  ending_on: Map<Int, List<Size>> = Map(),  // by link id
}

pub fn Corridors.new(take all: List<Corridor>) -> Corridors {
  var corridors = Corridors {}
  for corridor in take all { corridors.add(corridor) }
  corridors
}

fn Corridors.add(edit self, take corridor: Corridor) {
  @ending_on.get_or_insert(corridor.last_link().id(), []).push(@all.size)
  @most_links = max(@most_links, corridor.links.size)
  @all.push(corridor)
}

// Returns the runs that end with the last of these drives.
fn Corridors.runs_ending(self, drives: [Drive]) -> List<Run> {
  var runs = List<Run>()
  last = drives.last() else return runs
  numbers = @ending_on.get(last.link_id) else return runs
  for number in numbers {
    if time_along(@all[number].links, drives) is some(seconds) {
      runs.push(Run { corridor: number, seconds })
    }
  }

  runs
}

// Returns how long the last drives took, if they were along these links.
fn time_along(links: [Link], drives: [Drive]) -> Seconds? {
  if drives.size < links.size { return none }

  last = drives[drives.size - links.size..]
  for at, link in links {
    if last[at].link_id != link.id() { return none }
  }

  last.sum(drive => drive.seconds)
}

// A bus's latest drives, which it made one after another. It keeps enough for the longest corridor.
pub type Streak { drives: List<Drive> = [] }

pub fn Streak.new() -> Streak { Streak {} }

// Adds the bus's next drive, and returns the runs that it completes.
pub fn Streak.add(edit self, corridors: Corridors, link: Link, seconds: Seconds) -> List<Run> {
  if corridors.most_links == 0 { return [] }

  if @drives.size >= corridors.most_links { _ = @drives.remove(0) }
  @drives.push(Drive { link_id: link.id(), seconds })
  corridors.runs_ending(@drives)
}

// The bus has left a street on which it wasn't timed, which spoils each run that it had begun.
pub fn Streak.end(edit self) { @drives.clear() }
