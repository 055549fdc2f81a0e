import ./towns { corridors_along, grid, place }

// Returns the runs of a bus whose drives take 1 s, 2 s, 4 s and so on. A `?` isn't timed.
fn runs_of(names: [Text], drives: Str) -> List<Text> {
  map = grid([])
  corridors = corridors_along(map, names)
  var streak = Streak.new(), found = List<Text>()
  for at, name in drives.words().list() {
    if name == "?" {
      streak.end()
      continue
    }

    for run in streak.add(corridors, place(map, name, 0).link, Seconds.units(1000 << at)) {
      found.push("{corridors.all[run.corridor].name} in {run.seconds.to_int(:half_up)}s")
    }
  }

  found
}

test "a run is all of a corridor's streets, in order and in its direction" {
  expect runs_of(["e10 e20"], "e00 e10 e20 n30") == ["e10 e20 in 6s"]
  expect runs_of(["e10 e20"], each("e10", "e20", "-n20 e20", "-e20 -e10")) == []
  expect runs_of([], "e10 e20") == []
}

test "another street, or a drive that isn't timed, spoils a run" {
  expect runs_of(["e10 e20"], each("e10 n20 -n20 e20", "e10 ? e20")) == []
  expect runs_of(["e10 e20"], "e10 -e10 e10 e20") == ["e10 e20 in 12s"]
}

test "one drive can end the runs of several corridors" {
  expect runs_of(["e10 e20", "e20", "-n20 e20", "e00 e10 e20"], "-n00 e00 e10 e20")
    == ["e10 e20 in 12s", "e20 in 8s", "e00 e10 e20 in 14s"]
}

test "each lap of a ring is a run, which begins on the ring's first street" {
  ring = "e00 n10 -e01 -n00"
  expect runs_of([ring], "-n00 {ring} {ring} e00 n10 -e01") == ["{ring} in 30s", "{ring} in 480s"]
}
