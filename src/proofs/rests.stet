// Shows that a rest which is found among the fixes is one on the path that they trace.
part of rests

// The fixes are the last points of the path, with their own times and the distances between them.
spec fn traces(fixes: [Fix], path: [Frozen<Leg>]) -> Bool {
  first = path.size + 1 - fixes.size
  fixes.size != 1 and first >= 0 and every i in 1..fixes.size {
    leg = path[first + i - 1]
    leg.course is :drive(_)
      and fixes[i - 1].time == leg.start
      and fixes[i].time == leg.end
      and fixes[i].driven - fixes[i - 1].driven == distance(leg)
  }
}

proof fn distances_add_up(fixes: [Fix], path: [Frozen<Leg>], from: Int, to: Int) {
  require traces(fixes, path), 0 <= from <= to < fixes.size

  spec first = path.size + 1 - fixes.size
  claim fixes[to].driven - fixes[from].driven
    == path[first + from..first + to].sum(leg => distance(leg))

  decreases to

  if from < to { distances_add_up(fixes, path, from, to - 1) }
}

spec fn is_slow(from: Fix, to: Fix) -> Bool {
  elapsed = to.time - from.time
  elapsed >= 60s and (to.driven - from.driven) * 10 <= elapsed.ms()
}

spec fn is_slow_around(fixes: [Fix], at: Int) -> Bool {
  any from in 0..fixes.size {
    any to in from..fixes.size { from <= at <= to and is_slow(fixes[from], fixes[to]) }
  }
}

proof fn rest_is_on_path(fixes: [Fix], path: [Frozen<Leg>], at: Int, leg: Int) {
  require traces(fixes, path), is_slow_around(fixes, at)

  spec first = path.size + 1 - fixes.size

  require leg <= first + at <= leg + 1

  claim touches_rest(path, leg)

  prove every from in 0..fixes.size {
    every to in from..fixes.size {
      if from <= at <= to and is_slow(fixes[from], fixes[to]) { touches_rest(path, leg) }
    }
  } by {
    distances_add_up(fixes, path, from, to)
  }
}
