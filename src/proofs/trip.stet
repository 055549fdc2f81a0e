// Shows that more points can't take back the halt that a reported layover stands on.
part of trip

proof fn longer_paths_bear_out(before: Matcher, after: Matcher, reported: [Event]) {
  require after.history == before.history
  require every path in before.paths { bears_out(before.history + path.legs, reported) }
  require every path in after.paths { path.extends_one_of(before.paths) }
  claim every path in after.paths { bears_out(after.history + path.legs, reported) }

  prove every path in after.paths {
    every earlier in before.paths {
      every i, event in reported {
        if earlier.legs.is_prefix_of(path.legs) and has_layover(event) {
          touches_halt(after.history + path.legs, i)
        }
      }
    }
  } by {
    halts.halt_stands(before.history + earlier.legs, after.history + path.legs, i)
  }
}
