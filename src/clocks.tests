// Checks the limits against the true time, for buses whose clocks disagree.
import ./fleet { Fleet }
import ./towns { Line, moment, point, setup_for, town }

const longest_gap = 30

type Skew = Int where -3600 <= it <= 3600
type Group = Int where 0 <= it <= 2
type Gap = Int where 10 <= it <= longest_gap
type Second = Int where 0 <= it <= 500

// A bus shares its group's clock, and reports every `gap` seconds until it stops.
data Bus { group: Group, gap: Gap, phase: Gap, stops: Second }

// Every bus has reported by the second `longest_gap`.
fn Bus.reports_at(self, now: Int) -> Bool {
  now <= longest_gap + @stops and (now + @phase) % @gap == 0
}

// A trip's first stretch or its end, with the true seconds at which it ended and was printed.
data Decision { is_close: Bool, end: Int, printed: Int, bus: Bus }

fn Decision.waited(self) -> Int { @printed - @end }

fn Decision.limit(self) -> Int {
  if @is_close { 300 } else { 120 }
}

// Returns whether the bus's last point came when some bus may not have been heard yet.
fn Decision.is_early(self) -> Bool {
  for now in longest_gap + 1..@printed {
    if @bus.reports_at(now) { return false }
  }

  true
}

// The buses stand on a two-way street, so only the waiting limit can decide which way they face.
// If the feed is live, real time passes too.
fn decisions(buses: [Bus], skews: [Skew; 3], is_live: Bool) -> List<Decision> {
  setup = setup_for(town([Line { id: "a", from: (0, 0), to: (1000, 0) }]))
  var fleet = Fleet(setup), found = List<Decision>(), decided = Set<Text>()
  for now in 0..900 {
    var events = if is_live { fleet.tick(setup) } else { [] }
    for number, bus in buses {
      if not bus.reports_at(now) { continue }
      seen = point(now + skews[bus.group], 500, 0)
      events.append(fleet.add(setup, [:point("{number}", seen)]))
    }

    for event in events {
      (vehicle, end) = match event {
        :stretch(name, stretch) => {
          if not decided.add(name) { continue }
          (name, stretch.end)
        }
        :trip_closed(trip) => {
          _ = decided.swap_remove(trip.vehicle)
          (trip.vehicle, trip.end)
        }
        else => panic("a standing bus has no other events")
      }

      number = vehicle.to_int() else panic("the buses are numbered")
      found.push(Decision {
        is_close: event is :trip_closed(_),
        end: (end - moment(skews[buses[number].group])).seconds(),
        printed: now,
        bus: buses[number],
      })
    }
  }

  found
}

test "other buses' clocks don't cut a bus's wait or its trip short" (
  buses: [Bus; 9],
  count: u8,
  skews: [Skew; 3],
  is_live: Bool,
) {
  for decision in decisions(buses[..1 + Int(count) % 9], skews, is_live) {
    // Until every bus has been heard, one that's ahead can't be told from a gap in a recording.
    if decision.is_early() { continue }

    // A bus shows how much time has passed only as finely as it reports.
    expect decision.waited() >= decision.limit() - longest_gap
  }
}

test "a live bus whose clock is ten minutes ahead is closed after five minutes of silence" {
  punctual = Bus { group: 0, gap: 30, phase: 30, stops: 500 }
  ahead = Bus { group: 1, gap: 30, phase: 30, stops: 0 }
  found = decisions([punctual, punctual, ahead], [0, 600, 0], is_live: true)
  expect found.filter(it => it.bus == ahead).map(it => it.waited() / 10) == [12, 30]
}

test "on a live feed, the limits hold in real time whatever the clocks say" (
  buses: [Bus; 9],
  count: u8,
  skews: [Skew; 3],
) {
  fleet = buses[..1 + Int(count) % 9]
  found = decisions(fleet, skews, is_live: true)
  for bus in fleet {
    expect found.last_where(it => it.bus == bus)?.is_close == true
  }

  // The limits are looked at every 5 s, and each of two counts of whole seconds may lose one.
  for decision in found { expect decision.waited() <= decision.limit() + 7 }
}
