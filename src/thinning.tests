import ./events { Event }
import ./mornings
import ./points { Point }
import ./recordings { play_bus }
import ./routes { Piece }
import ./stretches { Share }
import ./towns { Line, fork, outline, point, road_through, schedule_at, setup_for, town }

fn thinned(setup: Setup, points: [Point]) -> List<Text> {
  outline(setup.map, play_bus(setup, points, true))
}

test "a run of points on a lone street becomes one stretch, which keeps its last point" {
  points = List.filled_by(4, i => point(i * 10, i * 90, 0))
  expect thinned(setup_for(fork()), points) == ["7 0-30 stem", "7 0-30 closed by shutdown"]
  expect play_bus(setup_for(fork()), points, true).last() is some(:trip_closed(trip))
    and trip.points == 4
    and trip.thinned == 2
}

test "points are kept beside another street, and on a street with a layover" {
  beside_north = List.filled_by(4, i => point(i * 10, 800 + i * 90, 0))
  expect thinned(setup_for(fork()), beside_north).size == 4

  setup = Setup { ..setup_for(fork()), schedule: schedule_at(fork(), 200, ["08:00,09:00,,"]) }
  expect thinned(setup, List.filled_by(4, i => point(i * 10, i * 90, 0))).size == 4
}

test "thinning doesn't hide a turn onto a street that runs back beside this one" {
  map = town([
    Line { id: "out", from: (-900, 0), to: (0, 0), is_one_way: true },
    Line { id: "back", from: (0, 0), bends: [(0, 85)], to: (-200, 85), is_one_way: true },
    Line { id: "away", from: (-200, 85), to: (-200, 900), is_one_way: true },
  ])
  points = [point(0, -800, 0), point(30, -600, 0), point(90, -130, 85), point(120, -200, 300)]
  expect thinned(setup_for(map), points).first_items(3)
    == ["7 0-30 out", "7 30-90 out back", "7 90-120 back away"]
}

test "thinning doesn't hold a decision past the waiting limit, or hide a jump" {
  standing = List.filled_by(6, i => point(i * 60, 100, 0))
  expect thinned(setup_for(fork()), standing).first_items(2) == ["7 0-120 stem", "7 120-240 stem"]
  expect thinned(setup_for(fork()), [point(0, 1700, 0), point(1, 2200, 0)])[0] == "7 0-1 no_route"
}

test "a rest is left out whether or not the points around it are thinned" {
  map = town(road_through([0, 700, 1400, 2800]))
  setup = Setup { ..setup_for(map), schedule: schedule_at(map, 1050, ["08:00,09:00,,"]) }
  points = List.filled_by(50, i => point(i * 10, max(min(i, 15), i - 12) * 70, 0))
  expect outline(map, play_bus(setup, points, each(true, false))).last() == "b 0-900 1 in 100s"
}

test "thinning starts after a busy second, and stops after a quiet one" {
  var load = Load.new()
  load.record(waited: 0s, worked: 900ms)
  expect not Policy.busy.should_thin(load)
  load.record(waited: 100ms, worked: 0s)
  expect Policy.busy.should_thin(load) and not Policy.off.should_thin(load)
  load.record(waited: 700ms, worked: 300ms)
  expect not Policy.busy.should_thin(load) and Policy.always.should_thin(load)
}

type Seconds = Int where 1 <= it <= 40
type Advance = Int where -150 <= it <= 350
type Aside = Int where -95 <= it <= 95

test "thinning changes no travel time" (
  steps: [(Seconds, Advance, Aside); 40],
  is_one_way: Bool,
  has_layover: Bool,
) {
  map = town(road_through([0, 700, 1600, 1750, 3000], is_one_way: is_one_way))
  layovers: List<Str> = if has_layover { ["08:01,08:09,,"] } else { [] }
  setup = Setup { ..setup_for(map), schedule: schedule_at(map, 1000, layovers) }

  // The bus turns back at each end of the road.
  var points = List<Point>(), now = 0, driven = 300
  for (seconds, advance, aside) in steps {
    now += seconds
    driven += advance
    points.push(point(now, 3000 - (driven.floor_mod(6000) - 3000).abs(), aside))
  }

  expect play_bus(setup, points, true).filter(event => event is :travel_time(_) | :gap(_))
    == play_bus(setup, points, false).filter(event => event is :travel_time(_) | :gap(_))
}

// Returns a share for each time that a bus drove on a street, however many stretches that took.
fn streets_driven(events: [Event], bus: Str) -> List<List<Share>> {
  mornings.unbroken_paths(events, bus).map(path => {
    var visits = List<Share>()
    for stretch in path {
      for number, share in stretch.shares {
        if number == 0 and edit visits.last() is some(visit) {
          visit.piece = Piece { ..visit.piece, to: share.piece.to }
          visit.driving += share.driving
          visit.layover += share.layover
        } else {
          visits.push(share)
        }
      }
    }

    visits
  })
}

test "on any town, thinning that comes and goes changes no path, break or row" (
  seed: u32,
  is_busy: [Bool; 8]?,
  lateness: mornings.Lateness?,
) {
  morning = mornings.draw(seed, lateness.map(seconds => seconds * 1s) else mornings.usual_lateness)
  with_thinning =
    morning.run(line => if is_busy is some(spells) { spells[line / 5 % 8] } else { true })
  without = morning.run(_ => false)
  expect with_thinning.filter(event => event is not :stretch(_, _) | :trip_closed(_))
    == without.filter(event => event is not :stretch(_, _) | :trip_closed(_))
  for bus in mornings.buses {
    expect streets_driven(with_thinning, bus) == streets_driven(without, bus)
  }
}
