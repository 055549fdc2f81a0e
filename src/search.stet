// Finds the cheapest way to each place where a bus may be now, from any place where it may have
// been before. Costs are in centimeters of driving.
//
// This is one A* search from all of the origins at once. A route is limited by its length and
// ranked by its cost, so a link is visited again if a dearer route reaches it in a shorter
// distance.
import ./geo { Position }
import ./links { Link, Place }
import ./routes { Route, is_connected }
import ./slips
import ./street_map { StreetMap }
import ./turns

// Where a path ends, with the cost of having reached there and the debt that a turn would pay.
pub data Origin { place: Place, cost: Size, debt: Size = 0 }

// Where a route may end, with the cost of ending there.
pub data Target { place: Place, cost: Size }

pub data Query {
  origins: List<Origin>,
  targets: List<Target>,
  center: Position,  // Every target is within `radius` meters of this.
  radius: F64,
  max_length: Size,
  // A bus can't reverse. If a target is up to this far behind an origin, the bus stays where it is.
  max_slip: Size,
  // An arrival that costs more than this over another is left out, with extra if that one slips.
  margin: Size,
}

// `slip` is how far behind the route's end its target is.
pub data Arrival { origin: Size, route: Route, slip: Size, cost: Int }

// Returns the id of the target's link, and its offset.
fn Arrival.target(self) -> (Int, Int) { (@route.end().link.id(), @route.end_offset - @slip) }

// A link that the search has reached. The length and the cost are those at the link's start, which
// for an origin's own link is behind the bus.
type Visit { link: Link, previous: Size?, origin: Size, length: Int, cost: Int }

// Each visit is its origin's own link, or carries on from where an earlier visit ended.
spec fn lead_from(visits: [Visit], origins: [Origin]) -> Bool {
  every number, visit in visits {
    visit.origin < origins.size
      and if visit.previous is some(previous) {
        previous < number
          and visits[previous].origin == visit.origin
          and visits[previous].link.end() == visit.link.start()
      } else {
        visit.link == origins[visit.origin].place.link
      }
  }
}

spec fn leaves_from(arrival: Arrival, origins: [Origin]) -> Bool {
  arrival.origin < origins.size and arrival.route.start() == origins[arrival.origin].place
}

// A visit's number, after the least that an arrival through it could cost.
type Candidate = (Int, Size)

// Returns the cheapest arrival for each target that can be reached, with the cheapest first.
pub fn best_arrivals(map: StreetMap, query: Query) -> List<Arrival> {
  claim every arrival in result { leaves_from(arrival, query.origins) }

  var visits = List<Visit>(), candidates = Heap<Candidate>()
  for origin, start in query.origins {
    Place { link, offset } = start.place
    candidates.push((start.cost, visits.size), (a, b) => a < b)
    visits.push(Visit { link, previous: none, origin, length: -offset, cost: start.cost - offset })
  }

  var arrivals = List<Arrival>(), latest_visits = Map<Int, Visit>(), max_cost = Int.max_value()
  while candidates.pop((a, b) => a < b) is some((least_cost, number)) and least_cost <= max_cost {
    invariant every arrival in arrivals { leaves_from(arrival, query.origins) }

    visit = visits[number]
    if visit.previous is not none {
      id = visit.link.id()
      if latest_visits.get(id) is some(rival) and rival.is_as_good_as(visit) { continue }
      latest_visits[id] = visit
    }

    for target in query.targets {
      if target.place.link != visit.link { continue }
      arrival = query.arrival_by(visits, number, target) else continue
      max_cost = min(max_cost, arrival.cost + query.margin + slips.extra_margin(arrival.slip))
      arrivals.push(arrival)
    }

    left = query.least_distance_left(map.junctions[visit.link.end()])
    if visit.length + visit.link.length() + left > query.max_length { continue }
    for link in map.links_after(visit.link) {
      // Each new visit carries on from this one, which is why a route is connected.
      invariant lead_from(visits, query.origins)
      invariant number < visits.size and visits[number] == visit

      next = visit.followed_by(link, number, query.origins[visit.origin].debt)
      candidates.push((next.cost + left, visits.size), (a, b) => a < b)
      visits.push(next)
    }
  }

  var reached = Set<(Int, Int)>()
  arrivals.sort_by(arrival => arrival.cost)
  arrivals.retain(arrival => arrival.cost <= max_cost and reached.add(arrival.target()))
  arrivals
}

fn Visit.is_as_good_as(self, other: Visit) -> Bool {
  @cost <= other.cost and @length <= other.length
}

fn Visit.followed_by(self, link: Link, own_number: Size, debt: Size) -> Visit {
  turn_cost = turns.cost(@link, link, debt: if @previous is none { debt } else { 0 })
  Visit {
    link,
    previous: own_number,
    origin: @origin,
    length: @length + @link.length(),
    cost: @cost + @link.length() + turn_cost,
  }
}

// Returns the arrival at a target that's on a visit's link, if it's in reach.
fn Query.arrival_by(self, visits: [Visit], number: Size, target: Target) -> Arrival? {
  proved require lead_from(visits, @origins) and target.place.link == visits[number].link
  claim if result is some(arrival) { leaves_from(arrival, @origins) }

  visit = visits[number]
  start_offset = @origins[visit.origin].place.offset
  entry_offset = if visit.previous is none { start_offset } else { 0 }
  end_offset = max(target.place.offset, entry_offset)
  if target.place.offset < entry_offset - @max_slip { return none }
  if visit.length + end_offset > @max_length { return none }

  var links: List<Link> = [visit.link], at = number
  while visits[at].previous is some(previous) {
    // Walking back from the target, each link that's added ends where the route so far begins.
    invariant links.size > 0 and is_connected(links)
    invariant at < visits.size and visits[at].origin == visit.origin
    invariant links[0] == visits[at].link and links[links.size - 1] == visit.link
    invariant links.size > 1 or at == number

    links.insert(0, visits[previous].link)
    at = previous
  }

  route = Route(links, start_offset, end_offset)
  slip = end_offset - target.place.offset
  Arrival { origin: visit.origin, route, slip, cost: visit.cost + end_offset + target.cost }
}

fn Query.least_distance_left(self, from: Position) -> Int {
  max(geo.centimeters(geo.meters_between(from, @center) - @radius), 0)
}
