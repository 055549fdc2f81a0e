// What counts against a path that turns around at a junction. Costs are in centimeters of driving.
import ./links { Link }
import ./routes { Route }

// Without this cost, noise near a junction would be explained by turning back and forth.
const u_turn_cost = 150_00

// A point at a turn fits the way in and the way out equally well. This breaks the tie, so that a
// bus turns as late as it can.
const early_turn_cost = 1_00

// The cost of going from one link to the next. If a route begins by turning around, it pays the
// `debt` of its path's slips too, since it could have turned sooner.
pub fn cost(from: Link, to: Link, debt: Size) -> Size {
  if to.is_reverse_of(from) { u_turn_cost + debt } else { 0 }
}

// Returns whether the route begins by turning around, and so has paid that debt.
pub fn pays_debt(route: Route) -> Bool {
  route.links.size > 1 and route.links[1].is_reverse_of(route.links[0])
}

// The cost of going on from a path whose last route was this one.
pub fn cost_after(route: Route) -> Size {
  if route.turns_around() { early_turn_cost } else { 0 }
}
