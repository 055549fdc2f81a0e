// What counts against a path that stands still while a point is behind it. That's usually noise,
// but if the points keep going back, the bus has turned around or faces the other way.
//
// A path never moves back, so noise soon carries it ahead of a bus that stands, and most points are
// then behind it. That mustn't count more and more, or the path would rather drive round the block.
// So a path earns `slack` as it slips, and only a slip beyond its slack is held against it.
// Distances and costs are in centimeters.
import ./geo
import ./links { Place }
import ./routes { Route }
import ./street_map { Nearby }
import ./turns

// What a path's slips have cost it since it last paid for them by turning, and its slack.
pub data Slips { debt: Size = 0, slack: Size = 0 }

// Returns a path's slips once it has driven a route to a point, which is `slip` behind the route's
// end and has these places `nearby`.
pub fn Slips.after(self, route: Route, slip: Size, nearby: [Nearby]) -> Slips {
  seen = Place { ..route.end(), offset: route.end_offset - slip }
  behind = slip + distance_before(seen, nearby)
  unpaid = if turns.pays_debt(route) { 0 } else { @debt }
  Slips { debt: unpaid + cost(behind, @slack), slack: slack_after(@slack, route.length(), behind) }
}

// If a place is a link's start, returns how far the point is back along some other street. That's a
// slip too, or a path would enter the next street to avoid one, and then couldn't turn around.
fn distance_before(place: Place, nearby: [Nearby]) -> Size {
  if place.offset > 0 { return 0 }

  seen = nearby.first_where(near => near.place == place) else panic("a path ends near its point")
  nearest = nearby.min_by(near => near.meters) else panic("a path ends near its point")
  geo.centimeters(seen.meters - nearest.meters)
}

// It's a little more than driving that far, so a bus is rather shown following its points.
fn cost(slip: Size, slack: Size) -> Size { (max(slip - slack, 0) * 11).ceil_div(10) }

// A path earns only a quarter of what it paid for, so points that stay behind it count again. With
// more, a slow turn is seen too late, and with less, halts are explained by detours.
pub fn slack_after(slack: Size, driven: Size, slip: Size) -> Size {
  left = max(slack - driven, 0)
  left + max(slip - left, 0) / 4
}

// While a path slips, dearer rivals than usual are kept. One that has turned around has already
// paid for the turn and the way back, as this one will have to if the points go on like that.
pub fn extra_margin(slip: Size) -> Size { slip * 4 }
