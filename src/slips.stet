// What counts against a path that stands still while a point is behind it. That's usually noise,
// but if the points keep going back, the bus has turned around or faces the other way.
//
// A path never moves back, so noise soon carries it ahead of a bus that stands, and most points are
// then behind it. That mustn't count more and more, or the path would rather drive round the block.
// So a path earns `slack` as it slips, and only a slip beyond its slack is held against it.
// Distances and costs are in centimeters.

// It's a little more than driving that far, so a bus is rather shown following its points.
pub fn cost(slip: Size, slack: Size) -> Size { (max(slip - slack, 0) * 11).ceil_div(10) }

// A path earns only a quarter of what it paid for, so points that stay behind it count again. With
// more, a slow turn is seen too late, and with less, halts are explained by detours.
pub fn slack_after(slack: Size, driven: Size, slip: Size) -> Size {
  left = max(slack - driven, 0)
  left + max(slip - left, 0) / 4
}

// While a path slips, dearer rivals than usual are kept. One that has turned around has already
// paid for the turn and the way back, as this one will have to if the points go on like that.
pub fn extra_margin(slip: Size) -> Size { slip * 4 }
