// Positions on the earth. They're kept in three dimensions, so that one formula for distance works
// at any latitude and across the date line.
import vectors { Vec3, vec3 }

// Meters from the center of the earth.
pub type Position = Vec3<F64>

// The WGS 84 ellipsoid, which GPS uses.
const equator_radius = 6_378_137.0
const eccentricity_squared = 0.00669437999014

// Returns none unless both are degrees in their usual range.
pub fn from_degrees(latitude: F64, longitude: F64) -> Position? {
  if not (latitude.abs() <= 90.0 and longitude.abs() <= 180.0) { return none }

  north = latitude.to_radians()
  east = longitude.to_radians()
  radius = equator_radius / (1.0 - eccentricity_squared * north.sin().powi(2)).sqrt()
  from_axis = radius * north.cos()
  height = radius * (1.0 - eccentricity_squared) * north.sin()
  vec3(from_axis * east.cos(), from_axis * east.sin(), height)
}

pub fn meters_between(a: Position, b: Position) -> F64 { (a - b).length() }

// Returns the position that's `fraction` of the way from `start` to `end`.
pub fn part_way(start: Position, end: Position, fraction: F64) -> Position {
  start + (end - start).scale(fraction)
}

// Returns how far along the line from `start` to `end` it comes nearest to `to`, from 0 to 1.
pub fn nearest_fraction(start: Position, end: Position, to: Position) -> F64 {
  line = end - start
  if line.length_squared() == 0.0 { return 0.0 }
  ((to - start).dot(line) / line.length_squared()).clamp(0.0, 1.0)
}

// Returns the fractions, from 0 to 1, between which the line from `start` to `end` is within
// `radius` meters of `center`.
pub fn fractions_within(
  start: Position,
  end: Position,
  center: Position,
  radius: F64,
) -> (F64, F64)? {
  line = end - start
  if line.length_squared() == 0.0 {
    return if meters_between(start, center) <= radius { (0.0, 1.0) } else { none }
  }

  // The line is nearest at `middle`, which may be past one of its ends.
  middle = (center - start).dot(line) / line.length_squared()
  aside = meters_between(part_way(start, end, middle), center)
  if aside > radius { return none }

  half = (radius.powi(2) - aside.powi(2)).sqrt() / line.length()
  (from, to) = (max(middle - half, 0.0), min(middle + half, 1.0))
  if from <= to { (from, to) } else { none }
}

// Distances along streets are whole centimeters, so that they add up and compare exactly.
pub fn centimeters(meters: F64) -> Int {
  (meters * 100.0).round().to_int() else panic("a distance on earth fits in an Int")
}
