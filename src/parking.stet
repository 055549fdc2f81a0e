// Tells a bus that was parked on a street from one that was held up on it.
import ./links { Link }
import ./stretches { Seconds }

// The drive took over 20 minutes, and was slower than 5 km/h. 1 cm/ms is 36 km/h.
pub fn is_parked(link: Link, driving: Seconds) -> Bool {
  driving > 20 * 60 and link.length() * 36 < driving.units * 5
}
