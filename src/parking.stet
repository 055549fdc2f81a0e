// Tells a bus that was parked on a street from one that was held up on it.
import ./links { Link }
import ./speeds
import ./stretches { Seconds }

// The drive took over 20 minutes, and was slower than 5 km/h.
pub fn is_parked(link: Link, driving: Seconds) -> Bool {
  driving > 20 * 60 and speeds.is_below(link.length(), driving.units, km_per_hour: 5)
}
