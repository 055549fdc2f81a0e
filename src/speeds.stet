// Works out speeds in km/h from the centimeters and milliseconds that everything else is kept in.
import ./stretches { Seconds }

pub type Speed = Decimal(1)  // km/h

const one_cm_per_ms = 36  // in km/h

pub fn is_above(centimeters: Int, ms: Int, km_per_hour: Int) -> Bool {
  centimeters * one_cm_per_ms > ms * km_per_hour
}

pub fn is_below(centimeters: Int, ms: Int, km_per_hour: Int) -> Bool {
  centimeters * one_cm_per_ms < ms * km_per_hour
}

// Returns none if it took no time.
pub fn mean(centimeters: Int, time: Seconds) -> Speed? {
  if time == 0 { return none }
  Speed.from_ratio(centimeters * one_cm_per_ms, time.units, :half_up)
}

// Returns how long a length takes at a speed, rounded half up to a millisecond.
pub fn time_for(centimeters: Int, km_per_hour: Int) -> Seconds {
  Seconds.units(centimeters * one_cm_per_ms).div(km_per_hour, :half_up)
}

test "100 m in 10 s is 36 km/h, neither more nor less" {
  expect mean(100_00, 10) == 36 and time_for(100_00, 36) == 10
  expect is_above(100_00, 10_000, 35) and not is_above(100_00, 10_000, 36)
  expect is_below(100_00, 10_000, 37) and not is_below(100_00, 10_000, 36)
}
