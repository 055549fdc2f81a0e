// What's fixed for the whole of a run.
import ./layovers { Schedule }
import ./matcher { Noise }
import ./runs { Corridors }
import ./street_map { StreetMap }

pub data Setup {
  map: StreetMap,
  schedule: Schedule,
  corridors: Corridors = Corridors([]),
  noise: Noise,
  wait: Duration,     // how long a decision may wait for later points
  silence: Duration,  // how long a trip stays open with no point
  period: Duration where it > 0s,
  join_halts: Bool = false,
}
