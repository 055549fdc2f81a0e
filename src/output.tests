import ./corridor_file
import ./towns { grid, moment }

// The line for these runs of n00, which is 200 m long and takes 20 s at its free speed.
fn line_of(runs: [Seconds]) -> CorridorTimeLine {
  text = "corridor,street,direction,free_km_per_hour\na,n00,forward,36"
  row = CorridorTime {
    corridor: 0,
    start: moment(0),
    end: moment(900),
    runs: runs.sorted(),
    is_late: false,
  }

  corridor_time_line(corridor_file.parse(text, grid([]))[0], row)
}

test "the median and the 95th percentile are times of real runs" {
  (count, median, p95) =
    each((1, 1, 1), (2, 1, 2), (3, 2, 3), (19, 10, 19), (20, 10, 19), (21, 11, 20))
  line = line_of(List.filled_by(count, i => Seconds.units(i + 1)))
  expect line.median_seconds.units == median and line.p95_seconds.units == p95
}

test "a fast run doesn't make up for a slow one's delay" {
  line = line_of([5, 20, 20.001, 50])
  expect line.free_seconds == some(some(20)) and line.delay_seconds == some(some(30.001))
}

test "a mean is rounded half up, and runs that took no time have no speed" {
  expect line_of([0.001, 0.002]).mean_seconds == 0.002
  expect not json.encode(Line.corridor_time(line_of([0, 0]))).contains("km_per_hour")
}
