// roadspeeds --map FILE [--layovers FILE] [--corridors FILE] [FEED]
//
// Fits bus positions to a street map, and prints the paths and the streets' travel times.
import cli
import io
import sockets
import system
import tzdata
import ./corridor_file
import ./layovers { Schedule }
import ./map_file
import ./matcher { Noise }
import ./runs { Corridors }
import ./setup { Setup }
import ./thinning { Policy }
import ./worker

// How long the worker has to print what's pending after a request to stop.
const grace = 30s

// Turns bus positions into street travel times.
data Options {
  feed: cli.File?,       // lines of vehicle,time,latitude,longitude (default: standard input)
  map: cli.File,         // the streets, as CSV
  layovers: cli.File?,   // the scheduled layovers, as CSV
  corridors: cli.File?,  // the corridors to time, as CSV
  zone: Text = "UTC",    // the time zone of the layovers, such as America/Chicago
  noise: Noise = 20.0,   // the usual error of a position
  wait: Limit = 2m,      // how long a decision may wait for later points
  silence: Limit = 5m,   // how long a trip stays open with no point
  period: Period = 15m,  // how long each period of travel times is
  thin: Policy = :busy,  // when to thin points on unambiguous roads
  join_halts: Bool,      // join the stretches of a standing bus into one line
}

Options is cli.Cli {
  feed as "FEED"
  thin as "--thin"
  zone as "--zone NAME"
  noise as "--noise METERS"
}

// A stretch's milliseconds are multiplied by its centimeters, and with a day's they still fit.
type Limit = Duration where 0s <= it <= 24h, "must be 0s to 24h"

type Period = Duration
  where it >= 1s and it % 1s == 0s and 24h % it == 0s,
    "must be whole seconds that divide a day evenly"

data BadSetup { message: Text }

fn load<T: Owned, E: Shown>(file: cli.File, parse: fn(Str) -> T fails E) -> T {
  text = io.read_text(file.path()) catch e { fail BadSetup { message: "{e.unquoted()}" } }
  parse(text) catch e { fail BadSetup { message: "{file}: {e}" } }
}

fn load_setup(options: Options) -> Setup {
  zone = tzdata.load(options.zone)
    else fail BadSetup { message: "there's no time zone called {options.zone}" }
  map = load(options.map, text => map_file.parse(text))
  allowance = matcher.search_radius(options.noise)
  schedule = if options.layovers is some(file) {
    load(file, text => layovers.parse(text, zone, map, allowance))
  } else {
    Schedule.empty()
  }

  corridors = if options.corridors is some(file) {
    Corridors(load(file, text => corridor_file.parse(text, map)))
  } else {
    Corridors([])
  }

  Options { noise, wait, silence, period, join_halts, .. } = options
  Setup { map, schedule, corridors, noise, wait, silence, period, join_halts }
}

fn report_error(exit_code: u8, message: Str) -> u8 {
  io.report(exit_code, "roadspeeds: {system.unquoted_line(message)}")
}

fn main() -> u8 {
  options = cli.read<Options>("roadspeeds") catch e { return cli.report(e) }
  setup = load_setup(options) catch e { return report_error(2, e.message) }
  (exit_code, received) = sockets.until_signal([:int, :term, :hup], grace, () => {
    worker.run(setup, options.thin, options.feed?.path()) catch e {
      return report_error(1, "{e.unquoted()}")
    }

    0
  })

  // Ending by the signal says that all went well.
  if exit_code == 0 and received is some(signal) { Signals.exit_with_signal(signal) }
  exit_code
}
