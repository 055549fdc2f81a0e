// These tests run the real main on a simulated machine.
import tasks
import unix
import server/scenarios { CommandResult, becomes_true, run_command, start_command }
import ./towns { Line, block_of, evenly, one_way_road, road_through, road_with_block }

// Three one-way streets in a row, of 1,113 m each. A thousandth of a degree is a tenth of one.
const streets = """
  id,name,from,to,one_way,shape
  a,Ash Road,1,2,true,"LINESTRING (0 0, 0.01 0)"
  b,Birch Road,2,3,true,"LINESTRING (0.01 0, 0.02 0)"
  c,Cedar Road,3,4,true,"LINESTRING (0.02 0, 0.03 0)"
  """

const rests = """
  latitude,longitude,radius,from,to
  0,0.015,30,00:00,00:30
  """

const along_birch_road = "7,0,0,0.005\n7,100,0,0.015\n7,200,0,0.025\n"

fn with_tool(scene: fn()) {
  files = [("map", streets.bytes), ("rests", rests.bytes), ("feed", along_birch_road.bytes)]
  scenarios.run(main, autostart: false, files: files, scene)
}

test "each kind of event is a line of JSON" with scenarios {
  input = "7,0,0,0.008\n7,40,0,0.012\n7,40,0,0.012\nnonsense\n7,70,1,1"
  expected = [
    `{"type":"stretch","vehicle":"7","start":"1970-01-01T00:00:00.000Z",`,
    `"end":"1970-01-01T00:00:40.000Z","path":[`,
    `{"street":"a","direction":"forward","from_meters":890.54,"to_meters":1113.18,`,
    `"seconds":20.000,"layover_seconds":0.000},`,
    `{"street":"b","direction":"forward","from_meters":0.00,"to_meters":222.64,`,
    `"seconds":20.000,"layover_seconds":0.000}]}` + "\n",
    `{"type":"rejected","line":3,"reason":"out_of_order"}` + "\n",
    `{"type":"rejected","line":4,"reason":"bad_line"}` + "\n",
    `{"type":"break","vehicle":"7","start":"1970-01-01T00:00:40.000Z",`,
    `"end":"1970-01-01T00:01:10.000Z","reason":"off_map"}` + "\n",
    `{"type":"trip_closed","vehicle":"7","start":"1970-01-01T00:00:00.000Z",`,
    `"end":"1970-01-01T00:01:10.000Z","points":3,"thinned":0,"reason":"shutdown"}` + "\n",
  ]
  with_tool(() => {
    expect run_command("--map map", input: input) == CommandResult { stdout: expected.join("") }
  })
}

test "the layovers are read in the given time zone" with scenarios {
  standing = "7,0,0,0.015\n7,60,0,0.015\n"
  with_tool(() => {
    expect run_command("--map map --layovers rests", input: standing).stdout
      .contains(`"seconds":0.000,"layover_seconds":60.000`)
    expect run_command("--map map --layovers rests --zone Asia/Tokyo", input: standing).stdout
      .contains(`"seconds":60.000,"layover_seconds":0.000`)
  })
}

test "a street's travel time leaves out the layover on it" with scenarios {
  input = "7,0,0,0.005\n7,100,0,0.015\n7,400,0,0.015\n7,500,0,0.025\n"
  expected = [
    `{"type":"travel_time","street":"b","name":"Birch Road","direction":"forward",`,
    `"start":"1970-01-01T00:00:00.000Z","end":"1970-01-01T01:00:00.000Z","meters":1113.18,`,
    `"buses":1,"total_seconds":100.000,"mean_seconds":100.000,"km_per_hour":40.1,"late":false}`,
  ]
  with_tool(() => {
    output = run_command("--map map --layovers rests --period 1h", input: input).stdout
    expect output.lines().filter(line => line.contains("travel_time")) == [expected.join("")]
    expect run_command("--map map", input: input).stdout.contains(`"mean_seconds":400.000`)
  })
}

fn failure(exit_code: Int, message: Str) -> CommandResult {
  CommandResult { exit_code, stderr: "roadspeeds: {message}\n" }
}

test "a bad option or file is reported" with scenarios {
  with_tool(() => {
    expect run_command("--map map feed").exit_code == 0
    expect run_command("--map map lost") == failure(1, "lost: no such file or folder")
    expect run_command("--map lost") == failure(2, "lost: no such file or folder")
    expect run_command("--map feed")
      == failure(2, "feed: two columns have the same name, on line 1")
    expect run_command("--map map --zone Mars") == failure(2, "there's no time zone called Mars")
    expect run_command(
      each("", "--map map --noise 0", "--map map --wait 25h", "--map map --period 7m")
    ).exit_code == 2
  })
}

test "a feed that stays open gets its stretches at once, and the rest after silence"
    with scenarios {
  with_tool(() => {
    process = start_command("--map map")
    process.type_text(along_birch_road)
    expect becomes_true(1s, () => process.stdout().count(`"stretch"`) == 2)

    _ = tasks.sleep(290s)
    expect not process.stdout().contains("trip_closed")
    expect becomes_true(30s, () => process.stdout().contains(`"reason":"silence"`))
    expect not process.stdout().contains("travel_time")
    _ = tasks.sleep(15m)
    printed = process.stdout()
    expect printed.contains(`"mean_seconds":100.000`)

    process.close_input()
    expect process.wait_for_exit(1s) == 0 and process.stdout() == printed
  })
}

test "a request to stop prints all that's pending, but drops a line that's cut short"
    with scenarios {
  with_tool(() => {
    process = start_command("--map map")
    process.type_text(along_birch_road + "7,230,0,0.02")
    _ = tasks.sleep(2s)
    process.signal(:term)
    expect process.wait_for_exit(5s) == 143
    expect process.stdout() == run_command("--map map", input: along_birch_road).stdout
  })
}

test "the worker stops when its output is closed, though the feed stays open" with scenarios {
  with_tool(() => {
    process = start_command("--map map")
    process.close_output()
    process.type_text(along_birch_road)
    expect process.wait_for_exit(5s) == 1
    expect process.stderr().starts_with("roadspeeds: standard output: ")
  })
}

test "output that's lost after a request to stop isn't taken for an orderly stop" with scenarios {
  with_tool(() => {
    process = start_command("--map map")
    process.type_text(along_birch_road)
    _ = tasks.sleep(2s)
    process.close_output()
    process.signal(:term)
    expect process.wait_for_exit(5s) == 1
  })
}

test "however the worker is stopped, it exits with 1 just when output was lost" with scenarios {
  stop: unix.SignalKind? = each(none, :int, :term, :hup)
  closes_after: Int? = each(none, 0, 1)  // how many times it has been fed
  with_tool(() => {
    whole = run_command("--map map feed").stdout
    process = start_command("--map map")
    if closes_after == 0 { process.close_output() }
    process.type_text(along_birch_road)
    _ = tasks.sleep(2s)
    if closes_after == 1 { process.close_output() }
    if stop is some(signal) { process.signal(signal) } else { process.close_input() }
    expect (process.wait_for_exit(5s) == 1) == (process.stdout() != whole)
  })
}

test "the output is the same wherever the feed pauses" (cut: u8) with scenarios {
  feed = "\u{feff}vehicle,time,latitude,longitude\r\n8,0,0,0.001\r\n{along_birch_road}8,210,0,0.021"
  with_tool(() => {
    process = start_command("--map map")
    at = Int(cut) % feed.size
    process.type_bytes(feed.bytes[..at])
    _ = tasks.sleep(500ms)
    process.type_bytes(feed.bytes[at..])
    process.close_input()
    expect process.wait_for_exit(5s) == 0
    expect process.stdout() == run_command("--map map", input: feed).stdout
    expect process.stdout().contains(`"buses":2`) and not process.stdout().contains("rejected")
  })
}

test "a worker that keeps up only thins points if it's told to" with scenarios {
  input = "7,0,0,0.002\n7,10,0,0.003\n7,20,0,0.004\n"
  with_tool(() => {
    expect run_command("--map map", input: input).stdout.contains(`"thinned":0,`)
    expect run_command("--map map --thin always", input: input).stdout.contains(`"thinned":1,`)
  })
}

test "whatever fails, what's printed is right, and a run that lost any of it says so"
    with scenarios {
  with_tool(() => {
    whole = run_command("--map map feed").stdout
    simulate(() => {
      result = run_command("--map map feed")
      expect whole.starts_with(result.stdout)
      expect result.exit_code != 0 or result.stdout == whole
    })
  })
}

test "a schedule with a misspelled column is refused, and the column is named" with scenarios {
  with_tool(() => {
    column = each("day", "vehical")
    scenarios.write_file(
      "rests",
      "latitude,longitude,radius,from,to,{column}\n0,0.015,30,00:00,00:30,sun\n",
    )
    expect run_command("--map map --layovers rests feed")
      == failure(2, "rests: line 1: a schedule can't have a column called {column}")
  })
}

// From here on, the towns are laid out in meters east and north of 45 N, 7 E.
fn latitude(north: Int) -> Text { (45.0 + F64(north) / 111_131.8).to_fixed(7) }
fn longitude(east: Int) -> Text { (7.0 + F64(east) / 78_846.8).to_fixed(7) }

fn street_row(line: Line) -> Text {
  Line { id, from, bends, to, is_one_way } = line
  shape = ([from] + bends + [to]).map(((east, north)) => "{longitude(east)} {latitude(north)}")
  "{id},{from.0}/{from.1},{to.0}/{to.1},{is_one_way},\"LINESTRING ({shape.join(", ")})\"\n"
}

// Each point has its seconds after 08:00 on 2 March 2026, and its meters east and north.
fn trip(bus: Int, points: [(Int, Int, Int)]) -> Text {
  points
    .map(((seconds, east, north)) => {
      "{bus},{1_772_438_400 + seconds},{latitude(north)},{longitude(east)}\n"
    })
    .join("")
}

// From the middle of a to the middle of d, on streets of 200 m.
fn steady_trip(bus: Int, start: Int, gap: Int) -> Text {
  trip(bus, List.filled_by(4, i => (start + i * gap, 100 + i * 200, 0)))
}

fn write_map(town: [Line]) {
  rows = town.map(line => street_row(line))
  scenarios.write_file("map", "id,from,to,one_way,shape\n" + rows.join(""))
}

fn write_corridors(town: [Line], corridors: Str) {
  write_map(town)
  scenarios.write_file("corridors", corridors)
}

// Shortens each line of JSON to its values, with no zero fraction. A time in the hour after 08:00
// is left as its minutes and seconds.
fn brief(lines: [Text]) -> List<Text> {
  lines.map(line => {
    fields = line.replace(`"path":[`, "").split_text(`,`).map(field => field.cut(':').1 else field)
    values = fields.map(field => field.trim_chars(ascii_set(`"[]}`)).trim_suffix("Z"))
    short = values.map(value => value.trim_suffix(".000").trim_suffix(".00")).join(" ")
    short.replace("2026-03-02T08:", "")
  })
}

// Returns a start and an end as `brief` gives them, where `start` is in seconds after 08:00.
fn span(start: Int, seconds: Int) -> Text {
  [start, start + seconds].map(it => "{(it / 60).zero_pad(2)}:{(it % 60).zero_pad(2)}").join(" ")
}

// Returns the lines of a run that succeeds.
fn output_of(options: Str, feed: Str, thin: Str = "off") -> List<Text> {
  result = run_command("--map map --thin {thin} {options}".trim(), input: feed)
  expect result.exit_code == 0 and result.stderr == ""
  result.stdout.lines().map(line => copy line)
}

// Returns the corridors' lines, and checks that the others are what they are without the option.
fn corridor_lines(town: [Line], corridors: Str, feed: Str, options: Str = "") -> List<Text> {
  write_corridors(town, corridors)
  lines = output_of("--corridors corridors {options}", feed)
  expect lines.filter(line => not line.contains("corridor_time")) == output_of(options, feed)
  lines.filter(line => line.contains("corridor_time"))
}

test "a corridor's line has its runs, and not the bus that joined halfway" with scenarios {
  town =
    one_way_road(4, 200) + [Line { id: "side", from: (400, 300), to: (400, 0), is_one_way: true }]
  corridors = """
    corridor,street,direction,free_km_per_hour
    High Street east,b,forward,50
    High Street east,c,forward,35
    """
  feed = steady_trip(1, 0, 30)
    + steady_trip(2, 100, 16)
    + steady_trip(3, 200, 70)
    + steady_trip(4, 430, 24)
    + trip(5, [(520, 400, 200), (550, 500, 0), (570, 700, 0)])
  expected = [
    `{"type":"corridor_time","corridor":"High Street east","start":"2026-03-02T08:00:00.000Z",`,
    `"end":"2026-03-02T08:15:00.000Z","meters":399.99,"buses":4,"total_seconds":279.999,`,
    `"mean_seconds":70.000,"km_per_hour":20.6,"median_seconds":48.000,"p95_seconds":139.999,`,
    `"free_seconds":34.970,"delay_seconds":143.089,"run_seconds":[32.000,48.000,60.000,139.999],`,
    `"late":false}`,
  ]
  with_tool(() => {
    expect corridor_lines(town, corridors, feed) == [expected.join("")]
  })
}

test "corridors that share streets each get their runs, in the period in which those end"
    with scenarios {
  corridors = """
    corridor,street,direction,note
    west,d,backward,
    long,b,forward,from the bridge
    west,c,backward,
    long,c,forward,
    just b,b,forward,
    long,d,forward,
    ends,c,forward,
    ends,d,forward,
    from a,a,forward,
    from a,b,forward,
    """
  feed = trip(7, [(850, 100, 0), (880, 300, 0), (910, 500, 0), (950, 700, 0), (980, 900, 0)])
  with_tool(() => {
    expect brief(corridor_lines(road_through(evenly(5, 200)), corridors, feed)) == [
      "corridor_time just b 00:00 15:00 199.99 1 30 30 24.0 30 30 null null 30 false",
      "corridor_time long 15:00 30:00 599.99 1 100 100 21.6 100 100 null null 100 false",
      "corridor_time ends 15:00 30:00 400 1 70 70 20.6 70 70 null null 70 false",
    ]
  })
}

test "a corridor's time leaves out a layover" with scenarios {
  corridors = """
    corridor,street,direction,free_km_per_hour
    through,b,forward,40
    through,c,forward,40
    through,d,forward,40
    """
  feed = trip(7, [(0, 150, 0), (30, 450, 0), (60, 750, 0), (120, 750, 0), (180, 750, 0)])
    + trip(7, [(240, 750, 0), (270, 1050, 0), (300, 1350, 0)])
  with_tool(() => {
    scenarios.write_file("rests", "latitude,longitude,radius,from,to\n45,7.0095121,20,08:00,09:00")
    expect brief(corridor_lines(one_way_road(5, 300), corridors, feed, "--layovers rests"))
      == ["corridor_time through 00:00 15:00 900 1 90 90 36.0 90 90 81 9 90 false"]
  })
}

test "a corridor has no run across a break or an unlikely detour" with scenarios {
  town = road_with_block(7)
  corridors = """
    corridor,street,direction
    broken,b,forward
    broken,c,forward
    after,c,forward
    after,d,forward
    round,up,forward
    round,over,forward
    round,down,forward
    last,e,forward
    last,f,forward
    """
  feed = trip(7, [(0, 50, 0), (20, 200, 0), (40, 375, 0), (60, 375, -2000), (80, 200, 0)])
    + trip(7, [(100, 375, 0), (120, 525, 0), (140, 675, 0)])
    + trip(8, [(200, 75, 0), (215, 175, 0), (230, 275, 0), (245, 375, 150), (260, 475, 0)])
    + trip(8, [(275, 575, 0), (290, 675, 0), (310, 825, 0), (330, 975, 0)])
  with_tool(() => {
    expect brief(corridor_lines(town, corridors, feed)) == [
      "corridor_time after 00:00 15:00 300.01 1 38.573 38.573 28.0 38.573 38.573 null null "
        + "38.573 false",
      "corridor_time last 00:00 15:00 300 1 41.249 41.249 26.2 41.249 41.249 null null "
        + "41.249 false",
    ]
  })
}

test "a ring's laps are counted from its own first street" with scenarios {
  town = block_of(["a", "b", "c", "d"], 400, is_one_way: true)
  corridors = "corridor,street,direction\n"
    + ["a", "b", "c", "d"].map(id => "ring,{id},forward\n").join("")
    + ["c", "d", "a", "b"].map(id => "ring from c,{id},forward\n").join("")
  feed = trip(7, [(0, 0, 200), (40, 200, 0), (80, 400, 200), (120, 200, 400), (160, 0, 200)])
    + trip(7, [(200, 200, 0), (260, 400, 200), (320, 200, 400), (380, 0, 200), (440, 200, 0)])
    + trip(7, [(480, 400, 200)])
  with_tool(() => {
    expect brief(corridor_lines(town, corridors, feed)) == [
      "corridor_time ring 00:00 15:00 1599.98 2 390 195 29.5 160 230 null null 160 230 false",
      "corridor_time ring from c 00:00 15:00 1599.98 1 190 190 30.3 190 190 null null 190 false",
    ]
  })
}

test "a run that's heard of after its period is published gets a late line" with scenarios {
  corridors = "corridor,street,direction,free_km_per_hour\nmain,b,forward,36\nmain,c,forward,36"
  later =
    [(1500, 50, 0), (1510, 120, 0)].flat_map(point => [2, 3, 4].map(bus => trip(bus, [point])))
  feed = steady_trip(1, 0, 30) + later.join("") + steady_trip(5, 100, 45)
  with_tool(() => {
    expect brief(corridor_lines(one_way_road(4, 200), corridors, feed)) == [
      "corridor_time main 00:00 15:00 399.99 1 60 60 24.0 60 60 39.999 20.001 60 false",
      "corridor_time main 00:00 15:00 399.99 1 89.999 89.999 16.0 89.999 89.999 39.999 50 "
        + "89.999 true",
    ]
  })
}

test "a bad corridor file is refused before anything is printed" with scenarios {
  (rest_of_file, message) = each(
    (
      "\ngood,a,forward\ngood,b,forward\nGappy,b,forward\nGappy,d,forward",
      "line 5: corridor Gappy: "
        + "the street doesn't begin at the junction where the previous one ends",
    ),
    (
      "\nUpstream,c,backward\nUpstream,b,backward",
      "line 2: corridor Upstream: a one-way street is driven backward",
    ),
    ("\nVia Città,z,forward", `line 2: corridor "Via Città": the street isn't in the map`),
    (",free_kmh", "line 1: a corridor file can't have a column called free_kmh"),
  )
  with_tool(() => {
    write_corridors(one_way_road(4, 200), "corridor,street,direction{rest_of_file}")
    expect run_command("--map map --corridors corridors", input: steady_trip(1, 0, 30))
      == failure(2, "corridors: {message}")
  })
}

test "a corridor file with a missing column is refused though it has no rows" with scenarios {
  with_tool(() => {
    write_corridors(one_way_road(4, 200), "corridor,street\n")
    result = run_command("--map map --corridors corridors", input: halt_on_b)
    expect result.exit_code == 2 and result.stdout == "" and result.stderr.contains("direction")
  })
}

// Each point of bus 7 has its seconds and its meters east.
fn eastward(points: [(Int, Int)]) -> Text {
  trip(7, points.map(((seconds, east)) => (seconds, east, 0)))
}

const halt_on_b =
  eastward([(0, 100), (20, 300), (30, 300), (40, 300), (50, 300), (60, 300), (80, 500), (100, 700)])

test "a halt is one line with --join-halts, and one for each point without it" with scenarios {
  before: List<Text> = ["stretch 7 00:00 00:20 a forward 100 200 10 0 b forward 0 99.99 10 0"]
  after: List<Text> = [
    "stretch 7 01:00 01:20 b forward 99.99 199.99 10 0 c forward 0 100 10 0",
    "stretch 7 01:20 01:40 c forward 100 200 10 0 d forward 0 100 10 0",
    "trip_closed 7 00:00 01:40 8 0 shutdown",
    "travel_time b  forward 00:00 15:00 199.99 1 60 60 12.0 false",
    "travel_time c  forward 00:00 15:00 200 1 20 20 36.0 false",
  ]
  joined: List<Text> = ["stretch 7 00:20 01:00 b forward 99.99 99.99 40 0"]
  separate = List.filled_by(4, i => "stretch 7 {span(20 + i * 10, 10)} b forward 99.99 99.99 10 0")
  corridor: List<Text> = [
    "corridor_time main 00:00 15:00 399.99 1 80 80 18.0 80 80 35.999 44.001 80 false",
  ]
  corridors = "corridor,street,direction,free_km_per_hour\nmain,b,forward,40\nmain,c,forward,40"
  with_tool(() => {
    write_corridors(one_way_road(4, 200), corridors)
    expect brief(output_of("--corridors corridors --join-halts", halt_on_b))
      == before + joined + after + corridor
    expect brief(output_of("", halt_on_b)) == before + separate + after
  })
}

test "a halt that's partly layover is joined" with scenarios {
  feed = eastward([(0, 150)] + List.filled_by(8, i => (30 + i * 30, 450)) + [(270, 750)])
  with_tool(() => {
    write_map(one_way_road(3, 300))
    scenarios.write_file("rests", "latitude,longitude,radius,from,to\n45,7.0057073,20,08:02,09:00")
    expect brief(output_of("--wait 10m --layovers rests --join-halts", feed)) == [
      "stretch 7 00:00 00:30 a forward 150 300 15 0 b forward 0 150 15 0",
      "stretch 7 00:30 04:00 b forward 150 150 90 120",
      "stretch 7 04:00 04:30 b forward 150 300 15 0 c forward 0 150 15 0",
      "trip_closed 7 00:00 04:30 10 0 shutdown",
      "travel_time b  forward 00:00 15:00 300 1 120 120 9.0 false",
    ]
  })
}

test "a creep forward ends a halt, and a slip backward doesn't" with scenarios {
  feed = eastward([(0, 100), (10, 95), (20, 100), (30, 103), (40, 103), (50, 103)])
    + eastward([(70, 300), (80, 300), (100, 500)])
  with_tool(() => {
    write_map(one_way_road(4, 200))
    expect brief(output_of("--join-halts", feed)) == [
      "stretch 7 00:00 00:20 a forward 100 100 20 0",
      "stretch 7 00:20 00:30 a forward 100 103 10 0",
      "stretch 7 00:30 00:50 a forward 103 103 20 0",
      "stretch 7 00:50 01:10 a forward 103 200 9.848 0 b forward 0 99.99 10.152 0",
      "stretch 7 01:10 01:20 b forward 99.99 99.99 10 0",
      "stretch 7 01:20 01:40 b forward 99.99 199.99 10 0 c forward 0 100 10 0",
      "trip_closed 7 00:00 01:40 9 0 shutdown",
      "travel_time b  forward 00:00 15:00 199.99 1 30.152 30.152 23.9 false",
    ]
  })
}

test "nothing is joined across a break" with scenarios {
  feed = trip(7, List.filled_by(8, i => (i * 10, 100, if i == 3 { 2000 } else { 0 })))
  with_tool(() => {
    write_map(one_way_road(4, 200))
    expect brief(output_of("--join-halts", feed)) == [
      "stretch 7 00:00 00:20 a forward 100 100 20 0",
      "break 7 00:20 00:30 off_map",
      "break 7 00:30 00:40 off_map",
      "stretch 7 00:40 01:10 a forward 100 100 30 0",
      "trip_closed 7 00:00 01:10 8 0 shutdown",
    ]
  })
}

test "nothing is joined across the end of a trip" with scenarios {
  feed = eastward([(0, 100), (10, 100), (20, 100), (120, 100), (130, 100), (140, 100), (160, 300)])
  with_tool(() => {
    write_map(one_way_road(4, 200))
    expect brief(output_of("--wait 10m --silence 1m --join-halts", feed)) == [
      "stretch 7 00:00 00:20 a forward 100 100 20 0",
      "trip_closed 7 00:00 00:20 3 0 silence",
      "stretch 7 02:00 02:20 a forward 100 100 20 0",
      "stretch 7 02:20 02:40 a forward 100 200 10 0 b forward 0 99.99 10 0",
      "trip_closed 7 02:00 02:40 4 0 shutdown",
    ]
  })
}

test "another bus's lines and a rejected point don't end a halt" with scenarios {
  feed = eastward([(0, 100)])
    + trip(8, [(5, 300, 0)])
    + eastward([(20, 100), (20, 100)])
    + trip(8, [(25, 500, 0)])
    + eastward([(40, 100)])
    + trip(8, [(45, 700, 0)])
    + eastward([(60, 100), (80, 100), (100, 300)])
  with_tool(() => {
    write_map(one_way_road(4, 200))
    expect brief(output_of("--join-halts", feed)) == [
      "rejected 4 out_of_order",
      "stretch 8 00:05 00:25 b forward 99.99 199.99 10 0 c forward 0 100 10 0",
      "stretch 8 00:25 00:45 c forward 100 200 10 0 d forward 0 100 10 0",
      "stretch 7 00:00 01:20 a forward 100 100 80 0",
      "stretch 7 01:20 01:40 a forward 100 200 10 0 b forward 0 99.99 10 0",
      "trip_closed 8 00:05 00:45 3 0 shutdown",
      "trip_closed 7 00:00 01:40 6 0 shutdown",
      "travel_time c  forward 00:00 15:00 200 1 20 20 36.0 false",
    ]
  })
}

test "on a live feed, a halt comes out at the waiting limit or on a request to stop"
    with scenarios {
  thin = each("off", "busy", "always")
  with_tool(() => {
    process = start_command("--map map --join-halts --thin {thin}")
    for step in 0..20 {
      process.type_text("7,{step * 10},0,0.005\n")
      _ = tasks.sleep(10s)
      if step == 10 { expect process.stdout() == "" }
      if step == 13 { expect process.stdout().count(`"stretch"`) == 1 }
    }

    process.signal(:term)
    expect process.wait_for_exit(5s) == 143
    expect process.stdout().count(`"stretch"`) == 2
    expect process.stdout().contains(`"end":"1970-01-01T00:03:10.000Z","path"`)
  })
}

// Bus 7 has a point every `gap` seconds, at these meters east.
fn passing(meters: [Int], gap: Int = 10) -> Text {
  eastward(List.filled_by(meters.size, i => (i * gap, meters[i])))
}

test "a point at the end of a dead end ends the drive in, and each way gets its own time"
    with scenarios {
  with_tool(() => {
    write_map(road_through([0, 400, 560]))
    feed = passing(List.filled_by(13, i => 560 - (i - 6).abs() * 60))
    expect brief(output_of("", feed)) == [
      "stretch 7 00:00 00:10 a forward 200 260 10 0",
      "stretch 7 00:10 00:20 a forward 260 320 10 0",
      "stretch 7 00:20 00:30 a forward 320 380 10 0",
      "stretch 7 00:30 00:40 a forward 380 400 3.333 0 b forward 0 40 6.667 0",
      "stretch 7 00:40 00:50 b forward 40 100 10 0",
      "stretch 7 00:50 01:00 b forward 100 160 10 0",
      "stretch 7 01:00 01:10 b forward 160 160 0 0 b backward 0 60 10 0",
      "stretch 7 01:10 01:20 b backward 60 120 10 0",
      "stretch 7 01:20 01:30 b backward 120 160 6.666 0 a backward 0 20 3.334 0",
      "stretch 7 01:30 01:40 a backward 20 80 10 0",
      "stretch 7 01:40 01:50 a backward 80 140 10 0",
      "stretch 7 01:50 02:00 a backward 140 200 10 0",
      "trip_closed 7 00:00 02:00 13 0 shutdown",
      "travel_time b  forward 00:00 15:00 160 1 26.667 26.667 21.6 false",
      "travel_time b  backward 00:00 15:00 160 1 26.666 26.666 21.6 false",
    ]
  })
}

test "a corridor that begins with a turn at a through junction gets its true time" with scenarios {
  with_tool(() => {
    corridors = "corridor,street,direction,free_km_per_hour\nout,c,backward,\nout,b,backward,\n"
    write_corridors(road_through([0, 400, 600, 1000, 1400]), corridors)
    feed = passing(List.filled_by(23, i => 1000 - (i - 11).abs() * 70))
    expect brief(output_of("--corridors corridors", feed)) == [
      "stretch 7 00:00 00:10 a forward 230 300 10 0",
      "stretch 7 00:10 00:20 a forward 300 370 10 0",
      "stretch 7 00:20 00:30 a forward 370 400 4.285 0 b forward 0 40 5.715 0",
      "stretch 7 00:30 00:40 b forward 40 110 10 0",
      "stretch 7 00:40 00:50 b forward 110 180 10 0",
      "stretch 7 00:50 01:00 b forward 180 200 2.857 0 c forward 0 50 7.143 0",
      "stretch 7 01:00 01:10 c forward 50 120 10 0",
      "stretch 7 01:10 01:20 c forward 120 190 10 0",
      "stretch 7 01:20 01:30 c forward 190 260 10 0",
      "stretch 7 01:30 01:40 c forward 260 330 10 0",
      "stretch 7 01:40 01:50 c forward 330 400 10 0",
      "stretch 7 01:50 02:00 c forward 400 400 0 0 c backward 0 70 10 0",
      "stretch 7 02:00 02:10 c backward 70 140 10 0",
      "stretch 7 02:10 02:20 c backward 140 210 10 0",
      "stretch 7 02:20 02:30 c backward 210 280 10 0",
      "stretch 7 02:30 02:40 c backward 280 350 10 0",
      "stretch 7 02:40 02:50 c backward 350 400 7.142 0 b backward 0 20 2.858 0",
      "stretch 7 02:50 03:00 b backward 20 90 10 0",
      "stretch 7 03:00 03:10 b backward 90 160 10 0",
      "stretch 7 03:10 03:20 b backward 160 200 5.714 0 a backward 0 30 4.286 0",
      "stretch 7 03:20 03:30 a backward 30 100 10 0",
      "stretch 7 03:30 03:40 a backward 100 170 10 0",
      "trip_closed 7 00:00 03:40 23 0 shutdown",
      "travel_time b  forward 00:00 15:00 200 1 28.572 28.572 25.2 false",
      "travel_time b  backward 00:00 15:00 200 1 28.572 28.572 25.2 false",
      "travel_time c  forward 00:00 15:00 400 1 57.143 57.143 25.2 false",
      "travel_time c  backward 00:00 15:00 400 1 57.142 57.142 25.2 false",
      "corridor_time out 00:00 15:00 600 1 85.714 85.714 25.2 85.714 85.714 null null 85.714 false",
    ]
  })
}

test "a bus that starts at 14 km/h is shown driving, though the wait is short" with scenarios {
  with_tool(() => {
    write_map(road_through([0, 1000, 1150, 2000]))
    feed = passing(List.filled_by(21, i => 500 + i * 40))
    expect brief(output_of("--wait 30s", feed)) == [
      "stretch 7 00:00 00:10 a forward 500 540 10 0",
      "stretch 7 00:10 00:20 a forward 540 580 10 0",
      "stretch 7 00:20 00:30 a forward 580 620.01 10 0",
      "stretch 7 00:30 00:40 a forward 620.01 660 10 0",
      "stretch 7 00:40 00:50 a forward 660 700 10 0",
      "stretch 7 00:50 01:00 a forward 700 740 10 0",
      "stretch 7 01:00 01:10 a forward 740 780 10 0",
      "stretch 7 01:10 01:20 a forward 780 820 10 0",
      "stretch 7 01:20 01:30 a forward 820 860 10 0",
      "stretch 7 01:30 01:40 a forward 860 900 10 0",
      "stretch 7 01:40 01:50 a forward 900 940.01 10 0",
      "stretch 7 01:50 02:00 a forward 940.01 980 10 0",
      "stretch 7 02:00 02:10 a forward 980 1000 5 0 b forward 0 20 5 0",
      "stretch 7 02:10 02:20 b forward 20 60 10 0",
      "stretch 7 02:20 02:30 b forward 60 100 10 0",
      "stretch 7 02:30 02:40 b forward 100 140 10 0",
      "stretch 7 02:40 02:50 b forward 140 150 2.500 0 c forward 0 30 7.500 0",
      "stretch 7 02:50 03:00 c forward 30 70 10 0",
      "stretch 7 03:00 03:10 c forward 70 110.01 10 0",
      "stretch 7 03:10 03:20 c forward 110.01 150.01 10 0",
      "trip_closed 7 00:00 03:20 21 0 shutdown",
      "travel_time b  forward 00:00 15:00 150 1 37.500 37.500 14.4 false",
    ]
  })
}

test "a bus that starts west at 4 km/h is shown driving west" with scenarios {
  with_tool(() => {
    write_map(road_through([0, 2000]))
    feed = passing(List.filled_by(21, i => 1000 - i * 12))
    stretches = List.filled_by(20, i => {
      "stretch 7 {span(i * 10, 10)} a backward {1000 + i * 12} {1012 + i * 12} 10 0"
    })

    expect brief(output_of("", feed)).map(line => line.replace("1059.99", "1060"))
      == stretches + ["trip_closed 7 00:00 03:20 21 0 shutdown"]
  })
}

test "a bus that starts slowly on a divided road is put on the right half" with scenarios {
  feed = passing([15, 35, 55, 75][..] + List.filled_by(12, i => 95 + i * 63))
  with_tool(() => {
    write_map(road_through([0, 300, 630, 1200], is_divided: true))
    expect brief(output_of("--wait 30s", feed)) == [
      "stretch 7 00:00 00:10 a forward 15 35 10 0",
      "stretch 7 00:10 00:20 a forward 35 55 10 0",
      "stretch 7 00:20 00:30 a forward 55 75 10 0",
      "stretch 7 00:30 00:40 a forward 75 95 10 0",
      "stretch 7 00:40 00:50 a forward 95 158 10 0",
      "stretch 7 00:50 01:00 a forward 158 221 10 0",
      "stretch 7 01:00 01:10 a forward 221 284 10 0",
      "stretch 7 01:10 01:20 a forward 284 300 2.539 0 b forward 0 47 7.461 0",
      "stretch 7 01:20 01:30 b forward 47 110.01 10 0",
      "stretch 7 01:30 01:40 b forward 110.01 173 10 0",
      "stretch 7 01:40 01:50 b forward 173 236 10 0",
      "stretch 7 01:50 02:00 b forward 236 299 10 0",
      "stretch 7 02:00 02:10 b forward 299 330 4.920 0 c forward 0 32 5.080 0",
      "stretch 7 02:10 02:20 c forward 32 94.99 10 0",
      "stretch 7 02:20 02:30 c forward 94.99 158 10 0",
      "trip_closed 7 00:00 02:30 16 0 shutdown",
      "travel_time b  forward 00:00 15:00 330 1 52.381 52.381 22.7 false",
    ]
  })
}

test "a bus at 4 km/h is timed on each short street" with scenarios {
  with_tool(() => {
    write_map(road_through([0, 600, 700, 800, 1400], is_one_way: true))
    feed = passing(List.filled_by(14, i => 474 + i * 36), gap: 30)
    expect brief(output_of("", feed)) == [
      "stretch 7 00:00 00:30 a forward 474 510 30 0",
      "stretch 7 00:30 01:00 a forward 510 546 30 0",
      "stretch 7 01:00 01:30 a forward 546 582 30 0",
      "stretch 7 01:30 02:00 a forward 582 600 15 0 b forward 0 18 15 0",
      "stretch 7 02:00 02:30 b forward 18 54 30 0",
      "stretch 7 02:30 03:00 b forward 54 89.99 30 0",
      "stretch 7 03:00 03:30 b forward 89.99 100 8.339 0 c forward 0 26 21.661 0",
      "stretch 7 03:30 04:00 c forward 26 62 30 0",
      "stretch 7 04:00 04:30 c forward 62 98 30 0",
      "stretch 7 04:30 05:00 c forward 98 100 1.666 0 d forward 0 34 28.334 0",
      "stretch 7 05:00 05:30 d forward 34 70 30 0",
      "stretch 7 05:30 06:00 d forward 70 105.99 30 0",
      "stretch 7 06:00 06:30 d forward 105.99 142 30 0",
      "trip_closed 7 00:00 06:30 14 0 shutdown",
      "travel_time b  forward 00:00 15:00 100 1 83.339 83.339 4.3 false",
      "travel_time c  forward 00:00 15:00 100 1 83.327 83.327 4.3 false",
    ]
  })
}

test "a bus that halts for ten minutes is timed on that street and the next" with scenarios {
  feed = passing([290, 470][..] + List.filled(21, 650) + [830, 1010, 1190], gap: 30)
  with_tool(() => {
    write_map(road_through([0, 600, 700, 800, 1400], is_one_way: true))
    before: List<Text> = [
      "stretch 7 00:00 00:30 a forward 290 470 30 0",
      "stretch 7 00:30 01:00 a forward 470 600 21.666 0 b forward 0 50 8.334 0",
    ]
    halt = List.filled_by(20, i => "stretch 7 {span(60 + i * 30, 30)} b forward 50 50 30 0")
    after: List<Text> = [
      "stretch 7 11:00 11:30 b forward 50 100 8.333 0 c forward 0 100 16.668 0 "
        + "d forward 0 29.99 4.999 0",
      "stretch 7 11:30 12:00 d forward 29.99 210 30 0",
      "stretch 7 12:00 12:30 d forward 210 390 30 0",
      "trip_closed 7 00:00 12:30 26 0 shutdown",
      "travel_time b  forward 00:00 15:00 100 1 616.667 616.667 0.6 false",
      "travel_time c  forward 00:00 15:00 100 1 16.668 16.668 21.6 false",
    ]
    expect brief(output_of("", feed)) == before + halt + after
  })
}

test "of real laps round a 60 m block, only the unfinished last one is timed" with scenarios {
  sides = ["south", "east", "north", "west"]
  corridors = "corridor,street,direction\n"
    + sides.map(id => "ring,{id},forward\n").join("")
    + "half,south,forward\nhalf,east,forward\n"
  lap = [(15, 0), (45, 0), (60, 15), (60, 45), (45, 60), (15, 60), (0, 45), (0, 15)]
  feed = trip(7, List.filled_by(22, i => (i * 10, lap[i % 8].0, lap[i % 8].1)))
  stretches = List.filled_by(21, i => {
    (side, next) = (sides[i / 2 % 4], sides[(i / 2 + 1) % 4])
    path = if i % 2 == 0 { "15 45 10 0" } else { "45 60 5 0 {next} forward 0 15 5 0" }
    "stretch 7 {span(i * 10, 10)} {side} forward {path}"
  })

  day = "2026-03-02T00:00:00 2026-03-03T00:00:00"
  with_tool(() => {
    write_corridors(block_of(sides, 60, is_one_way: true), corridors)
    expect brief(output_of("--period 24h --corridors corridors", feed))
      == stretches + [
        "trip_closed 7 00:00 03:30 22 0 shutdown",
        "travel_time south  forward {day} 60 1 20 20 10.8 false",
        "travel_time east  forward {day} 60 1 20 20 10.8 false",
        "corridor_time half {day} 120 1 40 40 10.8 40 40 null null 40 false",
      ]
  })
}

test "points in the middle of a long street are thinned, even one that slips back" with scenarios {
  feed = passing([280, 400, 520, 640, 760, 740, 760, 880, 1040, 1160, 1280, 1400, 1520])
  with_tool(() => {
    write_map(road_through([0, 400, 1400, 1800], is_one_way: true))
    expect brief(output_of("", feed, thin: "always")) == [
      "stretch 7 00:00 00:10 a forward 280 400 10 0 b forward 0 0 0 0",
      "stretch 7 00:10 00:20 b forward 0 120.01 10 0",
      "stretch 7 00:20 01:30 b forward 120.01 760.01 70 0",
      "stretch 7 01:30 01:40 b forward 760.01 880.01 10 0",
      "stretch 7 01:40 01:50 b forward 880.01 1000.02 10 0 c forward 0 0 0 0",
      "stretch 7 01:50 02:00 c forward 0 120 10 0",
      "trip_closed 7 00:00 02:00 13 6 shutdown",
      "travel_time b  forward 00:00 15:00 1000.02 1 100 100 36.0 false",
    ]
  })
}

test "each bad line is rejected with its reason, and the trip goes on" with scenarios {
  feed = """
    vehicle,time,latitude,longitude
    7,1772438400,45.0000000,7.0012683
    7,45,7
    7,noon,45,7

    7,2026-03-02T09:00:20+01:00,45.0000000,7.0038048
    7,2200-01-01T00:00:00Z,45,7
    7,1772438430,91,7
    7,1772438440,45.0000000,7.0063414
    """
  with_tool(() => {
    write_map(one_way_road(3, 200))
    expect brief(output_of("", feed)) == [
      "rejected 3 bad_line",
      "rejected 4 bad_time",
      "stretch 7 00:00 00:20 a forward 100 200 10 0 b forward 0 99.99 10 0",
      "rejected 7 future_time",
      "rejected 8 bad_position",
      "stretch 7 00:20 00:40 b forward 99.99 199.99 10 0 c forward 0 100 10 0",
      "trip_closed 7 00:00 00:40 3 0 shutdown",
      "travel_time b  forward 00:00 15:00 199.99 1 20 20 36.0 false",
    ]
  })
}

test "a jump back along a one-way street is a break, and that street isn't timed" with scenarios {
  feed = passing([250, 550, 850, 550, 850, 1150, 1550], gap: 40)
  with_tool(() => {
    write_map(road_through([0, 400, 1000, 1400, 1800], is_one_way: true))
    expect brief(output_of("", feed)) == [
      "stretch 7 00:00 00:40 a forward 250 400 19.999 0 b forward 0 150.01 20.001 0",
      "stretch 7 00:40 01:20 b forward 150.01 450 40 0",
      "break 7 01:20 02:00 no_route",
      "stretch 7 02:00 02:40 b forward 150.01 450 40 0",
      "stretch 7 02:40 03:20 b forward 450 600 20 0 c forward 0 150 20 0",
      "stretch 7 03:20 04:00 c forward 150 400.02 25 0 d forward 0 150 15 0",
      "trip_closed 7 00:00 04:00 7 0 shutdown",
      "travel_time c  forward 00:00 15:00 400.02 1 45 45 32.0 false",
    ]
  })
}

test "a halt that outlasts the wait takes a line for each 130 s" with scenarios {
  with_tool(() => {
    write_map(one_way_road(1, 300))
    expect brief(output_of("--join-halts", passing(List.filled(31, 100)))) == [
      "stretch 7 00:00 02:10 a forward 100 100 130 0",
      "stretch 7 02:10 04:20 a forward 100 100 130 0",
      "stretch 7 04:20 05:00 a forward 100 100 40 0",
      "trip_closed 7 00:00 05:00 31 0 shutdown",
    ]
  })
}

test "a layover that's for one bus, or for another day, is travel time to the rest" with scenarios {
  schedule = """
    latitude,longitude,radius,from,to,days,vehicle
    45.0000000,7.0057073,20,09:00,10:00,mon,7
    45.0000000,7.0057073,20,09:00,10:00,sun,
    """
  feed = List.filled_by(7, i => {
    east = if i == 0 { 150 } else if i < 6 { 450 } else { 750 }
    trip(7, [(i * 30, east, 0)]) + trip(8, [(i * 30 + 5, east, 0)])
  })

  with_tool(() => {
    write_map(one_way_road(3, 300))
    scenarios.write_file("rests", schedule)
    expect brief(output_of("--zone Europe/Rome --layovers rests", feed.join(""))) == [
      "stretch 7 00:00 00:30 a forward 150 300 15 0 b forward 0 150 15 0",
      "stretch 8 00:05 00:35 a forward 150 300 15 0 b forward 0 150 15 0",
      "stretch 8 00:35 01:05 b forward 150 150 30 0",
      "stretch 7 00:30 01:00 b forward 150 150 0 30",
      "stretch 7 01:00 01:30 b forward 150 150 0 30",
      "stretch 8 01:05 01:35 b forward 150 150 30 0",
      "stretch 7 01:30 02:00 b forward 150 150 0 30",
      "stretch 8 01:35 02:05 b forward 150 150 30 0",
      "stretch 7 02:00 02:30 b forward 150 150 0 30",
      "stretch 8 02:05 02:35 b forward 150 150 30 0",
      "stretch 7 02:30 03:00 b forward 150 300 15 0 c forward 0 150 15 0",
      "stretch 8 02:35 03:05 b forward 150 300 15 0 c forward 0 150 15 0",
      "trip_closed 8 00:05 03:05 7 0 shutdown",
      "trip_closed 7 00:00 03:00 7 0 shutdown",
      "travel_time b  forward 00:00 15:00 300 2 180 90 12.0 false",
    ]
  })
}

test "a map whose streets draw a junction 15 m apart is refused" with scenarios {
  map = """
    id,from,to,one_way,shape
    a,0,1,false,"LINESTRING (7.0000000 45.0000000, 7.0025366 45.0000000)"
    b,1,2,false,"LINESTRING (7.0027268 45.0000000, 7.0050731 45.0000000)"
    """
  problem = "the shape doesn't run from the junction `from` to the junction `to`"
  with_tool(() => {
    scenarios.write_file("map", map)
    expect run_command("--map map", input: passing([100, 300]))
      == failure(2, "map: line 3: {problem}")
  })
}
