// These tests run the real main on a simulated machine.
import tasks
import unix
import server/scenarios { CommandResult, becomes_true, run_command, start_command }
import ./towns { Line, block_of, evenly, one_way_road, road_through, road_with_block }

// Three one-way streets in a row, of 1,113 m each. A thousandth of a degree is a tenth of one.
const streets = """
  id,name,from,to,one_way,shape
  a,Ash Road,1,2,true,"LINESTRING (0 0, 0.01 0)"
  b,Birch Road,2,3,true,"LINESTRING (0.01 0, 0.02 0)"
  c,Cedar Road,3,4,true,"LINESTRING (0.02 0, 0.03 0)"
  """

const rests = """
  latitude,longitude,radius,from,to
  0,0.015,30,00:00,00:30
  """

const along_birch_road = "7,0,0,0.005\n7,100,0,0.015\n7,200,0,0.025\n"

fn with_tool(scene: fn()) {
  files = [("map", streets.bytes), ("rests", rests.bytes), ("feed", along_birch_road.bytes)]
  scenarios.run(main, autostart: false, files: files, scene)
}

test "each kind of event is a line of JSON" with scenarios {
  input = "7,0,0,0.008\n7,40,0,0.012\n7,40,0,0.012\nnonsense\n7,70,1,1"
  expected = [
    `{"type":"stretch","vehicle":"7","start":"1970-01-01T00:00:00.000Z",`,
    `"end":"1970-01-01T00:00:40.000Z","path":[`,
    `{"street":"a","direction":"forward","from_meters":890.54,"to_meters":1113.18,`,
    `"seconds":20.000,"layover_seconds":0.000},`,
    `{"street":"b","direction":"forward","from_meters":0.00,"to_meters":222.64,`,
    `"seconds":20.000,"layover_seconds":0.000}]}` + "\n",
    `{"type":"rejected","line":3,"reason":"out_of_order"}` + "\n",
    `{"type":"rejected","line":4,"reason":"bad_line"}` + "\n",
    `{"type":"break","vehicle":"7","start":"1970-01-01T00:00:40.000Z",`,
    `"end":"1970-01-01T00:01:10.000Z","reason":"off_map"}` + "\n",
    `{"type":"trip_closed","vehicle":"7","start":"1970-01-01T00:00:00.000Z",`,
    `"end":"1970-01-01T00:01:10.000Z","points":3,"thinned":0,"reason":"shutdown"}` + "\n",
  ]
  with_tool(() => {
    expect run_command("--map map", input: input) == CommandResult { stdout: expected.join("") }
  })
}

test "the layovers are read in the given time zone" with scenarios {
  standing = "7,0,0,0.015\n7,60,0,0.015\n"
  with_tool(() => {
    expect run_command("--map map --layovers rests", input: standing).stdout
      .contains(`"seconds":0.000,"layover_seconds":60.000`)
    expect run_command("--map map --layovers rests --zone Asia/Tokyo", input: standing).stdout
      .contains(`"seconds":60.000,"layover_seconds":0.000`)
  })
}

test "a street's travel time leaves out the layover on it" with scenarios {
  input = "7,0,0,0.005\n7,100,0,0.015\n7,400,0,0.015\n7,500,0,0.025\n"
  expected = [
    `{"type":"travel_time","street":"b","name":"Birch Road","direction":"forward",`,
    `"start":"1970-01-01T00:00:00.000Z","end":"1970-01-01T01:00:00.000Z","meters":1113.18,`,
    `"buses":1,"total_seconds":100.000,"mean_seconds":100.000,"km_per_hour":40.1,"late":false}`,
  ]
  with_tool(() => {
    output = run_command("--map map --layovers rests --period 1h", input: input).stdout
    expect output.lines().filter(line => line.contains("travel_time")) == [expected.join("")]
    expect run_command("--map map", input: input).stdout.contains(`"mean_seconds":400.000`)
  })
}

fn failure(exit_code: Int, message: Str) -> CommandResult {
  CommandResult { exit_code, stderr: "roadspeeds: {message}\n" }
}

test "a bad option or file is reported" with scenarios {
  with_tool(() => {
    expect run_command("--map map feed").exit_code == 0
    expect run_command("--map map lost") == failure(1, "lost: no such file or folder")
    expect run_command("--map lost") == failure(2, "lost: no such file or folder")
    expect run_command("--map feed")
      == failure(2, "feed: two columns have the same name, on line 1")
    expect run_command("--map map --zone Mars") == failure(2, "there's no time zone called Mars")
    expect run_command(
      each("", "--map map --noise 0", "--map map --wait 25h", "--map map --period 7m")
    ).exit_code == 2
  })
}

test "a feed that stays open gets its stretches at once, and the rest after silence"
    with scenarios {
  with_tool(() => {
    process = start_command("--map map")
    process.type_text(along_birch_road)
    expect becomes_true(1s, () => process.stdout().count(`"stretch"`) == 2)

    _ = tasks.sleep(290s)
    expect not process.stdout().contains("trip_closed")
    expect becomes_true(30s, () => process.stdout().contains(`"reason":"silence"`))
    expect not process.stdout().contains("travel_time")
    _ = tasks.sleep(15m)
    printed = process.stdout()
    expect printed.contains(`"mean_seconds":100.000`)

    process.close_input()
    expect process.wait_for_exit(1s) == 0 and process.stdout() == printed
  })
}

test "a request to stop prints all that's pending, but drops a line that's cut short"
    with scenarios {
  with_tool(() => {
    process = start_command("--map map")
    process.type_text(along_birch_road + "7,230,0,0.02")
    _ = tasks.sleep(2s)
    process.signal(:term)
    expect process.wait_for_exit(5s) == 143
    expect process.stdout() == run_command("--map map", input: along_birch_road).stdout
  })
}

test "the worker stops when its output is closed, though the feed stays open" with scenarios {
  with_tool(() => {
    process = start_command("--map map")
    process.close_output()
    process.type_text(along_birch_road)
    expect process.wait_for_exit(5s) == 1
    expect process.stderr().starts_with("roadspeeds: standard output: ")
  })
}

test "output that's lost after a request to stop isn't taken for an orderly stop" with scenarios {
  with_tool(() => {
    process = start_command("--map map")
    process.type_text(along_birch_road)
    _ = tasks.sleep(2s)
    process.close_output()
    process.signal(:term)
    expect process.wait_for_exit(5s) == 1
  })
}

test "however the worker is stopped, it exits with 1 just when output was lost" with scenarios {
  stop: unix.SignalKind? = each(none, :int, :term, :hup)
  closes_after: Int? = each(none, 0, 1)  // how many times it has been fed
  with_tool(() => {
    whole = run_command("--map map feed").stdout
    process = start_command("--map map")
    if closes_after == 0 { process.close_output() }
    process.type_text(along_birch_road)
    _ = tasks.sleep(2s)
    if closes_after == 1 { process.close_output() }
    if stop is some(signal) { process.signal(signal) } else { process.close_input() }
    expect (process.wait_for_exit(5s) == 1) == (process.stdout() != whole)
  })
}

test "the output is the same wherever the feed pauses" (cut: u8) with scenarios {
  feed = "\u{feff}vehicle,time,latitude,longitude\r\n8,0,0,0.001\r\n{along_birch_road}8,210,0,0.021"
  with_tool(() => {
    process = start_command("--map map")
    at = Int(cut) % feed.size
    process.type_bytes(feed.bytes[..at])
    _ = tasks.sleep(500ms)
    process.type_bytes(feed.bytes[at..])
    process.close_input()
    expect process.wait_for_exit(5s) == 0
    expect process.stdout() == run_command("--map map", input: feed).stdout
    expect process.stdout().contains(`"buses":2`) and not process.stdout().contains("rejected")
  })
}

test "a worker that keeps up only thins points if it's told to" with scenarios {
  input = "7,0,0,0.002\n7,10,0,0.003\n7,20,0,0.004\n"
  with_tool(() => {
    expect run_command("--map map", input: input).stdout.contains(`"thinned":0,`)
    expect run_command("--map map --thin always", input: input).stdout.contains(`"thinned":1,`)
  })
}

test "whatever fails, what's printed is right, and a run that lost any of it says so"
    with scenarios {
  with_tool(() => {
    whole = run_command("--map map feed").stdout
    simulate(() => {
      result = run_command("--map map feed")
      expect whole.starts_with(result.stdout)
      expect result.exit_code != 0 or result.stdout == whole
    })
  })
}

test "a schedule with a misspelled column is refused, and the column is named" with scenarios {
  with_tool(() => {
    column = each("day", "vehical")
    scenarios.write_file(
      "rests",
      "latitude,longitude,radius,from,to,{column}\n0,0.015,30,00:00,00:30,sun\n",
    )
    expect run_command("--map map --layovers rests feed")
      == failure(2, "rests: line 1: a schedule can't have a column called {column}")
  })
}

// From here on, the towns are laid out in meters east and north of 45 N, 7 E.
fn latitude(north: Int) -> Text { (45.0 + F64(north) / 111_131.8).to_fixed(7) }
fn longitude(east: Int) -> Text { (7.0 + F64(east) / 78_846.8).to_fixed(7) }

fn street_row(line: Line) -> Text {
  Line { id, from, bends, to, is_one_way } = line
  shape = ([from] + bends + [to]).map(((east, north)) => "{longitude(east)} {latitude(north)}")
  "{id},{from.0}/{from.1},{to.0}/{to.1},{is_one_way},\"LINESTRING ({shape.join(", ")})\"\n"
}

// Each point has its seconds after 08:00 on 2 March 2026, and its meters east and north.
fn trip(bus: Int, points: [(Int, Int, Int)]) -> Text {
  points
    .map(((seconds, east, north)) => {
      "{bus},{1_772_438_400 + seconds},{latitude(north)},{longitude(east)}\n"
    })
    .join("")
}

// From the middle of a to the middle of d, on streets of 200 m.
fn steady_trip(bus: Int, start: Int, gap: Int) -> Text {
  trip(bus, List.filled_by(4, i => (start + i * gap, 100 + i * 200, 0)))
}

fn write_map(town: [Line]) {
  rows = town.map(line => street_row(line))
  scenarios.write_file("map", "id,from,to,one_way,shape\n" + rows.join(""))
}

fn write_corridors(town: [Line], corridors: Str) {
  write_map(town)
  scenarios.write_file("corridors", corridors)
}

// Returns the corridors' lines, and checks that the others are what they are without the option.
fn corridor_lines(town: [Line], corridors: Str, feed: Str, options: Str = "") -> List<Text> {
  write_corridors(town, corridors)
  result = run_command("--map map --thin off{options} --corridors corridors", input: feed)
  expect result.exit_code == 0 and result.stderr == ""

  lines = result.stdout.lines()
  expect lines.filter(line => not line.contains("corridor_time"))
    == run_command("--map map --thin off{options}", input: feed).stdout.lines()
  lines.filter(line => line.contains("corridor_time")).map(line => copy line)
}

// Leaves just the values of each line's fields, from the corridor's name on.
fn values(lines: [Text]) -> List<Text> {
  lines.map(line => {
    fields = line.trim_suffix("}").split_text(`,"`).map(field => field.cut(':').1 else "")
    fields[1..].join(" ").replace(`"`, "").replace("2026-03-02T", "").replace(":00.000Z", "")
  })
}

test "a corridor's line has its runs, and not the bus that joined halfway" with scenarios {
  town =
    one_way_road(4, 200) + [Line { id: "side", from: (400, 300), to: (400, 0), is_one_way: true }]
  corridors = """
    corridor,street,direction,free_km_per_hour
    High Street east,b,forward,50
    High Street east,c,forward,35
    """
  feed = steady_trip(1, 0, 30)
    + steady_trip(2, 100, 16)
    + steady_trip(3, 200, 70)
    + steady_trip(4, 430, 24)
    + trip(5, [(520, 400, 200), (550, 500, 0), (570, 700, 0)])
  expected = [
    `{"type":"corridor_time","corridor":"High Street east","start":"2026-03-02T08:00:00.000Z",`,
    `"end":"2026-03-02T08:15:00.000Z","meters":399.99,"buses":4,"total_seconds":279.999,`,
    `"mean_seconds":70.000,"km_per_hour":20.6,"median_seconds":48.000,"p95_seconds":139.999,`,
    `"free_seconds":34.970,"delay_seconds":143.089,"run_seconds":[32.000,48.000,60.000,139.999],`,
    `"late":false}`,
  ]
  with_tool(() => {
    expect corridor_lines(town, corridors, feed) == [expected.join("")]
  })
}

test "corridors that share streets each get their runs, in the period in which those end"
    with scenarios {
  corridors = """
    corridor,street,direction,note
    west,d,backward,
    long,b,forward,from the bridge
    west,c,backward,
    long,c,forward,
    just b,b,forward,
    long,d,forward,
    ends,c,forward,
    ends,d,forward,
    from a,a,forward,
    from a,b,forward,
    """
  feed = trip(7, [(850, 100, 0), (880, 300, 0), (910, 500, 0), (950, 700, 0), (980, 900, 0)])
  with_tool(() => {
    expect values(corridor_lines(road_through(evenly(5, 200)), corridors, feed)) == [
      "just b 08:00 08:15 199.99 1 30.000 30.000 24.0 30.000 30.000 null null [30.000] false",
      "long 08:15 08:30 599.99 1 100.000 100.000 21.6 100.000 100.000 null null [100.000] false",
      "ends 08:15 08:30 400.00 1 70.000 70.000 20.6 70.000 70.000 null null [70.000] false",
    ]
  })
}

test "a corridor's time leaves out a layover" with scenarios {
  corridors = """
    corridor,street,direction,free_km_per_hour
    through,b,forward,40
    through,c,forward,40
    through,d,forward,40
    """
  feed = trip(7, [(0, 150, 0), (30, 450, 0), (60, 750, 0), (120, 750, 0), (180, 750, 0)])
    + trip(7, [(240, 750, 0), (270, 1050, 0), (300, 1350, 0)])
  with_tool(() => {
    scenarios.write_file("rests", "latitude,longitude,radius,from,to\n45,7.0095121,20,08:00,09:00")
    expect values(corridor_lines(one_way_road(5, 300), corridors, feed, " --layovers rests")) == [
      "through 08:00 08:15 900.00 1 90.000 90.000 36.0 90.000 90.000 81.000 9.000 [90.000] false",
    ]
  })
}

test "a corridor has no run across a break or an unlikely detour" with scenarios {
  town = road_with_block(7)
  corridors = """
    corridor,street,direction
    broken,b,forward
    broken,c,forward
    after,c,forward
    after,d,forward
    round,up,forward
    round,over,forward
    round,down,forward
    last,e,forward
    last,f,forward
    """
  feed = trip(7, [(0, 50, 0), (20, 200, 0), (40, 375, 0), (60, 375, -2000), (80, 200, 0)])
    + trip(7, [(100, 375, 0), (120, 525, 0), (140, 675, 0)])
    + trip(8, [(200, 75, 0), (215, 175, 0), (230, 275, 0), (245, 375, 150), (260, 475, 0)])
    + trip(8, [(275, 575, 0), (290, 675, 0), (310, 825, 0), (330, 975, 0)])
  with_tool(() => {
    expect values(corridor_lines(town, corridors, feed)) == [
      "after 08:00 08:15 300.01 1 38.573 38.573 28.0 38.573 38.573 null null [38.573] false",
      "last 08:00 08:15 300.00 1 41.249 41.249 26.2 41.249 41.249 null null [41.249] false",
    ]
  })
}

test "a ring's laps are counted from its own first street" with scenarios {
  town = block_of(["a", "b", "c", "d"], 400, is_one_way: true)
  corridors = "corridor,street,direction\n"
    + ["a", "b", "c", "d"].map(id => "ring,{id},forward\n").join("")
    + ["c", "d", "a", "b"].map(id => "ring from c,{id},forward\n").join("")
  feed = trip(7, [(0, 0, 200), (40, 200, 0), (80, 400, 200), (120, 200, 400), (160, 0, 200)])
    + trip(7, [(200, 200, 0), (260, 400, 200), (320, 200, 400), (380, 0, 200), (440, 200, 0)])
    + trip(7, [(480, 400, 200)])
  with_tool(() => {
    expect values(corridor_lines(town, corridors, feed)) == [
      "ring 08:00 08:15 1599.98 2 390.000 195.000 29.5 160.000 230.000 null null "
        + "[160.000,230.000] false",
      "ring from c 08:00 08:15 1599.98 1 190.000 190.000 30.3 190.000 190.000 null null "
        + "[190.000] false",
    ]
  })
}

test "a run that's heard of after its period is published gets a late line" with scenarios {
  corridors = "corridor,street,direction,free_km_per_hour\nmain,b,forward,36\nmain,c,forward,36"
  later =
    [(1500, 50, 0), (1510, 120, 0)].flat_map(point => [2, 3, 4].map(bus => trip(bus, [point])))
  feed = steady_trip(1, 0, 30) + later.join("") + steady_trip(5, 100, 45)
  with_tool(() => {
    expect values(corridor_lines(one_way_road(4, 200), corridors, feed)) == [
      "main 08:00 08:15 399.99 1 60.000 60.000 24.0 60.000 60.000 39.999 20.001 [60.000] false",
      "main 08:00 08:15 399.99 1 89.999 89.999 16.0 89.999 89.999 39.999 50.000 [89.999] true",
    ]
  })
}

test "a bad corridor file is refused before anything is printed" with scenarios {
  (rest_of_file, message) = each(
    (
      "\ngood,a,forward\ngood,b,forward\nGappy,b,forward\nGappy,d,forward",
      "line 5: corridor Gappy: "
        + "the street doesn't begin at the junction where the previous one ends",
    ),
    (
      "\nUpstream,c,backward\nUpstream,b,backward",
      "line 2: corridor Upstream: a one-way street is driven backward",
    ),
    ("\nVia Città,z,forward", `line 2: corridor "Via Città": the street isn't in the map`),
    (",free_kmh", "line 1: a corridor file can't have a column called free_kmh"),
  )
  with_tool(() => {
    write_corridors(one_way_road(4, 200), "corridor,street,direction{rest_of_file}")
    expect run_command("--map map --corridors corridors", input: steady_trip(1, 0, 30))
      == failure(2, "corridors: {message}")
  })
}

test "a corridor file with a missing column is refused though it has no rows" with scenarios {
  with_tool(() => {
    write_corridors(one_way_road(4, 200), "corridor,street\n")
    result = run_command("--map map --corridors corridors", input: halt_on_b)
    expect result.exit_code == 2 and result.stdout == "" and result.stderr.contains("direction")
  })
}

// Each point of bus 7 has its seconds and its meters east.
fn eastward(points: [(Int, Int)]) -> Text {
  trip(7, points.map(((seconds, east)) => (seconds, east, 0)))
}

const halt_on_b =
  eastward([(0, 100), (20, 300), (30, 300), (40, 300), (50, 300), (60, 300), (80, 500), (100, 700)])

// Returns each line's type and values, with the times as minutes and seconds after 08:00.
fn brief_lines(options: Str, feed: Str) -> List<Text> {
  result = run_command("--map map --thin off {options}".trim(), input: feed)
  expect result.exit_code == 0 and result.stderr == ""

  result.stdout.lines().map(line => {
    fields = line.replace(`"path":[`, "").split_text(`,`).map(field => field.cut(':').1 else field)
    words = fields.map(field => field.trim_chars(ascii_set(`"[]}`)))
    words.join(" ").replace("2026-03-02T08:", "").replace(".000Z", "")
  })
}

test "a halt is one line with --join-halts, and one for each point without it" with scenarios {
  before: List<Text> = [
    "stretch 7 00:00 00:20 a forward 100.00 200.00 10.000 0.000 b forward 0.00 99.99 10.000 0.000",
  ]
  after: List<Text> = [
    "stretch 7 01:00 01:20 b forward 99.99 199.99 10.000 0.000 c forward 0.00 100.00 10.000 0.000",
    "stretch 7 01:20 01:40 c forward 100.00 200.00 10.000 0.000 d forward 0.00 100.00 10.000 0.000",
    "trip_closed 7 00:00 01:40 8 0 shutdown",
    "travel_time b  forward 00:00 15:00 199.99 1 60.000 60.000 12.0 false",
    "travel_time c  forward 00:00 15:00 200.00 1 20.000 20.000 36.0 false",
  ]
  joined: List<Text> = ["stretch 7 00:20 01:00 b forward 99.99 99.99 40.000 0.000"]
  separate = ["00:20 00:30", "00:30 00:40", "00:40 00:50", "00:50 01:00"].map(
    times => "stretch 7 {times} b forward 99.99 99.99 10.000 0.000"
  )
  corridor: List<Text> = [
    "corridor_time main 00:00 15:00 399.99 1 80.000 80.000 18.0 80.000 80.000 35.999 44.001 "
      + "80.000 false",
  ]
  corridors = "corridor,street,direction,free_km_per_hour\nmain,b,forward,40\nmain,c,forward,40"
  with_tool(() => {
    write_corridors(one_way_road(4, 200), corridors)
    expect brief_lines("--corridors corridors --join-halts", halt_on_b)
      == before + joined + after + corridor
    expect brief_lines("", halt_on_b) == before + separate + after
  })
}

test "a halt that's partly layover is joined" with scenarios {
  feed = eastward([(0, 150)] + List.filled_by(8, i => (30 + i * 30, 450)) + [(270, 750)])
  with_tool(() => {
    write_map(one_way_road(3, 300))
    scenarios.write_file("rests", "latitude,longitude,radius,from,to\n45,7.0057073,20,08:02,09:00")
    expect brief_lines("--wait 10m --layovers rests --join-halts", feed) == [
      "stretch 7 00:00 00:30 a forward 150.00 300.00 15.000 0.000 "
        + "b forward 0.00 150.00 15.000 0.000",
      "stretch 7 00:30 04:00 b forward 150.00 150.00 90.000 120.000",
      "stretch 7 04:00 04:30 b forward 150.00 300.00 15.000 0.000 "
        + "c forward 0.00 150.00 15.000 0.000",
      "trip_closed 7 00:00 04:30 10 0 shutdown",
      "travel_time b  forward 00:00 15:00 300.00 1 120.000 120.000 9.0 false",
    ]
  })
}

test "a creep forward ends a halt, and a slip backward doesn't" with scenarios {
  feed = eastward([(0, 100), (10, 95), (20, 100), (30, 103), (40, 103), (50, 103)])
    + eastward([(70, 300), (80, 300), (100, 500)])
  with_tool(() => {
    write_map(one_way_road(4, 200))
    expect brief_lines("--join-halts", feed) == [
      "stretch 7 00:00 00:20 a forward 100.00 100.00 20.000 0.000",
      "stretch 7 00:20 00:30 a forward 100.00 103.00 10.000 0.000",
      "stretch 7 00:30 00:50 a forward 103.00 103.00 20.000 0.000",
      "stretch 7 00:50 01:10 a forward 103.00 200.00 9.848 0.000 b forward 0.00 99.99 10.152 0.000",
      "stretch 7 01:10 01:20 b forward 99.99 99.99 10.000 0.000",
      "stretch 7 01:20 01:40 b forward 99.99 199.99 10.000 0.000 "
        + "c forward 0.00 100.00 10.000 0.000",
      "trip_closed 7 00:00 01:40 9 0 shutdown",
      "travel_time b  forward 00:00 15:00 199.99 1 30.152 30.152 23.9 false",
    ]
  })
}

test "nothing is joined across a break" with scenarios {
  feed = trip(7, List.filled_by(8, i => (i * 10, 100, if i == 3 { 2000 } else { 0 })))
  with_tool(() => {
    write_map(one_way_road(4, 200))
    expect brief_lines("--join-halts", feed) == [
      "stretch 7 00:00 00:20 a forward 100.00 100.00 20.000 0.000",
      "break 7 00:20 00:30 off_map",
      "break 7 00:30 00:40 off_map",
      "stretch 7 00:40 01:10 a forward 100.00 100.00 30.000 0.000",
      "trip_closed 7 00:00 01:10 8 0 shutdown",
    ]
  })
}

test "nothing is joined across the end of a trip" with scenarios {
  feed = eastward([(0, 100), (10, 100), (20, 100), (120, 100), (130, 100), (140, 100), (160, 300)])
  with_tool(() => {
    write_map(one_way_road(4, 200))
    expect brief_lines("--wait 10m --silence 1m --join-halts", feed) == [
      "stretch 7 00:00 00:20 a forward 100.00 100.00 20.000 0.000",
      "trip_closed 7 00:00 00:20 3 0 silence",
      "stretch 7 02:00 02:20 a forward 100.00 100.00 20.000 0.000",
      "stretch 7 02:20 02:40 a forward 100.00 200.00 10.000 0.000 "
        + "b forward 0.00 99.99 10.000 0.000",
      "trip_closed 7 02:00 02:40 4 0 shutdown",
    ]
  })
}

test "another bus's lines and a rejected point don't end a halt" with scenarios {
  feed = eastward([(0, 100)])
    + trip(8, [(5, 300, 0)])
    + eastward([(20, 100), (20, 100)])
    + trip(8, [(25, 500, 0)])
    + eastward([(40, 100)])
    + trip(8, [(45, 700, 0)])
    + eastward([(60, 100), (80, 100), (100, 300)])
  with_tool(() => {
    write_map(one_way_road(4, 200))
    expect brief_lines("--join-halts", feed) == [
      "rejected 4 out_of_order",
      "stretch 8 00:05 00:25 b forward 99.99 199.99 10.000 0.000 "
        + "c forward 0.00 100.00 10.000 0.000",
      "stretch 8 00:25 00:45 c forward 100.00 200.00 10.000 0.000 "
        + "d forward 0.00 100.00 10.000 0.000",
      "stretch 7 00:00 01:20 a forward 100.00 100.00 80.000 0.000",
      "stretch 7 01:20 01:40 a forward 100.00 200.00 10.000 0.000 "
        + "b forward 0.00 99.99 10.000 0.000",
      "trip_closed 8 00:05 00:45 3 0 shutdown",
      "trip_closed 7 00:00 01:40 6 0 shutdown",
      "travel_time c  forward 00:00 15:00 200.00 1 20.000 20.000 36.0 false",
    ]
  })
}

test "on a live feed, a halt comes out at the waiting limit or on a request to stop"
    with scenarios {
  thin = each("off", "busy", "always")
  with_tool(() => {
    process = start_command("--map map --join-halts --thin {thin}")
    for step in 0..20 {
      process.type_text("7,{step * 10},0,0.005\n")
      _ = tasks.sleep(10s)
      if step == 10 { expect process.stdout() == "" }
      if step == 13 { expect process.stdout().count(`"stretch"`) == 1 }
    }

    process.signal(:term)
    expect process.wait_for_exit(5s) == 143
    expect process.stdout().count(`"stretch"`) == 2
    expect process.stdout().contains(`"end":"1970-01-01T00:03:10.000Z","path"`)
  })
}

// Returns the meters at which the bus leaves each street of each stretch, and how a stretch's
// seconds are shared if it has several. The other lines follow, as `brief_lines` gives them.
fn progress(options: Str, feed: Str) -> (Text, List<Text>) {
  lines = brief_lines(options, feed)
  stretches = lines.filter(line => line.starts_with("stretch")).map(line => {
    words = line.words().list()[4..].map(word => word.trim_suffix(".000").trim_suffix(".00"))
    List
      .filled_by(words.size / 6, i => {
        [name, direction, _, to, seconds, ..] = words[i * 6..] else panic("a street has six values")
        share = if words.size > 6 { " in {seconds}" } else { "" }
        "{if direction == "backward" { "-" } else { "" }}{name} {to}{share}"
      })
      .join(" ")
  })

  (stretches.join(", "), lines.filter(line => not line.starts_with("stretch")))
}

// Bus 7 has a point every `gap` seconds, at these meters east.
fn passing(meters: [Int], gap: Int = 10) -> Text {
  eastward(List.filled_by(meters.size, i => (i * gap, meters[i])))
}

test "a point at the end of a dead end ends the drive in, and each way gets its own time"
    with scenarios {
  with_tool(() => {
    write_map(road_through([0, 400, 560]))
    (path, others) = progress("", passing(List.filled_by(13, i => 560 - (i - 6).abs() * 60)))
    expect path
      == "a 260, a 320, a 380, a 400 in 3.333 b 40 in 6.667, b 100, b 160, "
        + "b 160 in 0 -b 60 in 10, -b 120, -b 160 in 6.666 -a 20 in 3.334, -a 80, -a 140, -a 200"
    expect others == [
      "trip_closed 7 00:00 02:00 13 0 shutdown",
      "travel_time b  forward 00:00 15:00 160.00 1 26.667 26.667 21.6 false",
      "travel_time b  backward 00:00 15:00 160.00 1 26.666 26.666 21.6 false",
    ]
  })
}

test "a corridor that begins with a turn at a through junction gets its true time" with scenarios {
  with_tool(() => {
    corridors = "corridor,street,direction,free_km_per_hour\nout,c,backward,\nout,b,backward,\n"
    write_corridors(road_through([0, 400, 600, 1000, 1400]), corridors)
    feed = passing(List.filled_by(23, i => 1000 - (i - 11).abs() * 70))
    (path, others) = progress("--corridors corridors", feed)
    expect path
      == "a 300, a 370, a 400 in 4.285 b 40 in 5.715, b 110, b 180, "
        + "b 200 in 2.857 c 50 in 7.143, c 120, c 190, c 260, c 330, c 400, "
        + "c 400 in 0 -c 70 in 10, -c 140, -c 210, -c 280, -c 350, "
        + "-c 400 in 7.142 -b 20 in 2.858, -b 90, -b 160, "
        + "-b 200 in 5.714 -a 30 in 4.286, -a 100, -a 170"
    expect others == [
      "trip_closed 7 00:00 03:40 23 0 shutdown",
      "travel_time b  forward 00:00 15:00 200.00 1 28.572 28.572 25.2 false",
      "travel_time b  backward 00:00 15:00 200.00 1 28.572 28.572 25.2 false",
      "travel_time c  forward 00:00 15:00 400.00 1 57.143 57.143 25.2 false",
      "travel_time c  backward 00:00 15:00 400.00 1 57.142 57.142 25.2 false",
      "corridor_time out 00:00 15:00 600.00 1 85.714 85.714 25.2 85.714 85.714 null null "
        + "85.714 false",
    ]
  })
}

test "a bus that starts at 14 km/h is shown driving, though the wait is short" with scenarios {
  with_tool(() => {
    write_map(road_through([0, 1000, 1150, 2000]))
    (path, others) = progress("--wait 30s", passing(List.filled_by(21, i => 500 + i * 40)))
    expect path
      == "a 540, a 580, a 620.01, a 660, a 700, a 740, a 780, a 820, a 860, a 900, a 940.01, "
        + "a 980, a 1000 in 5 b 20 in 5, b 60, b 100, b 140, b 150 in 2.500 c 30 in 7.500, "
        + "c 70, c 110.01, c 150.01"
    expect others == [
      "trip_closed 7 00:00 03:20 21 0 shutdown",
      "travel_time b  forward 00:00 15:00 150.00 1 37.500 37.500 14.4 false",
    ]
  })
}

test "a bus that starts west at 4 km/h is shown driving west" with scenarios {
  with_tool(() => {
    write_map(road_through([0, 2000]))
    (path, others) = progress("", passing(List.filled_by(21, i => 1000 - i * 12)))
    expect path.replace("1059.99", "1060")
      == List.filled_by(20, i => "-a {1012 + i * 12}").join(", ")
    expect others == ["trip_closed 7 00:00 03:20 21 0 shutdown"]
  })
}

test "a bus that starts slowly on a divided road is put on the right half" with scenarios {
  feed = passing([15, 35, 55, 75][..] + List.filled_by(12, i => 95 + i * 63))
  with_tool(() => {
    write_map(road_through([0, 300, 630, 1200], is_divided: true))
    (path, others) = progress("--wait 30s", feed)
    expect path
      == "a 35, a 55, a 75, a 95, a 158, a 221, a 284, a 300 in 2.539 b 47 in 7.461, b 110.01, "
        + "b 173, b 236, b 299, b 330 in 4.920 c 32 in 5.080, c 94.99, c 158"
    expect others == [
      "trip_closed 7 00:00 02:30 16 0 shutdown",
      "travel_time b  forward 00:00 15:00 330.00 1 52.381 52.381 22.7 false",
    ]
  })
}

test "a bus at 4 km/h is timed on each short street" with scenarios {
  with_tool(() => {
    write_map(road_through([0, 600, 700, 800, 1400], is_one_way: true))
    (path, others) = progress("", passing(List.filled_by(14, i => 474 + i * 36), gap: 30))
    expect path
      == "a 510, a 546, a 582, a 600 in 15 b 18 in 15, b 54, b 89.99, "
        + "b 100 in 8.339 c 26 in 21.661, c 62, c 98, c 100 in 1.666 d 34 in 28.334, "
        + "d 70, d 105.99, d 142"
    expect others == [
      "trip_closed 7 00:00 06:30 14 0 shutdown",
      "travel_time b  forward 00:00 15:00 100.00 1 83.339 83.339 4.3 false",
      "travel_time c  forward 00:00 15:00 100.00 1 83.327 83.327 4.3 false",
    ]
  })
}

test "a bus that halts for ten minutes is timed on that street and the next" with scenarios {
  feed = passing([290, 470][..] + List.filled(21, 650) + [830, 1010, 1190], gap: 30)
  with_tool(() => {
    write_map(road_through([0, 600, 700, 800, 1400], is_one_way: true))
    (path, others) = progress("", feed)
    expect path
      == "a 470, a 600 in 21.666 b 50 in 8.334, {"b 50, ".repeat(20)}"
        + "b 100 in 8.333 c 100 in 16.668 d 29.99 in 4.999, d 210, d 390"
    expect others == [
      "trip_closed 7 00:00 12:30 26 0 shutdown",
      "travel_time b  forward 00:00 15:00 100.00 1 616.667 616.667 0.6 false",
      "travel_time c  forward 00:00 15:00 100.00 1 16.668 16.668 21.6 false",
    ]
  })
}
