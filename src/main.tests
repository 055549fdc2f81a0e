// These tests run the real main on a simulated machine.
import tasks
import unix
import server/scenarios { CommandResult, becomes_true, run_command, start_command }

// Three one-way streets in a row, of 1,113 m each. A thousandth of a degree is a tenth of one.
const streets = """
  id,name,from,to,one_way,shape
  a,Ash Road,1,2,true,"LINESTRING (0 0, 0.01 0)"
  b,Birch Road,2,3,true,"LINESTRING (0.01 0, 0.02 0)"
  c,Cedar Road,3,4,true,"LINESTRING (0.02 0, 0.03 0)"
  """

const rests = """
  latitude,longitude,radius,from,to
  0,0.015,30,00:00,00:30
  """

const along_birch_road = "7,0,0,0.005\n7,100,0,0.015\n7,200,0,0.025\n"

fn with_tool(scene: fn()) {
  files = [("map", streets.bytes), ("rests", rests.bytes), ("feed", along_birch_road.bytes)]
  scenarios.run(main, autostart: false, files: files, scene)
}

test "each kind of event is a line of JSON" with scenarios {
  input = "7,0,0,0.008\n7,40,0,0.012\n7,40,0,0.012\nnonsense\n7,70,1,1"
  expected = [
    `{"type":"stretch","vehicle":"7","start":"1970-01-01T00:00:00.000Z",`,
    `"end":"1970-01-01T00:00:40.000Z","path":[`,
    `{"street":"a","direction":"forward","from_meters":890.54,"to_meters":1113.18,`,
    `"seconds":20.000,"layover_seconds":0.000},`,
    `{"street":"b","direction":"forward","from_meters":0.00,"to_meters":222.64,`,
    `"seconds":20.000,"layover_seconds":0.000}]}` + "\n",
    `{"type":"rejected","line":3,"reason":"out_of_order"}` + "\n",
    `{"type":"rejected","line":4,"reason":"bad_line"}` + "\n",
    `{"type":"break","vehicle":"7","start":"1970-01-01T00:00:40.000Z",`,
    `"end":"1970-01-01T00:01:10.000Z","reason":"off_map"}` + "\n",
    `{"type":"trip_closed","vehicle":"7","start":"1970-01-01T00:00:00.000Z",`,
    `"end":"1970-01-01T00:01:10.000Z","points":3,"thinned":0,"reason":"shutdown"}` + "\n",
  ]
  with_tool(() => {
    expect run_command("--map map", input: input) == CommandResult { stdout: expected.join("") }
  })
}

test "the layovers are read in the given time zone" with scenarios {
  standing = "7,0,0,0.015\n7,60,0,0.015\n"
  with_tool(() => {
    expect run_command("--map map --layovers rests", input: standing).stdout
      .contains(`"seconds":0.000,"layover_seconds":60.000`)
    expect run_command("--map map --layovers rests --zone Asia/Tokyo", input: standing).stdout
      .contains(`"seconds":60.000,"layover_seconds":0.000`)
  })
}

test "a street's travel time leaves out the layover on it" with scenarios {
  input = "7,0,0,0.005\n7,100,0,0.015\n7,400,0,0.015\n7,500,0,0.025\n"
  expected = [
    `{"type":"travel_time","street":"b","name":"Birch Road","direction":"forward",`,
    `"start":"1970-01-01T00:00:00.000Z","end":"1970-01-01T01:00:00.000Z","meters":1113.18,`,
    `"buses":1,"total_seconds":100.000,"mean_seconds":100.000,"km_per_hour":40.1,"late":false}`,
  ]
  with_tool(() => {
    output = run_command("--map map --layovers rests --period 1h", input: input).stdout
    expect output.lines().filter(line => line.contains("travel_time")) == [expected.join("")]
    expect run_command("--map map", input: input).stdout.contains(`"mean_seconds":400.000`)
  })
}

fn failure(exit_code: Int, message: Str) -> CommandResult {
  CommandResult { exit_code, stderr: "roadspeeds: {message}\n" }
}

test "a bad option or file is reported" with scenarios {
  with_tool(() => {
    expect run_command("--map map feed").exit_code == 0
    expect run_command("--map map lost") == failure(1, "lost: no such file or folder")
    expect run_command("--map lost") == failure(2, "lost: no such file or folder")
    expect run_command("--map feed")
      == failure(2, "feed: two columns have the same name, on line 1")
    expect run_command("--map map --zone Mars") == failure(2, "there's no time zone called Mars")
    expect run_command(
      each("", "--map map --noise 0", "--map map --wait 25h", "--map map --period 7m")
    ).exit_code == 2
  })
}

test "a feed that stays open gets its stretches at once, and the rest after silence"
    with scenarios {
  with_tool(() => {
    process = start_command("--map map")
    process.type_text(along_birch_road)
    expect becomes_true(1s, () => process.stdout().count(`"stretch"`) == 2)

    _ = tasks.sleep(290s)
    expect not process.stdout().contains("trip_closed")
    expect becomes_true(30s, () => process.stdout().contains(`"reason":"silence"`))
    expect not process.stdout().contains("travel_time")
    _ = tasks.sleep(15m)
    printed = process.stdout()
    expect printed.contains(`"mean_seconds":100.000`)

    process.close_input()
    expect process.wait_for_exit(1s) == 0 and process.stdout() == printed
  })
}

test "a request to stop prints all that's pending, but drops a line that's cut short"
    with scenarios {
  with_tool(() => {
    process = start_command("--map map")
    process.type_text(along_birch_road + "7,230,0,0.02")
    _ = tasks.sleep(2s)
    process.signal(:term)
    expect process.wait_for_exit(5s) == 143
    expect process.stdout() == run_command("--map map", input: along_birch_road).stdout
  })
}

test "the worker stops when its output is closed, though the feed stays open" with scenarios {
  with_tool(() => {
    process = start_command("--map map")
    process.close_output()
    process.type_text(along_birch_road)
    expect process.wait_for_exit(5s) == 1
    expect process.stderr().starts_with("roadspeeds: standard output: ")
  })
}

test "output that's lost after a request to stop isn't taken for an orderly stop" with scenarios {
  with_tool(() => {
    process = start_command("--map map")
    process.type_text(along_birch_road)
    _ = tasks.sleep(2s)
    process.close_output()
    process.signal(:term)
    expect process.wait_for_exit(5s) == 1
  })
}

test "however the worker is stopped, it exits with 1 just when output was lost" with scenarios {
  stop: unix.SignalKind? = each(none, :int, :term, :hup)
  closes_after: Int? = each(none, 0, 1)  // how many times it has been fed
  with_tool(() => {
    whole = run_command("--map map feed").stdout
    process = start_command("--map map")
    if closes_after == 0 { process.close_output() }
    process.type_text(along_birch_road)
    _ = tasks.sleep(2s)
    if closes_after == 1 { process.close_output() }
    if stop is some(signal) { process.signal(signal) } else { process.close_input() }
    expect (process.wait_for_exit(5s) == 1) == (process.stdout() != whole)
  })
}

test "the output is the same wherever the feed pauses" (cut: u8) with scenarios {
  feed = "\u{feff}vehicle,time,latitude,longitude\r\n8,0,0,0.001\r\n{along_birch_road}8,210,0,0.021"
  with_tool(() => {
    process = start_command("--map map")
    at = Int(cut) % feed.size
    process.type_bytes(feed.bytes[..at])
    _ = tasks.sleep(500ms)
    process.type_bytes(feed.bytes[at..])
    process.close_input()
    expect process.wait_for_exit(5s) == 0
    expect process.stdout() == run_command("--map map", input: feed).stdout
    expect process.stdout().contains(`"buses":2`) and not process.stdout().contains("rejected")
  })
}

test "a worker that keeps up only thins points if it's told to" with scenarios {
  input = "7,0,0,0.002\n7,10,0,0.003\n7,20,0,0.004\n"
  with_tool(() => {
    expect run_command("--map map", input: input).stdout.contains(`"thinned":0,`)
    expect run_command("--map map --thin always", input: input).stdout.contains(`"thinned":1,`)
  })
}

test "whatever fails, what's printed is right, and a run that lost any of it says so"
    with scenarios {
  with_tool(() => {
    whole = run_command("--map map feed").stdout
    simulate(() => {
      result = run_command("--map map feed")
      expect whole.starts_with(result.stdout)
      expect result.exit_code != 0 or result.stdout == whole
    })
  })
}

test "a schedule with a misspelled column is refused, and the column is named" with scenarios {
  with_tool(() => {
    column = each("day", "vehical")
    scenarios.write_file(
      "rests",
      "latitude,longitude,radius,from,to,{column}\n0,0.015,30,00:00,00:30,sun\n",
    )
    expect run_command("--map map --layovers rests feed")
      == failure(2, "rests: line 1: a schedule can't have a column called {column}")
  })
}
