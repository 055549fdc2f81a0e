import ./columns { UnknownColumn }
import ./towns { Line, grid, link_name, town }

const header = "corridor,street,direction,free_km_per_hour\n"

// Describes each corridor by its name, its links and its free time.
fn outline(text: Str, map: StreetMap = grid([:one_way])) -> List<Text> {
  parse(text, map).map(corridor => {
    links = corridor.links.map(link => link_name(map, link)).join(" ")
    "{corridor.name}: {links}{corridor.free_time.map(time => " in {time}") else ""}"
  })
}

test "a corridor's rows needn't be together, and corridors may share streets" {
  rows = "west,e20,backward,\neast,e10,forward,\nwest,e10,backward,\none,e10,forward,\n"
  expect outline(header + rows + "east,e20,forward,")
    == ["west: -e20 -e10", "east: e10 e20", "one: e10"]
}

test "a corridor may be a ring, or come back along its own street" {
  ring = "r,e10,forward,\nr,n20,forward,\nr,e11,backward,\nr,n10,backward,\n"
  expect outline(header + ring + "u,e10,forward,\nu,e10,backward,")
    == ["r: e10 n20 -e11 -n10", "u: e10 -e10"]
}

test "each street's free time is rounded half up by itself" {
  // Each street is 200 m, which takes 102.857 s at 7 km/h.
  expect outline(header + "a,n00,forward,1\na,n01,forward,130") == ["a: n00 n01 in 725.538"]
  expect outline(header + "a,n00,forward,7\na,n01,forward,7\na,n02,forward,7\na,e03,forward,7")
    == ["a: n00 n01 n02 e03 in 411.428"]

  // A meter takes 112.5 ms at 32 km/h.
  meter = town([Line { id: "m", from: (0, 0), to: (1, 0) }])
  expect outline(header + "a,m,forward,32\na,m,backward,32", meter) == ["a: m -m in 0.226"]
}

test "a file with only a header has no corridors" {
  expect outline(each(header, "corridor,street,direction", "note,direction,street,corridor\n"))
    == []
}

test "columns may be in any order, and notes and spaces are ignored" {
  text = "\u{feff}note, direction ,\tstreet,corridor\r\n\"a, b\", forward , e10 , Main St \r\n"
  expect outline(text + "\r\n,forward,e20,Main St") == ["Main St: e10 e20"]
}

test "a street can be named even if its id has spaces around it" {
  map = town([
    Line { id: "a", from: (0, 0), to: (9, 0) },
    Line { id: "a ", from: (9, 0), to: (20, 0) },
  ])
  expect outline(header + "x, a,forward,\nx,a ,forward,", map) == ["x: a a "]
}

test "an unknown column is named, though the column that was meant is missing too" {
  name = each("Street", "streets", "free_km_per_hr", "")
  expect outline("corridor,{name},direction\n") fails UnknownColumn {
    line: 1,
    file: "a corridor file",
    name,
  }
}

test "a missing or repeated column is named, with or without rows" {
  rows = each("", "a,e10\n")
  expect outline("street,direction\n" + rows) fails BadHeader.missing("corridor")
  expect outline("corridor,direction\n" + rows) fails BadHeader.missing("street")
  expect outline("corridor,street\n" + rows) fails BadHeader.missing("direction")
  expect outline("corridor,street,direction, street\n" + rows) fails BadHeader.repeated("street")
  expect outline("") fails BadHeader.missing("corridor")
}

// Returns why the last of these rows is refused. They follow a row of another corridor.
fn refusal(rows: [Str]) -> Problem? {
  _ = outline(header + "good,e10,forward,50\n" + rows.join("\n")) catch BadRow(bad) {
    expect bad.line == rows.size + 2 and bad.corridor == rows[rows.size - 1].cut(',').0.trim()
    return bad.problem
  }

  none
}

test "a bad cell is refused, with its line and its corridor" {
  expect refusal([each(",e10,forward,", " \t,e10,forward,")]) == :blank_name
  expect refusal(["x,{each("", "E10", "nowhere")},forward,"]) == :unknown_street
  expect refusal(["x,e10,{each("", "Forward", "back")},"]) == :bad_direction
  expect refusal(["x,e00,backward,"]) == :wrong_way
  expect refusal([each("x,e10,forward", "x,e10,forward,,")]) == :cell_count
}

test "a speed is a whole number from 1 to 130" {
  speed = each("0", "131", "-5", "50.5", "1e2", "fast", "9".repeat(30))
  expect refusal(["x,e10,forward,{speed}"]) == :bad_speed
}

test "a row that doesn't fit its corridor is refused" {
  expect refusal(["x,e10,forward,", each("x,n10,forward,", "x,e20,backward,")]) == :not_connected
  expect refusal(["x,e10,forward,", "x,e10,backward,", "x,e10,forward,"]) == :repeated_street
  expect refusal(["x,e10,forward,50", "x,e20,forward,"]) == :some_speeds
  expect refusal(["x,e10,forward,", "y,e20,forward,9", "x,e20,forward,50"]) == :some_speeds
}
