import ./links { Street }

const header = "id,name,from,to,one_way,shape\n"
const high_street = `a,High Street,1,2,false,"LINESTRING (0 0, 0.001 0, 0.001 0.001)"` + "\n"

test "streets that name the same junction are joined" {
  map = parse(header + high_street + `b,,2,3,true,"LINESTRING(0.001 0.001,0.002 0.001)"`)
  expect map.names
    == [StreetName { id: "a", name: "High Street" }, StreetName { id: "b", name: "" }]
  expect map.streets == [
    Street { number: 0, from: 0, to: 1, length: 22_189, is_one_way: false },
    Street { number: 1, from: 1, to: 2, length: 11_132, is_one_way: true },
  ]
}

test "a shape has to be a line of two or more places on earth" {
  shape = each(
    "",
    "POINT (0 0)",
    "LINESTRING (0 0)",
    "LINESTRING (0 0, 1)",
    "LINESTRING (0 0, 0 91)",
    "LINESTRING (0 0, nan 0)",
    "LINESTRING (0 0, 0 1",
  )
  expect parse(header + "a,,1,2,true,\"{shape}\"") fails BadMap { line: 2, problem: :bad_shape }
}

test "a map that contradicts itself is refused" {
  expect parse(header + high_street + high_street) fails BadMap { line: 3, problem: :repeated_id }

  drawn_backward = `b,,2,3,true,"LINESTRING (0.002 0.001, 0.001 0.001)"`
  expect parse(header + high_street + drawn_backward) fails BadMap {
    line: 3,
    problem: :moved_junction,
  }
}

test "a map needs streets, and each has to say whether it's one-way" {
  expect parse(header) fails BadMap { problem: :no_streets, .. }
  expect parse(header + `a,,1,2,,"LINESTRING (0 0, 0 0.001)"`) fails csv.RecordError {
    column: "one_way",
    line: 2,
    ..,
  }
}
