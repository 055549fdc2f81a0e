import ./towns { moment, point }

fn parse(line: Str) -> Entry { parse_line(line, moment(0)) }

test "a time is RFC 3339 or seconds since 1970" {
  line = each(
    "7,1583136000,0,0",
    "7,2020-03-02T08:00:00Z,0.0,0.0",
    "7,2020-03-02T03:00:00.0009-05:00,0,0",
    `"7", 1583136000 , 0, 0`,
  )
  expect parse(line) == :point("7", point(0, 0, 0))
}

test "a header and a blank line are skipped" {
  expect parse(each("", " ", "vehicle,time,latitude,longitude")) == :nothing
}

test "a bad line is rejected with its reason" {
  expect parse(each("7,0,0", "7,0,0,0,0", ",0,0,0", `"7,0,0,0`)) == :rejected(:bad_line)
  expect parse_line([0xff], moment(0)) == :rejected(:bad_line)
  expect parse(each("7,,0,0", "7,-1,0,0", "7,9223372036854775807,0,0")) == :rejected(:bad_time)
  expect parse(each("7,0,91,0", "7,0,0,inf", "7,0,nan,0", "7,0,,")) == :rejected(:bad_position)
}

test "a time may be ten minutes ahead of the machine's" {
  expect parse("7,1583136600,0,0") is :point(_, _)
  expect parse("7,1583136601,0,0") == :rejected(:future_time)
}

test "no line causes a panic" (line: [u8]) { _ = parse_line(line, moment(0)) }
