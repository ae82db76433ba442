fn parse_rows(rows: Str, outages: [Outage] = []) -> List<Observation> {
  parse("time,temperature_c,pressure_hpa\n{rows}", outages)
}

fn mistake_in(rows: Str) -> Text {
  _ = parse_rows(rows) catch e { return e.message }
  "no mistake"
}

test "rows are put in order, and an empty cell is a missing reading" {
  expect parse_rows("1970-01-01 06:00,-20.5,\n,,\n1970-01-01 00:10, ,987\n")
    == [Observation { time: 10, pressure: 987 }, Observation { time: 360, temperature: -20.5 }]
}

test "columns are found by name, and others are ignored" {
  expect parse(
    "remarks, Pressure_hPa,time,temperature_c\r\n\"cold, clear\",990,1970-01-01 00:00,-3",
    [],
  ) == [Observation { time: 0, temperature: -3, pressure: 990 }]
}

test "a missing column is refused" {
  expect parse("time,temprature_c,pressure_hpa\n", []) fails Mistake {
    message: "the first line has no column called temperature_c",
  }

  expect parse("", []) fails Mistake { .. }
}

test "a repeated row counts once, and rows that disagree are refused" {
  expect parse_rows("1970-01-01 00:00,-3,\n1970-01-01 00:00,-3.0,\n").size == 1
  expect mistake_in("1970-01-01 00:00,-3,\n1970-01-01 01:00,-3,\n1970-01-01 00:00,-4,\n")
    == "lines 2 and 4 give different readings for the same time"
}

test "a temperature that can't be right is refused" {
  text = each("-999", "-100.1", "60.1", "-20.55", "cold")
  expect mistake_in("1970-01-01 00:00,{text},\n")
    == "line 2: temperature_c is \"{text}\", but should be empty, or from -100 to 60 with at most "
      + "one decimal place"
}

test "a bad time or a short row is refused" {
  expect mistake_in("noon,,\n")
    == "line 2: time is \"noon\", but should be a time such as 2026-07-01 06:00"
  expect mistake_in("1970-01-01 00:00,-3\n").starts_with("line 2")
}

test "what an instrument logs during an outage is dropped, even if it's nonsense" {
  outage = Outage { instrument: :thermometer, from: 0, to: 60 }
  expect parse_rows("1970-01-01 01:00,{each("-5", "-999", "ERR")},990\n1970-01-01 01:01,-6,991", [
    outage,
  ])
    == [
      Observation { time: 60, pressure: 990 },
      Observation { time: 61, temperature: -6, pressure: 991 },
    ]
}
