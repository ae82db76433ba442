import ./sheet { Mistake }

fn parse_rows(rows: Str) -> List<Outage> { parse("instrument,from,to\n{rows}") }

test "an outage includes both its ends, and only its own instrument" {
  outages = parse_rows("Barometer,1970-01-01 01:00,1970-01-01 02:00")
  expect [59, 60, 120, 121].map(time => is_out(outages, :barometer, time))
    == [false, true, true, false]
  expect not is_out(outages, :thermometer, 90)
}

test "an outage with no end goes on" {
  outages = parse_rows("thermometer,1970-01-01 01:00,")
  expect is_out(outages, :thermometer, 4_000_000_000) and not is_out(outages, :thermometer, 59)
}

test "an outage that ends before it starts is refused" {
  expect parse_rows("barometer,1970-01-02 00:00,1970-01-01 00:00") fails Mistake {
    message: `line 2: to is "1970-01-01 00:00", but should be no earlier than from`,
  }
}

expect parse_rows("barometre,1970-01-01 00:00,") fails Mistake { .. }
