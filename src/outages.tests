import ./sheet { Mistake }

fn parse_rows(rows: Str) -> List<Outage> { parse("instrument,from,to\n{rows}") }

test "an outage includes both its ends, and only its own instrument" {
  downtime = Downtime(parse_rows("Barometer,1970-01-01 01:00,1970-01-01 02:00"))
  expect [59, 60, 120, 121].map(time => downtime.is_out(:barometer, time))
    == [false, true, true, false]
  expect not downtime.is_out(:thermometer, 90)
}

test "an outage with no end goes on" {
  downtime = Downtime(parse_rows("thermometer,1970-01-01 01:00,"))
  expect downtime.is_out(:thermometer, 4_000_000_000) and not downtime.is_out(:thermometer, 59)
}

test "outages may come in any order, repeat, overlap or lie inside one another" {
  spans: List<(Minute, Minute)> = [(9, 9), (2, 3), (1, 5), (4, 6), (1, 2), (9, 9)]
  downtime = Downtime(spans.map(((from, to)) => Outage { instrument: :vane, from, to }))
  expect List.filled_by(11, time => time).filter(time => downtime.is_out(:vane, time))
    == [1, 2, 3, 4, 5, 6, 9]
}

test "an outage touches a period at either end, inside it or all around it" {
  downtime = Downtime(parse_rows("max_thermometer,1970-01-01 01:00,1970-01-01 02:00"))
  (first, last, is_touched) = each(
    (0, 59, false),
    (0, 60, true),
    (0, 180, true),
    (70, 80, true),
    (120, 180, true),
    (121, 180, false),
  )
  expect downtime.is_out_during(:max_thermometer, first, last) == is_touched
  expect not downtime.is_out_during(:min_thermometer, first, last)
}

test "an outage that ends before it starts is refused" {
  expect parse_rows("barometer,1970-01-02 00:00,1970-01-01 00:00") fails Mistake {
    message: `line 2: to is "1970-01-01 00:00", but should be no earlier than from`,
  }
}

expect parse_rows("barometre,1970-01-01 00:00,") fails Mistake { .. }
