import ./measures { Celsius }

// Each row is written as "HH,HH,max_c,min_c", in hours of the first day of 1970.
fn parse_file(rows: [Str], outages: [Outage]) -> MaxMin {
  lines = rows.map(row => "1970-01-01 {row[..2]}:00,1970-01-01 {row[3..5]}:00{row[5..]}\n")
  parse("from,to,max_c,min_c\n{lines.join("")}", outages)
}

// Leaves out `periods`, which has a test of its own.
fn parse_rows(rows: [Str], outages: [Outage] = []) -> MaxMin {
  MaxMin { ..parse_file(rows, outages), periods: [] }
}

fn mistake_in(rows: [Str]) -> Text {
  _ = parse_rows(rows) catch e { return e.message }
  "no mistake"
}

fn hours(from: Int, to: Int, value: Celsius) -> PeriodReading {
  PeriodReading { period: Period { from: from * 60, to: to * 60 }, value }
}

test "periods are put in order and may touch, and an empty cell is a missing reading" {
  expect parse_rows(["06,09,-3,", "00,06,-4.5,-4.5", "09,12,,-8", "01,23,,"]) == MaxMin {
    maxima: [hours(0, 6, -4.5), hours(6, 9, -3)],
    minima: [hours(0, 6, -4.5), hours(9, 12, -8)],
  }
}

test "columns are found by name, and each is needed" {
  expect parse("Min_C,to,remarks,from,max_c\n-9,1970-01-01T02:00,rime,1970-01-01 01:00,-2", [])
    == MaxMin {
      maxima: [hours(1, 2, -2)],
      minima: [hours(1, 2, -9)],
      periods: [Period { from: 60, to: 120 }],
    }

  expect parse("from,to,max_c\n", []) fails Mistake {
    message: "the first line has no column called min_c",
  }
}

test "a period has to end after it begins, even if it has no readings" {
  expect mistake_in([each("06,06,-3,-4", "07,06,-3,-4", "06,06,,")])
    == `line 2: to is "1970-01-01 06:00", but should be later than from`

  expect parse("from,to,max_c,min_c\n1970-01-01 00:00,,-3,-4", []) fails Mistake { .. }
}

test "a minimum above its maximum, or a temperature that can't be right, is refused" {
  expect mistake_in(["00,06,-23.0,-22.9"])
    == `line 2: min_c is "-22.9", but should be empty, or at most max_c`

  bad = each("-100.1", "60.1", "-20.55", "cold")
  expect mistake_in(["00,06,{bad},"]).starts_with("line 2: max_c is")
  expect mistake_in(["00,06,,{bad}"]).starts_with("line 2: min_c is")
  expect mistake_in(["00,06,60,-100"]) == "no mistake"
}

test "a repeat that agrees counts once" {
  expect parse_rows(["00,06,-3,-4", "06,09,,-5", "00,06,-3.0,-4", "00,06,,-4"])
    == parse_rows(["00,06,-3,-4", "06,09,,-5"])
}

test "periods of one thermometer can't overlap, but those of the two can" {
  other = each("03,09,-3", "03,06,-4", "04,06,-3", "04,05,-3", "05,07,-3")
  expect mistake_in(["03,06,-3,", "12,15,-3,", "{other},"])
    == "lines 2 and 4 give max_c for periods that overlap"

  as_minimum = "{other[..5]},{other[5..]}"
  expect mistake_in(["03,06,,-3", as_minimum])
    == "lines 2 and 3 give min_c for periods that overlap"
  expect mistake_in(["03,06,-3,", as_minimum]) == "no mistake"
}

test "an outage that touches a period voids only its own thermometer's cell, whatever it holds" {
  minute = each(60, 90, 120)
  shown = each("", "-50", "50", "-999", "ERR")
  out = Outage { instrument: :max_thermometer, from: minute, to: minute }
  expect parse_rows(["01,02,{shown},-4"], [out]) == MaxMin { minima: [hours(1, 2, -4)] }
  expect parse_rows(["01,02,-3,{shown}"], [Outage { ..out, instrument: :min_thermometer }])
    == MaxMin { maxima: [hours(1, 2, -3)] }
}

test "an outage of another instrument, or a minute away, voids nothing" {
  out = each(
    Outage { instrument: :thermometer, from: 0, to: none },
    Outage { instrument: :max_thermometer, from: 0, to: 59 },
    Outage { instrument: :min_thermometer, from: 121, to: none },
  )
  expect parse_rows(["01,02,-3,-4"], [out]) == parse_rows(["01,02,-3,-4"])
}

test "a reading that's void overlaps nothing" {
  out = Outage { instrument: :max_thermometer, from: 0, to: 0 }
  expect parse_rows(["00,06,-1,", "03,06,-3,"], [out]) == MaxMin { maxima: [hours(3, 6, -3)] }
}

test "a row's period is kept even if its cells are empty or void" {
  out = Outage { instrument: :max_thermometer, from: 0, to: 0 }
  expect parse_file(["03,06,,", "00,04,-1,"], [out])
    == MaxMin { periods: [Period { from: 180, to: 360 }, Period { from: 0, to: 240 }] }
}
