import ./measures { Tenths }

// Each row may leave off its last cells, which are then empty.
fn parse_rows(rows: Str, outages: [Outage] = []) -> List<Observation> {
  filled = rows.lines().map(row => row + ",".repeat(columns.size - 1 - row.count(",")))
  parse("{columns.join(",")}\n{filled.join("\n")}", outages, 1)
}

fn mistake_in(rows: Str) -> Text {
  _ = parse_rows(rows) catch e { return e.message }
  "no mistake"
}

test "rows are put in order, and an empty cell is a missing reading" {
  expect parse_rows("1970-01-01 06:00,-20.5,\n,,\n1970-01-01 00:10, ,987\n")
    == [Observation { time: 10, pressure: 987 }, Observation { time: 360, temperature: -20.5 }]
}

test "columns are found by name, and others are ignored" {
  expect parse(
    "remarks, Pressure_hPa,time,temperature_c,wind_kt,wind_dir,gust_kt,visibility_m\r\n"
      + "\"cold, clear\",990,1970-01-01 00:00,-3,,,,",
    [],
    1,
  ) == [Observation { time: 0, temperature: -3, pressure: 990 }]
}

test "a missing column is refused" {
  expect parse("time,temprature_c,pressure_hpa\n", [], 1) fails Mistake {
    message: "the first line has no column called temperature_c",
  }

  expect parse("", [], 1) fails Mistake { .. }
}

test "a repeated row counts once, and rows that disagree are refused" {
  expect parse_rows("1970-01-01 00:00,-3,\n1970-01-01 00:00,-3.0,\n").size == 1
  expect mistake_in("1970-01-01 00:00,-3,\n1970-01-01 01:00,-3,\n1970-01-01 00:00,-4,\n")
    == "lines 2 and 4 give different readings for the same time"
}

test "a temperature that can't be right is refused" {
  text = each("-999", "-100.1", "60.1", "-20.55", "cold")
  expect mistake_in("1970-01-01 00:00,{text},\n")
    == "line 2: temperature_c is \"{text}\", but should be from -100 to 60, with at most "
      + "one decimal place"
}

test "each number may reach the limits in README.md, but not pass them" {
  (commas, low, high): (Int, Tenths, Tenths) =
    each((1, -100, 60), (2, 300, 1100), (4, 0, 250), (5, 0, 250))
  row = "1970-01-01 00:00" + ",".repeat(commas)
  for number in [low, high] { expect mistake_in("{row}{number}") == "no mistake" }
  for number in [low - 0.1, high + 0.1] {
    expect mistake_in("{row}{number}").starts_with("line 2: {columns[commas]} is")
  }
}

test "a bad time or a short row is refused" {
  expect mistake_in("noon,,\n")
    == "line 2: time is \"noon\", but should be a time such as 2026-07-01 06:00"
  expect parse("{columns.join(",")}\n1970-01-01 00:00,-3\n", [], 1) fails Mistake {
    message: "line 2: a row has a different number of cells than the header",
  }
}

test "what an instrument logs during an outage is dropped, even if it's nonsense" {
  outage = Outage { instrument: :thermometer, from: 0, to: 60 }
  expect parse_rows("1970-01-01 01:00,{each("-5", "-999", "ERR")},990\n1970-01-01 01:01,-6,991", [
    outage,
  ])
    == [
      Observation { time: 60, pressure: 990 },
      Observation { time: 61, temperature: -6, pressure: 991 },
    ]
}

test "an outage drops its own instrument's cells, whatever they hold, and no others" {
  instrument = each(outages.Instrument.all)
  shown = each("", "0", "25", "-999", "ERR", "CALM", "VRB")
  all = Observation {
    time: 0,
    temperature: -5,
    pressure: 990,
    direction: :degrees(90),
    speed: 10,
    gust: 15,
    visibility: 50,
  }

  (cells, left): (Text, Observation) = match instrument {
    :thermometer => ("{shown},990,90,10,15,50", Observation { ..all, temperature: none })
    :barometer => ("-5,{shown},90,10,15,50", Observation { ..all, pressure: none })
    :vane => ("-5,990,{shown},10,15,50", Observation { ..all, direction: none })
    :anemometer => ("-5,990,90,{shown},{shown},50", Observation { ..all, speed: none, gust: none })
    :visibility => ("-5,990,90,10,15,{shown}", Observation { ..all, visibility: none })
    :max_thermometer | :min_thermometer => ("-5,990,90,10,15,50", all)
  }

  expect parse_rows("1970-01-01 00:00,{cells}", [Outage { instrument, from: 0, to: 0 }]) == [left]
}

// `cells` are the direction, the speed and the gust.
fn wind_in(cells: Str, out: [outages.Instrument] = []) -> wind.Wind {
  broken = out.map(instrument => Outage { instrument, from: 0, to: none })
  observation = parse_rows("1970-01-01 00:00,,,{cells}", broken)[0]
  wind.classify(observation.direction, observation.speed, 1)
}

test "each way of writing a wind" {
  expect wind_in("360,10") == :from(360, 10)
  expect wind_in("005,10.5,14") == :from(5, 10.5)
  expect wind_in("vrb,3") == :variable(3)
  expect wind_in(each("CALM,", "calm,0", "0,0", "000,0.5", ",0", "360,0")) == :calm
  expect wind_in(each(",", "0,", ",10", "360,", "VRB,")) == :missing
}

test "a direction of 0 beside a real wind is refused, and isn't taken for north" {
  expect mistake_in("1970-01-01 00:00,,,0,1")
    == `line 2: wind_dir is "0", but should be a direction for a wind of 1.0 kt `
      + "(0 is calm, and north is 360)"
}

test "a wind that can't be right is refused" {
  cells = each("CALM,15", "361,10", "999,10", "-10,10", "N,10", "90,-1", "90,999", "90,20,19.9")
  expect wind_in(cells) fails Mistake { .. }
}

test "a wind is missing if either instrument is out, unless the anemometer shows a calm" {
  expect wind_in(each("360,10", "0,10", "CALM,"), [each(:vane, :anemometer)]) == :missing
  expect wind_in("360,0", [:anemometer]) == :missing
  expect wind_in("360,0", [:vane]) == :calm
}

test "visibility is in whole meters" {
  expect parse_rows("1970-01-01 00:00,,,,,,50")[0].visibility == 50
  expect parse_rows("1970-01-01 00:00,,,,,,{each("-1", "0.5", "far")}") fails Mistake { .. }
}
