// The month's extremes, and the wind that can stand as the highest gust.
import server/scenarios
import ../main { summary_of, with_tool }
import ./inputs { july, rows, steady_july, write_log, write_outages, write_records }
import ./printed { days_missing_line, single_spaced, wind_as_gust_line }

test "extremes come from all of the month's readings, even on an incomplete day" with scenarios {
  with_tool(() => {
    write_log([
      steady_july(indoors: [10]),
      "2026-07-10 09:15,-2.5,951,90,60,75,",
      "2026-08-01 00:00,5,900,90,99,120,",
    ])
    summary = summary_of(july)
    expect summary.line("Highest temperature (C)") == "-2.5 2026-07-10 09:15 1"
    expect summary.line("Lowest temperature (C)") == "-23.0 2026-07-01 18:00 1"
    expect summary.line("Highest pressure (hPa)") == "990.0 2026-07-01 00:00 1"
    expect summary.line("Lowest pressure (hPa)") == "951.0 2026-07-10 09:15 1"
    expect summary.line("Highest wind (kt)") == "60.0 2026-07-10 09:15 1"
    expect summary.line("Highest gust (kt)") == "75.0 2026-07-10 09:15 1"
    expect summary.line("Where days are missing,") == "a greater extreme may have gone unseen."
  })
}

test "the extremes carry a caution just when some instrument missed a day" with scenarios {
  with_tool(() => {
    expect summary_of(july).line("Where days are missing,") == "no such line"

    write_outages(["barometer,2026-07-31 00:00,"])
    expect summary_of(july).line("Where days are missing,")
      == "a greater extreme may have gone unseen."
  })
}

const wind_records: List<Text> = ["highest_wind,74,2015-07", "highest_gust,96,2015-07"]

// `remarks` are all the lines below the extremes, and `record` is the gust's row of the records.
fn expect_gust(row: Str, remarks: List<Text>, record: Str?, past_records: [Text] = wind_records) {
  write_records(past_records)
  summary = summary_of(july)
  expect summary.line("Highest gust (kt)") == row
  expect summary.extremes_remarks() == remarks
  gust_records = summary.section("RECORDS").filter(line => line.starts_with("Highest gust (kt)"))
  expect gust_records.first().map(line => single_spaced(line))
    == record.map(words => "Highest gust (kt) {words}")
}

test "a wind above every logged gust stands as the highest gust, and can set its record"
    with scenarios {
  with_tool(() => {
    write_log([
      rows(july, [1], "00:00", wind: "120,25", gust: "38"),
      rows(july, [2], "00:00", wind: "120,100"),
    ])
    expect_gust(
      "100.0 2026-07-02 00:00 31",
      [wind_as_gust_line, days_missing_line],
      "100.0 NEW RECORD: beats 96.0 in 2015",
    )
  })
}

test "a wind that stands as the gust is pointed out even if no day is missing" with scenarios {
  with_tool(() => {
    write_log([
      steady_july(),
      rows(july, [4], "07:00", wind: "120,25", gust: "38"),
      rows(july, [20], "13:00", wind: "120,62"),
    ])
    expect_gust("62.0 2026-07-20 13:00 0", [wind_as_gust_line], "62.0 the record is 96.0 in 2015")
  })
}

test "a wind that stands as the gust has the time it was first read, and can tie" with scenarios {
  with_tool(() => {
    write_log([
      rows(july, [9], "06:00", wind: "120,80"),
      rows(july, [3], "06:00", wind: ",80"),
      rows(july, [1], "06:00", wind: ",", gust: "79.9"),
    ])
    expect_gust(
      "80.0 2026-07-03 06:00 31",
      [wind_as_gust_line, days_missing_line],
      "80.0 TIE: equals 80.0 in 2015",
      past_records: ["highest_gust,80,2015-07"],
    )
  })
}

test "a logged gust that equals the highest wind keeps its own time" with scenarios {
  with_tool(() => {
    write_log([
      rows(july, [1], "06:00", wind: "120,60"),
      rows(july, [5], "06:00", wind: "120,45", gust: "60"),
    ])
    expect_gust("60.0 2026-07-05 06:00 31", [days_missing_line], "60.0 the record is 96.0 in 2015")
  })
}

test "no wind stands as the gust in a month with no logged gust" with scenarios {
  with_tool(() => {
    write_log([
      rows("2026-06", [30], "18:00", wind: "120,25", gust: "38"),
      rows(july, [2], "00:00", wind: "120,100"),
    ])
    expect_gust("- no readings 31", [days_missing_line], none)
  })
}

test "no wind from an outage or from another month stands as the gust" with scenarios {
  with_tool(() => {
    write_log([
      rows(july, [1], "00:00", wind: "120,25", gust: "38"),
      rows(july, [2], "00:00", wind: "120,120"),
      rows(july, [3], "00:00", wind: "120,40"),
      rows("2026-08", [1], "00:00", wind: "120,110"),
    ])
    write_outages(["anemometer,2026-07-01 12:00,2026-07-02 00:00"])
    expect_gust(
      "40.0 2026-07-03 00:00 31",
      [wind_as_gust_line, days_missing_line],
      "40.0 the record is 96.0 in 2015",
    )
  })
}

// The ranges are narrow, so that winds and gusts often tie. A gust is `excess` above its wind.
type Few = Int where 0 <= it <= 3
data DrawnWind { speed: Few?, excess: Few? }
type DrawnWinds = List<DrawnWind> where it.size <= 31

test "a highest gust was really read, nothing read is above it, and a wind is called a wind" (
  drawn: DrawnWinds,
) with scenarios {
  // Each reading is kept as (value, time), in the words that the summary would use.
  var log = List<Text>(), winds = List<(Text, Text)>(), gusts = List<(Text, Text)>()
  for at, wind in drawn {
    when = "2026-07-{(at + 1).zero_pad(2)} 00:00"
    speed = wind.speed.map(knots => "{knots}.0")
    gust = wind.excess.map(excess => "{(wind.speed else 0) + excess}.0")
    if speed is some(value) { winds.push((value, when)) }
    if gust is some(value) { gusts.push((value, when)) }
    log.push("{when},,,,{speed else ""},{gust else ""},")
  }

  with_tool(() => {
    write_log(log)
    summary = summary_of(july)
    (value, rest) = summary.line("Highest gust (kt)").cut(' ')
    is_called_wind = summary.text.lines().has(wind_as_gust_line)
    expect (value == "-") == gusts.is_empty()
    expect is_called_wind == (value != "-" and not gusts.any(gust => gust.0 == value))
    if value == "-" { return }

    // Every value has one digit before its point, so they compare as text.
    expect (winds + gusts).all(reading => reading.0 <= value)
    source = if is_called_wind { winds } else { gusts }
    expect source.first_where(reading => reading.0 == value)?.1 == rest?.cut_last(' ').0
  })
}
