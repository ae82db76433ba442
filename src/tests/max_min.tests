// What the maximum and minimum thermometers add to a day, and to the month.
import server/scenarios
import ../main { summary_of, with_tool }
import ../measures { Tenths }
import ./inputs {
  StationRules, days_from, february, july, july_records, petrel_point, rows, six_hourly, write_log,
  write_max_min, write_outages, write_records, write_station,
}
import ./printed { days_missing_line, wind_as_gust_line }

const temperature_columns: [Str] = ["Mean C", "Min C", "Max C"]

// A day's temperatures, six hours apart.
const mild = "-22 -20 -18 -20"

// Returns the period of 24 hours that begins `at` that time on a day of February.
fn from_february(day: Int, at: Str) -> Text {
  next = if day == 28 { "03-01" } else { "02-{(day + 1).zero_pad(2)}" }
  "2026-02-{day.zero_pad(2)} {at},2026-{next} {at}"
}

test "with enough slack, a period from 09:00 to 09:00 gives its first day's extremes"
    with scenarios {
  with_tool(() => {
    days = days_from(1, 28)
    periods = days.map(
      day => "{from_february(day, "09:00")}," + match day {
        10 => "-4.2,-23"
        20 => "-18.5,-23"
        28 => "-17,-30"
        else => "-17,-23"
      }
    )
    write_station(StationRules { max_min_slack_minutes: 540 })
    write_max_min(periods + ["2026-01-31 09:00,2026-02-01 09:00,-1,-40"])
    write_log([rows(february, days, six_hourly, temperature: mild)])
    summary = summary_of(february)
    expect summary.daily([1, 10, 11, 20, 28], temperature_columns) == [
      "-20.0 -23.0 -17.0", "-20.0 -23.0 -4.2", "-20.0 -23.0 -17.0", "-20.0 -23.0 -18.0",
      "-20.0 -30.0 -17.0",
    ]

    expect summary.line("Daily maximum (C)") == "-16.6 - - 0 0"
    expect summary.line("Daily minimum (C)") == "-23.3 - - 0 0"
    expect summary.line("Highest temperature (C)") == "-4.2 2026-02-11 09:00 0"
    expect summary.line("Lowest temperature (C)") == "-30.0 2026-03-01 09:00 0"
    expect summary.text.contains("""
      and 3 in a row.
      Days covered by the maximum thermometer: 28, and by the minimum: 28.

      EXTREMES
      """)
  })
}

test "a day has extremes if it's covered or complete, and so may have them without a mean"
    with scenarios {
  with_tool(() => {
    write_log([
      rows(july, [10, 11, 18], six_hourly, temperature: mild),
      "2026-07-12 03:00,-15,,,60,,",
      "2026-07-15 06:00,-26,,,20,35,",
      "2026-07-16 06:00,-19,,,,,",
    ])
    write_max_min([
      "2026-07-10 00:00,2026-07-11 00:00,-17.5,-22.4",
      "2026-07-11 00:00,2026-07-11 12:00,-16.0,-23.0",
      "2026-07-12 00:00,2026-07-15 00:00,-6.8,-25.0",
      "2026-07-15 00:00,2026-07-15 12:00,-20.0,-26.0",
      "2026-07-15 12:00,2026-07-16 00:00,-19.0,-25.5",
      "2026-07-16 00:00,2026-07-16 23:59,-6.8,-24.0",
      "2026-07-18 00:00,2026-07-19 00:01,-10.0,-25.0",
      "2026-07-10 00:00,2026-07-11 00:00,-17.5,-22.4",
    ])
    summary = summary_of(july)
    expect summary.daily([10, 11, 12, 15, 16, 18], temperature_columns) == [
      "-20.0 -22.4 -17.5", "-20.0 -23.0 -16.0", "- - -", "- -26.0 -19.0", "- - -",
      "-20.0 -22.0 -18.0",
    ]

    expect summary.line("Temperature (C)").starts_with("withheld -23.0 - 28 13")
    expect summary.line("Daily maximum (C)").starts_with("withheld -19.9 - 27 13")
    expect summary.line("Days covered") == "by the maximum thermometer: 2, and by the minimum: 2."
    expect summary.line("Highest temperature (C)") == "-6.8 2026-07-15 00:00 27"
    expect summary.line("Lowest temperature (C)") == "-26.0 2026-07-15 06:00 27"
    expect summary.extremes_remarks() == [
      wind_as_gust_line,
      "The maximum thermometer gave the highest temperature, between 2026-07-12 00:00 and 2026-07-15 00:00.",
      days_missing_line,
    ]
  })
}

test "a covered day takes in its ordinary readings, however few" with scenarios {
  with_tool(() => {
    write_log(["2026-07-10 03:00,-5,,,,,"])
    write_station(StationRules { max_min_slack_minutes: 540 })
    write_max_min(["2026-07-10 09:00,2026-07-11 09:00,-17,-23"])
    expect summary_of(july).daily([10], temperature_columns) == ["- -23.0 -5.0"]
  })
}

test "thermometers that disagree can put a minimum above a maximum" with scenarios {
  with_tool(() => {
    write_log([])
    write_max_min([
      "2026-07-10 00:00,2026-07-11 00:00,-20,",
      "2026-07-10 00:00,2026-07-11 00:00,,-18",
    ])
    summary = summary_of(july)
    expect summary.daily([10], temperature_columns) == ["- -18.0 -20.0"]
    expect summary.line("Highest temperature (C)") == "-20.0 2026-07-11 00:00 30"
    expect summary.line("Lowest temperature (C)") == "-18.0 2026-07-11 00:00 30"
  })
}

test "covered days give the month's extremes, even where their thermometers disagree"
    with scenarios {
  with_tool(() => {
    write_station(StationRules { ..petrel_point, max_min_slack_minutes: 540 })
    write_log(["2026-07-10 03:00,-5,,,,,"])
    write_max_min([
      "2026-07-10 09:00,2026-07-11 09:00,-17,-23",
      "2026-07-20 09:00,2026-07-21 09:00,-20,",
      "2026-07-20 09:00,2026-07-21 09:00,,-18",
    ])
    summary = summary_of(july)
    expect summary.daily([10, 20], temperature_columns) == ["- -23.0 -5.0", "- -18.0 -20.0"]
    expect summary.line("Daily maximum (C)") == "withheld -19.9 - 29 11 too many days are missing"
    expect summary.line("Days covered") == "by the maximum thermometer: 2, and by the minimum: 2."
    expect summary.text.contains("""
      EXTREMES
                               Value  First read        Days missing
      Highest temperature (C)   -5.0  2026-07-10 03:00            29
      Lowest temperature (C)   -23.0  2026-07-11 09:00            29
      Highest pressure (hPa)       -  no readings                 31
      Lowest pressure (hPa)        -  no readings                 31
      Highest wind (kt)            -  no readings                 31
      Highest gust (kt)            -  no readings                 31
      The minimum thermometer gave the lowest temperature, between 2026-07-10 09:00 and 2026-07-11 09:00.
      Where days are missing, a greater extreme may have gone unseen.
      """)
  })
}

test "each thermometer has its own periods, outages and missing days" with scenarios {
  with_tool(() => {
    maxima = List.filled_by(28, at => "{from_february(at + 1, "00:00")},{Tenths.units(-101 - at)},")
    minima = List.filled_by(28, at => "{from_february(at + 1, "12:00")},,{Tenths.units(-201 - at)}")
    periods = maxima.map(period => period.replace("-10.1", "broken")) + minima
    write_station(StationRules { max_min_slack_minutes: 720 })
    write_max_min(periods)
    write_log([])
    write_outages([
      "thermometer,2026-02-01 00:00,",
      "max_thermometer,2026-02-02 00:00,2026-02-02 00:00",
      "min_thermometer,2026-02-25 13:00,",
    ])
    summary = summary_of(february)
    expect summary.daily([2, 3, 24, 25], temperature_columns)
      == ["- -20.2 -", "- -20.3 -10.3", "- -22.4 -12.4", "- - -12.5"]

    expect summary.line("Daily maximum (C)") == "-11.6 - - 2 2"
    expect summary.line("Daily minimum (C)")
      == "withheld - - 4 4 too many days in a row are missing"
    expect summary.line("Days covered") == "by the maximum thermometer: 26, and by the minimum: 24."
    expect summary.line("Highest temperature (C)") == "-10.3 2026-02-04 00:00 2"
    expect summary.line("Lowest temperature (C)") == "-22.4 2026-02-25 12:00 4"
    expect summary.line("min_thermometer") == "from 2026-02-25 13:00 and still out"
  })
}

test "a file with no periods adds only the count of days covered" with scenarios {
  with_tool(() => {
    without = summary_of(july).text
    write_max_min([])
    line = "Days covered by the maximum thermometer: 0, and by the minimum: 0.\n"
    expect summary_of(july).text == without.replace("\nEXTREMES", "{line}\nEXTREMES")
  })
}

test "a period that belongs to the month can give its extreme, and set a record" with scenarios {
  with_tool(() => {
    mean_without = summary_of(july).line("Temperature (C)")
    write_records(july_records)
    write_station(StationRules { max_min_slack_minutes: 540 })
    write_max_min([
      "2026-06-30 09:00,2026-07-01 09:00,-1,-40",
      "2026-07-12 09:00,2026-07-15 09:00,-6.8,-22",
      "2026-07-31 09:00,2026-08-01 09:00,-17,-30",
    ])
    summary = summary_of(july)
    expect summary.line("Highest temperature (C)") == "-6.8 2026-07-15 09:00 0"
    expect summary.line("Lowest temperature (C)") == "-30.0 2026-08-01 09:00 0"
    expect summary.line("Temperature (C)") == mean_without
    expect summary.extremes_remarks() == [
      "The maximum thermometer gave the highest temperature, between 2026-07-12 09:00 and 2026-07-15 09:00.",
      "The minimum thermometer gave the lowest temperature, between 2026-07-31 09:00 and 2026-08-01 09:00. As a record, its date is 2026-07.",
    ]

    expect summary.text.contains("""
      Highest temperature (C)   -6.8  NEW RECORD: beats -20.1 in 1990
      Lowest temperature (C)   -30.0  NEW RECORD: beats -23.0 in 1991
      """)
  })
}

test "an extreme that was read after the month ended says which date its record takes"
    with scenarios {
  (month, from, to, sentence) = each(
    ("2026-07", "2026-07-31 09:00", "2026-08-01 09:00", " As a record, its date is 2026-07."),
    ("2026-12", "2026-12-31 00:00", "2027-01-01 00:00", " As a record, its date is 2026-12."),
    ("2026-07", "2026-07-31 00:00", "2026-07-31 23:59", ""),
    ("2026-07", "2026-06-30 21:00", "2026-07-01 21:00", ""),
  )
  with_tool(() => {
    write_station(StationRules { max_min_slack_minutes: 540 })
    write_max_min(["{from},{to},-2.5,-40"])
    summary = summary_of(month)
    expect summary.line("The maximum thermometer")
      == "gave the highest temperature, between {from} and {to}.{sentence}"
    expect summary.line("The minimum thermometer")
      == "gave the lowest temperature, between {from} and {to}.{sentence}"
  })
}

test "among equal extremes, an ordinary reading is shown first, then the earliest period"
    with scenarios {
  with_tool(() => {
    write_max_min([
      "2026-07-20 00:00,2026-07-21 00:00,-9,-23",
      "2026-07-01 00:00,2026-07-01 06:00,-9,-23",
    ])
    summary = summary_of(july)
    expect summary.line("Highest temperature (C)") == "-9.0 2026-07-01 06:00 0"
    expect summary.line("Lowest temperature (C)") == "-23.0 2026-07-01 18:00 0"
    expect summary.extremes_remarks() == [
      "The maximum thermometer gave the highest temperature, between 2026-07-01 00:00 and 2026-07-01 06:00.",
    ]
  })
}

test "a period of no month isn't counted, and is pointed out if it goes beyond the extreme"
    with scenarios {
  with_tool(() => {
    write_station(StationRules { max_min_slack_minutes: 60 })
    write_max_min([
      "2026-07-30 00:00,2026-08-02 00:00,-4.5,-35.0",
      "2026-07-04 01:00,2026-07-05 01:01,-11.0,-21.5",
      "2026-07-03 01:00,2026-07-04 01:00,-12.0,-21.0",
      "2026-07-02 00:00,2026-07-03 01:00,-10.0,-22.5",
      "2026-06-30 22:59,2026-07-02 00:00,-3.0,-22.5",
    ])
    write_log([rows(july, [15], six_hourly, temperature: mild)])
    summary = summary_of(july)
    expect summary.line("Highest temperature (C)") == "-10.0 2026-07-03 01:00 28"
    expect summary.line("Lowest temperature (C)") == "-22.5 2026-07-03 01:00 28"
    expect summary.daily([1, 2, 3, 4, 31], temperature_columns)
      == ["- - -", "- -22.5 -10.0", "- -21.0 -12.0", "- - -", "- - -"]
    expect summary.extremes_remarks() == [
      "The maximum thermometer gave the highest temperature, between 2026-07-02 00:00 and 2026-07-03 01:00.",
      "A maximum of -3.0, between 2026-06-30 22:59 and 2026-07-02 00:00, may be another month's and isn't counted.",
      "A maximum of -4.5, between 2026-07-30 00:00 and 2026-08-02 00:00, may be another month's and isn't counted.",
      "The minimum thermometer gave the lowest temperature, between 2026-07-02 00:00 and 2026-07-03 01:00.",
      "A minimum of -35.0, between 2026-07-30 00:00 and 2026-08-02 00:00, may be another month's and isn't counted.",
      days_missing_line,
    ]
  })
}

test "a period of no month is pointed out where there's no extreme, but not if it only touches the month"
    with scenarios {
  with_tool(() => {
    write_log([])
    write_max_min([
      "2026-05-30 00:00,2026-07-01 00:00,-1,-2",
      "2026-07-31 23:59,2026-08-02 00:00,-3,",
      "2026-08-01 00:00,2026-09-02 00:00,,-4",
    ])
    summary = summary_of(july)
    expect summary.line("Highest temperature (C)") == "- no readings 31"
    expect summary.extremes_remarks() == [
      "A maximum of -3.0, between 2026-07-31 23:59 and 2026-08-02 00:00, may be another month's and isn't counted.",
      days_missing_line,
    ]
  })
}
