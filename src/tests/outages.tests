// Which outages are listed, and which days they leave missing.
import server/scenarios
import ../main { summary_of, with_tool }
import ./inputs { StationRules, july, write_max_min, write_outages, write_station }

test "an outage is listed, and leaves only its own instrument's days missing" with scenarios {
  with_tool(() => {
    write_outages(["thermometer,2026-06-01 00:00,2026-06-30 23:59", "barometer,2026-07-28 18:00,"])
    summary = summary_of(july)
    expect summary.line("Temperature (C)") == "-21.5 -23.0 +1.5 0 0"
    expect summary.line("Pressure (hPa)")
      == "withheld 985.0 - 4 4 too many days in a row are missing"
    expect summary.line("barometer") == "from 2026-07-28 18:00 and still out"
    expect summary.line("thermometer") == "no such line"
  })
}

test "an outage is listed if even a minute of it is in the month" with scenarios {
  (from, to, is_listed) = each(
    ("06-30 00:00", "06-30 23:59", false),
    ("06-30 00:00", "07-01 00:00", true),
    ("07-31 23:59", "08-02 00:00", true),
    ("08-01 00:00", "08-02 00:00", false),
  )
  with_tool(() => {
    write_outages(["vane,2026-{from},2026-{to}"])
    expect summary_of(july).line("vane")
      == if is_listed { "from 2026-{from} to 2026-{to}" } else { "no such line" }
  })
}

test "a thermometer's outage is listed if it touches one of the month's own periods"
    with scenarios {
  cells = each("1,", ",-25", ",")
  with_tool(() => {
    write_station(StationRules { max_min_slack_minutes: 540 })
    write_max_min([
      "2026-06-30 09:00,2026-07-01 09:00,-15,-25",
      "2026-07-31 09:00,2026-08-01 09:00,{cells}",
      "2026-08-01 09:00,2026-08-02 09:00,-15,-25",
    ])
    write_outages([
      "min_thermometer,2026-06-30 10:00,2026-06-30 11:00",
      "max_thermometer,2026-08-01 05:00,2026-08-01 06:00",
      "thermometer,2026-08-01 05:00,2026-08-01 06:00",
      "min_thermometer,2026-08-01 09:00,2026-08-01 10:00",
      "max_thermometer,2026-08-01 09:01,",
    ])
    summary = summary_of(july)
    expect summary.line("Highest temperature (C)") == "-20.0 2026-07-01 00:00 0"
    expect summary.text.cut_text("OUTAGES\n").1 == """
      max_thermometer  from 2026-08-01 05:00 to 2026-08-01 06:00
      min_thermometer  from 2026-08-01 09:00 to 2026-08-01 10:00

      """
  })
}

test "an outage that ends before the month is listed if it touches the month's first period"
    with scenarios {
  (to, is_listed) = each(("06-30 20:59", false), ("06-30 21:00", true))
  with_tool(() => {
    write_station(StationRules { max_min_slack_minutes: 540 })
    write_max_min(["2026-06-30 21:00,2026-07-01 21:00,-15,-25"])
    write_outages(["min_thermometer,2026-06-01 00:00,2026-{to}"])
    expect summary_of(july).line("min_thermometer")
      == if is_listed { "from 2026-06-01 00:00 to 2026-{to}" } else { "no such line" }
  })
}
