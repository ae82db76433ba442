// The wind table, the vector mean, and the rules for half-read winds.
import server/scenarios
import ../main { run_month, summary_of, with_tool }
import ./inputs {
  StationRules, days_from, eight_hour_gaps, hourly, july, rows, six_hourly, steady_july,
  three_hourly, write_log, write_outages, write_station,
}

test "the station's own limit says which winds may be written as calm" with scenarios {
  with_tool(() => {
    write_station(StationRules { calm_below_kt: 3 })
    write_log([steady_july(), "2026-07-01 01:00,,,CALM,2.9,,"])
    expect summary_of(july).line("calm") == "1 0.4"

    write_log([steady_july(), "2026-07-01 01:00,,,CALM,3,,"])
    expect run_month(july).exit_code == 1
  })
}

test "the wind table counts calm, variable and missing winds apart from north" with scenarios {
  with_tool(() => {
    extra = rows(july, [1], "01:00 02:00 03:00 04:00", wind: "CALM, VRB,3 ,25 360,40")
    write_log([steady_july(), extra])
    summary = summary_of(july)
    expect summary.line("N") == "0 0 0 1 1 0.3"
    expect summary.line("E") == "0 124 0 0 124 99.4"
    expect summary.line("calm") == "1 0.1"
    expect summary.line("variable") == "1 0 0 0 1 0.2"
    expect summary.line("missing") == "1"
  })
}

test "without a vane, the mean speed is given but nothing that needs a direction is"
    with scenarios {
  with_tool(() => {
    write_outages(["vane,2026-07-02 00:00,"])
    summary = summary_of(july)
    expect summary.line("Wind speed (kt)") == "12.0 - - 0 0"
    expect summary.line("E") == "0 4 0 0 4 -"
    expect summary.line("Vector mean wind:") == "withheld, as too many days are missing"
    expect summary.line("missing") == "120"
    expect summary.line("Counts").ends_with("is withheld: too many days are missing.")
  })
}

// This station allows any number of missing days, so the month's figures show which days count.
const lenient = StationRules {
  complete_day: eight_hour_gaps,
  complete_month: `{ "max_missing_days": 31, "max_missing_in_a_row": 31 }`,
}

const wind_columns: [Str] = ["Wind kt", "Vector mean", "Prevailing"]

test "a month of gales with no direction isn't called calm" with scenarios {
  (gale, outages): (Str, List<Text>) = each(("90,40", ["vane,2026-07-01 00:00,"]), (",40", []))
  with_tool(() => {
    write_station(lenient)
    write_log([rows(july, days_from(1, 31), three_hourly, wind: "CALM,0 {gale}")])
    write_outages(outages)
    summary = summary_of(july)
    expect summary.line("calm") == "124 -"
    expect summary.line("missing") == "124"
    expect summary.line("Vector mean wind:") == "withheld, as no day is complete"
    expect summary.line("Prevailing wind:") == "withheld, as no day is complete"
    expect summary.line("Wind speed (kt)") == "20.0 - - 0 0"
    expect summary.daily([31], wind_columns) == ["20.0 - -"]
  })
}

test "where half-read winds outnumber those from a sector, those have to make a complete day"
    with scenarios {
  with_tool(() => {
    write_station(lenient)
    write_log([
      rows(july, [1], three_hourly, wind: "CALM,0 ,15"),
      rows(july, [2], three_hourly, wind: "CALM,0"),
      rows(july, [3], three_hourly, wind: "CALM,0 90,16 CALM,0 ,16"),
      rows(july, [4], three_hourly, wind: "CALM,0 180,16 CALM,0 ,16 CALM,0 CALM,0 CALM,0 ,16"),
      rows(july, [5], hourly, wind: "270,10 ,10 ,10 ,10 ,10 ,10"),
      rows(july, [6], six_hourly, wind: "VRB,4"),
      rows(july, [6], "03:00", wind: ",4"),
      rows(july, [7], three_hourly, wind: "CALM,0 , CALM,0 CALM,0 CALM,0 CALM,0 CALM,0 CALM,0"),
    ])
    summary = summary_of(july)
    expect summary.daily(days_from(1, 7), wind_columns) == [
      "7.5 - -",
      "0.0 0.0 kt, no direction none",
      "8.0 4.0 kt from 090 E",
      "6.0 - -",
      "10.0 10.0 kt from 270 W",
      "4.0 - -",
      "0.0 0.0 kt, no direction none",
    ]

    expect ["S", "calm", "variable", "missing"].map(label => summary.line(label))
      == ["0 1 0 0 1 0.0", "28 68.8", "4 0 0 0 4 0.0", "30"]
    expect summary.line("Vector mean wind:") == "1.5 kt from 270"
    expect summary.line("Prevailing wind:") == "W, 25.0% of the time"
  })
}

test "a wind is half-read if it shows that the air moved, but lacks its speed or its direction"
    with scenarios {
  (wind, out, prevailing): (Str, Str, Str) = each(
    (",1", "", "-"),
    ("360,", "", "-"),
    ("VRB,", "", "-"),
    ("90,0", "anemometer", "-"),
    ("90,1", "vane", "-"),
    (",0.9", "", "none"),
    ("0,", "", "none"),
    ("90,", "vane", "none"),
    (",40", "anemometer", "none"),
    ("CALM,", "anemometer", "none"),
    ("90,40", "vane anemometer", "none"),
  )
  with_tool(() => {
    write_station(lenient)
    write_log([rows(july, [1], six_hourly, wind: "CALM,0"), rows(july, [1], "03:00", wind: wind)])
    write_outages(out.words().map(instrument => "{instrument},2026-07-01 03:00,2026-07-01 03:00"))
    expect summary_of(july).daily([1], ["Prevailing"]) == [prevailing]
  })
}

test "where directions with no speed outnumber the speeds that aren't calm, those have to make a complete day"
    with scenarios {
  with_tool(() => {
    write_station(lenient)
    write_log([
      rows(july, [1], three_hourly, wind: "CALM, 90,"),
      rows(july, [2], three_hourly, wind: "CALM,"),
      rows(july, [3], three_hourly, wind: "CALM,0 90,16 CALM,0 90, CALM,0 90,16 CALM,0 VRB,"),
      rows(july, [4], three_hourly, wind: "CALM,0 90,16 CALM,0 90, CALM,0 CALM,0 CALM,0 VRB,"),
      rows(july, [5], hourly, wind: "270,10 270, 270, 270, 270, 270,"),
    ])
    summary = summary_of(july)
    expect summary.daily(days_from(1, 5), wind_columns) == [
      "- - -",
      "0.0 0.0 kt, no direction none",
      "4.0 4.0 kt from 090 E",
      "- - -",
      "10.0 10.0 kt from 270 W",
    ]

    expect summary.line("Wind speed (kt)") == "4.7 - - 28 26"
    expect summary.line("Highest wind (kt)") == "16.0 2026-07-03 03:00 28"
    expect summary.line("Highest gust (kt)") == "- no readings 28"
    expect summary.line("Prevailing wind:") == "W, 33.3% of the time"
  })
}

test "any speed that isn't calm can make up for one that the anemometer's outage lost"
    with scenarios {
  (other, speed) = each((",0.9", "-"), (",1", "0.1"), ("VRB,8", "1.0"))
  with_tool(() => {
    write_station(lenient)
    write_log([
      rows(
        july,
        [1],
        three_hourly,
        wind: "CALM,0 90,40 CALM,0 CALM,0 CALM,0 {other} CALM,0 CALM,0",
      ),
    ])
    write_outages(["anemometer,2026-07-01 03:00,2026-07-01 03:00"])
    expect summary_of(july).daily([1], wind_columns) == ["{speed} - -"]
  })
}
