// Daily values, monthly means and departures.
import server/scenarios
import ../main { summary_of, with_tool }
import ./inputs {
  StationRules, days_from, july, petrel_point, rows, six_hourly, steady_july, write_log,
  write_records, write_station,
}

test "a complete month has daily values, means and departures" with scenarios {
  with_tool(() => {
    summary = summary_of(july)
    expect summary.line("Test Base:") == "climate summary for July 2026"
    expect summary.line("Temperature (C)") == "-21.5 -23.0 +1.5 0 0"
    expect summary.line("Daily maximum (C)") == "-20.0 -19.9 -0.1 0 0"
    expect summary.line("Daily minimum (C)") == "-23.0 -23.0 0.0 0 0"
    expect summary.line("Pressure (hPa)") == "990.0 985.0 +5.0 0 0"
    expect summary.line("Wind speed (kt)") == "12.0 - - 0 0"
    expect summary.line("Vector mean wind:") == "12.0 kt from 090"
    expect summary.line("31") == "-21.5 -23.0 -20.0 990.0 12.0 12.0 kt from 090 E no"
  })
}

test "a withheld mean says why, and has no departure" with scenarios {
  with_tool(() => {
    write_log([steady_july(indoors: [10, 11, 12, 13])])
    expect summary_of(july).line("Temperature (C)")
      == "withheld -23.0 - 4 4 too many days in a row are missing"
    expect summary_of(july).line("10") == "- - - - - - - unknown"

    write_log([steady_july(indoors: [1, 3, 5, 7, 9, 31])])
    expect summary_of(july).line("Temperature (C)")
      == "withheld -23.0 - 6 1 too many days are missing"
  })
}

test "a month with no observations still gets a summary" with scenarios {
  with_tool(() => {
    summary = summary_of("2028-02")
    expect summary.line("Temperature (C)") == "withheld - - 29 29 no day is complete"
    expect summary.line("Highest gust (kt)") == "- no readings 29"
    expect summary.line("Prevailing wind:") == "withheld, as no day is complete"
  })
}

test "a leap February's means are rounded before they meet its own normals and records"
    with scenarios {
  normals = """
    [
      \{ "month": 2, "temperature_c": -10.3, "daily_maximum_c": -11, "daily_minimum_c": -9.9, "wind_kt": 12.5 },
      \{ "month": 3, "pressure_hpa": 985 }
    ]
    """
  with_tool(() => {
    write_station(StationRules { ..petrel_point, normals })
    write_log([
      rows(
        "2028-02",
        days_from(1, 29),
        six_hourly,
        temperature: "-10.2 -10.3",
        wind: "350,10 10,10",
      ),
    ])
    write_records([
      "warmest_month,-10.3,2004-02", "warmest_month,-10.3,1996-02", "warmest_month,-12,1990-02",
      "warmest_month,-5,2028-02", "warmest_month,-5,2029-02", "warmest_month,-5,2001-03",
      "coldest_month,-10.2,2010-02",
    ])
    summary = summary_of("2028-02")
    expect summary.text.contains("""
      MONTHLY MEANS
                          Mean  Normal  Departure  Days missing  In a row
      Temperature (C)    -10.3   -10.3        0.0             0         0
      Daily maximum (C)  -10.2   -11.0       +0.8             0         0
      Daily minimum (C)  -10.3    -9.9       -0.4             0         0
      Pressure (hPa)     990.0       -          -             0         0
      Wind speed (kt)     10.0    12.5       -2.5             0         0
      A mean allows 5 missing days, and 3 in a row.
      """)

    expect summary.text.contains("""
      RECORDS FOR FEBRUARY
      Highest temperature (C)  -10.2  no earlier record was given
      Lowest temperature (C)   -10.3  no earlier record was given
      Highest pressure (hPa)   990.0  no earlier record was given
      Lowest pressure (hPa)    990.0  no earlier record was given
      Highest wind (kt)         10.0  no earlier record was given
      Warmest month (C)        -10.3  TIE: equals -10.3 in 1996
      Coldest month (C)        -10.3  NEW RECORD: beats -10.2 in 2010
      """)

    expect summary.line("Vector mean wind:") == "9.8 kt from 360"
    expect summary.line("Prevailing wind:") == "N, 100.0% of the time"
    expect summary.line("29") == "-10.3 -10.3 -10.2 990.0 10.0 9.8 kt from 360 N no"
  })
}

test "each element has its own missing days, which may just meet the limits or just pass one"
    with scenarios {
  normals = `[{ "month": 7, "temperature_c": -23.4, "pressure_hpa": 986.2, "wind_kt": 13.5 }]`
  with_tool(() => {
    write_station(StationRules { ..petrel_point, normals })
    write_log(
      days_from(1, 31).map(
        day => rows(
          july,
          [day],
          six_hourly,
          temperature: if day is 1..=3 | 10 | 31 { "" } else { "-20" },
          pressure: if day is 1 | 3 | 5 | 7 | 9 | 11 { "" } else { "990" },
          wind: if day is 20..=23 { "," } else { "90,10" },
        )
      )
    )
    summary = summary_of(july)
    expect summary.text.contains("""
      MONTHLY MEANS
                             Mean  Normal  Departure  Days missing  In a row
      Temperature (C)       -20.0   -23.4       +3.4             5         3
      Daily maximum (C)     -20.0       -          -             5         3
      Daily minimum (C)     -20.0       -          -             5         3
      Pressure (hPa)     withheld   986.2          -             6         1  too many days are missing
      Wind speed (kt)    withheld    13.5          -             4         4  too many days in a row are missing
      A mean allows 5 missing days, and 3 in a row.
      """)

    expect summary.text.contains("""
      EXTREMES
                               Value  First read        Days missing
      Highest temperature (C)  -20.0  2026-07-04 00:00             5
      Lowest temperature (C)   -20.0  2026-07-04 00:00             5
      Highest pressure (hPa)   990.0  2026-07-02 00:00             6
      Lowest pressure (hPa)    990.0  2026-07-02 00:00             6
      Highest wind (kt)         10.0  2026-07-01 00:00             4
      Highest gust (kt)            -  no readings                  4
      Where days are missing, a greater extreme may have gone unseen.
      """)

    expect summary.line("Vector mean wind:") == "withheld, as too many days in a row are missing"
    expect summary.line("Prevailing wind:") == "withheld, as too many days in a row are missing"
    expect summary.section("BLIZZARDS") == ["0 days."]
  })
}
