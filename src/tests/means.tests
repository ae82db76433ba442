// Daily values, monthly means and departures.
import server/scenarios
import ../main { summary_of, with_tool }
import ./inputs { july, steady_july, write_log }

test "a complete month has daily values, means and departures" with scenarios {
  with_tool(() => {
    summary = summary_of(july)
    expect summary.line("Test Base:") == "climate summary for July 2026"
    expect summary.line("Temperature (C)") == "-21.5 -23.0 +1.5 0 0"
    expect summary.line("Daily maximum (C)") == "-20.0 -19.9 -0.1 0 0"
    expect summary.line("Daily minimum (C)") == "-23.0 -23.0 0.0 0 0"
    expect summary.line("Pressure (hPa)") == "990.0 985.0 +5.0 0 0"
    expect summary.line("Wind speed (kt)") == "12.0 - - 0 0"
    expect summary.line("Vector mean wind:") == "12.0 kt from 090"
    expect summary.line("31") == "-21.5 -23.0 -20.0 990.0 12.0 12.0 kt from 090 E no"
  })
}

test "a withheld mean says why, and has no departure" with scenarios {
  with_tool(() => {
    write_log([steady_july(indoors: [10, 11, 12, 13])])
    expect summary_of(july).line("Temperature (C)")
      == "withheld -23.0 - 4 4 too many days in a row are missing"
    expect summary_of(july).line("10") == "- - - - - - - unknown"

    write_log([steady_july(indoors: [1, 3, 5, 7, 9, 31])])
    expect summary_of(july).line("Temperature (C)")
      == "withheld -23.0 - 6 1 too many days are missing"
  })
}

test "a month with no observations still gets a summary" with scenarios {
  with_tool(() => {
    summary = summary_of("2028-02")
    expect summary.line("Temperature (C)") == "withheld - - 29 29 no day is complete"
    expect summary.line("Highest gust (kt)") == "- no readings 29"
    expect summary.line("Prevailing wind:") == "withheld, as no day is complete"
  })
}
