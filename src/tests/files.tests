// Which files are accepted or refused, and what the command then says.
import server/scenarios { CommandResult, write_file }
import ../main { run_month, summary_of, with_tool }
import ./inputs {
  StationRules, july, petrel_point, write_log, write_max_min, write_outages, write_station,
}

test "a mistake in a file is named, and nothing is printed" with scenarios {
  with_tool(() => {
    write_file("log.csv", "time\n")
    expect run_month(july) == CommandResult {
      exit_code: 1,
      stderr: "weather-summary: log.csv: the first line has no column called temperature_c\n",
    }
  })
}

test "a spreadsheet's log is read in any order, with its remarks, empty rows and repeats"
    with scenarios {
  lines = [
    `Remarks,Wind_kt,Wind_dir,Time,Temperature_C,Pressure_hPa,Visibility_m,Gust_kt`,
    `"cold, clear",1,180,2026-07-05T21:00,-24,ERR,9000,`,
    `"cold, clear",0.9,180,2026-07-05T18:00,-24,990,9000,`,
    `"cold, clear",34,180,2026-07-05T15:00,-24,990,9000,`,
    `"cold, clear",33.9,180,2026-07-05T12:00,-24,990,9000,`,
    `"cold, clear",22,180,2026-07-05T09:00,-20,990,9000,`,
    `"cold, clear",21.9,180,2026-07-05T06:00,-20,990,9000,`,
    `"cold, clear",11,180,2026-07-05T03:00,-20,990,9000,`,
    `"cold, clear",10.9,180,2026-07-05T00:00,-20,990,9000,`,
    `,,,,,,,`,
    `again,11.0,180,2026-07-05 03:00,-20.0,990.0,9000,`,
  ]
  with_tool(() => {
    write_station(petrel_point)
    write_file("log.csv", lines.map(line => "{line}\r\n").join(""))
    write_outages(["barometer,2026-07-05 21:00,2026-07-05 21:00"])
    summary = summary_of(july)
    expect summary.line("8") == "observations"
    expect summary.line("5") == "-22.0 -24.0 -20.0 990.0 17.0 16.8 kt from 180 S no"
    expect ["S", "calm", "missing"].map(label => summary.line(label)) == ["2 2 2 1 7 -", "1 -", "0"]
    expect summary.line("Highest wind (kt)") == "34.0 2026-07-05 15:00 30"
    expect summary.line("barometer") == "from 2026-07-05 21:00 to 2026-07-05 21:00"
  })
}

test "rows that disagree about one time are refused" with scenarios {
  with_tool(() => {
    write_log([
      "2026-07-01 00:00,-20,990,90,10,,9000",
      "2026-07-01 06:00,-20,990,90,10,,9000",
      "2026-07-01 00:00,-20.1,990,90,10,,9000",
    ])
    expect run_month(july) == CommandResult {
      exit_code: 1,
      stderr: "weather-summary: log.csv: lines 2 and 4 give different readings for the same time\n",
    }
  })
}

test "a mistake in another month's observations stops the run" with scenarios {
  with_tool(() => {
    write_log(["2026-07-01 00:00,-20,990,90,10,,9000", "2026-03-01 00:00,-20,990,0,1,,9000"])
    ran = run_month(july)
    expect (ran.exit_code, ran.stdout) == (1, "")
    expect ran.stderr.starts_with(`weather-summary: log.csv: line 3: wind_dir is "0"`)
  })
}

test "a mistake in any month of the max-min file is named, and nothing is printed" with scenarios {
  (period, message) = each(
    (
      "2026-07-01 23:59,2026-07-03 00:00,-16.0,",
      "lines 2 and 3 give max_c for periods that overlap",
    ),
    (
      "2026-03-01 00:00,2026-03-02 00:00,-23.0,-22.9",
      `line 3: min_c is "-22.9", but should be empty, or at most max_c`,
    ),
    (
      "2026-07-05 09:00,2026-07-05 09:00,-17.0,-23.0",
      `line 3: to is "2026-07-05 09:00", but should be later than from`,
    ),
  )
  with_tool(() => {
    write_max_min(["2026-07-01 00:00,2026-07-02 00:00,-17.0,-23.0", period])
    expect run_month(july)
      == CommandResult { exit_code: 1, stderr: "weather-summary: max-min.csv: {message}\n" }
  })
}

test "ditto marks that would swallow a row are refused" with scenarios {
  with_tool(() => {
    write_file(
      "log.csv",
      """
        time,temperature_c,pressure_hpa,wind_dir,wind_kt,gust_kt,visibility_m,remarks
        2026-07-01 00:00,-20,990,90,10,,9000,drift
        2026-07-01 06:00,-21,990,90,10,,9000,"
        2026-07-01 12:00,-45,990,90,10,,9000,"
        """,
    )
    expect run_month(july) == CommandResult {
      exit_code: 1,
      stderr: "weather-summary: log.csv: line 3: a quote that's left open takes in the next row\n",
    }
  })
}

test "ditto marks are refused where a row's date is only a month" with scenarios {
  with_tool(() => {
    write_file(
      "records.csv",
      """
        record,value,date,note
        warmest_month,-16.8,2007-07,"
        coldest_month,-24.1,2011-07,"
        """,
    )
    expect run_month(july) == CommandResult {
      exit_code: 1,
      stderr: "weather-summary: records.csv: line 2: a quote that's left open takes in the next row\n",
    }
  })
}

test "a span of hours in a remark isn't taken for a row's date" with scenarios {
  hours = each("0900-1200", "0600-0900", "1000-1100")
  with_tool(() => {
    write_file(
      "outages.csv",
      """
        instrument,from,to,note
        vane,2026-07-15 03:00,2026-07-15 20:00,"Iced, stuck, freed by hand
        {hours} still stiff, so left out"
        """,
    )
    write_file(
      "log.csv",
      """
        time,temperature_c,pressure_hpa,wind_dir,wind_kt,gust_kt,visibility_m,remarks
        2026-07-01 00:00,-20,990,90,10,,9000,"drift, fog, rime, snow,
        {hours} halo, parhelia, pillar, arc"
        """,
    )
    summary = summary_of(july)
    expect summary.line("vane") == "from 2026-07-15 03:00 to 2026-07-15 20:00"
    expect summary.line("Lowest temperature (C)") == "-20.0 2026-07-01 00:00 31"
  })
}

test "a rule that's misspelled, left out or out of range is refused" with scenarios {
  complete_day = each(
    `{ "min_reading": 4, "max_gap_minutes": 360 }`,
    `{ "max_gap_minutes": 360 }`,
    `{ "min_readings": 0, "max_gap_minutes": 360 }`,
  )
  with_tool(() => {
    write_station(StationRules { complete_day })
    ran = run_month(july)
    expect ran.exit_code == 1 and ran.stdout == ""
    expect ran.stderr.contains("station.json") and ran.stderr.contains("min_reading")
  })
}

test "the slack is from 0 to 720 minutes" with scenarios {
  (slack, is_refused) = each((-1, true), (0, false), (720, false), (721, true))
  with_tool(() => {
    write_station(StationRules { max_min_slack_minutes: slack })
    write_max_min([])
    ran = run_month(july)
    expect (ran.exit_code, ran.stdout == "") == if is_refused { (1, true) } else { (0, false) }
    expect ran.stderr.contains("max_min_slack_minutes") == is_refused
  })
}

test "two sets of normals for one month are refused" with scenarios {
  with_tool(() => {
    normals = `[{ "month": 7, "temperature_c": -5 }, { "month": 7, "temperature_c": -23 }]`
    write_station(StationRules { normals })
    expect run_month(july) == CommandResult {
      exit_code: 1,
      stderr: "weather-summary: station.json: \"normals\": can't list a month twice\n",
    }
  })
}
