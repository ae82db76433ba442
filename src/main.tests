// Runs the real main on a simulated machine. The command line is tested here, and each of the
// summary's subjects has its own file in tests/.
import server/scenarios { CommandResult, read_file, run_command, write_file }
import ./tests/inputs { StationRules, steady_july, write_log, write_station }
import ./tests/printed { Printed }

const rules = """
  \{
    "name": "Test Base",
    "normals": [
      \{ "month": 6, "temperature_c": -5 },
      \{ "month": 7, "temperature_c": -23, "daily_maximum_c": -19.9, "daily_minimum_c": -23, "pressure_hpa": 985 }
    ],
    "complete_day": \{ "min_readings": 4, "max_gap_minutes": 360 },
    "complete_month": \{ "max_missing_days": 5, "max_missing_in_a_row": 3 },
    "calm_below_kt": 1,
    "blizzard": \{ "min_wind_kt": 34, "max_visibility_m": 100, "min_minutes": 60, "max_gap_minutes": 60 }
  }
  """

const july = "2026-07 --station station.json --observations log.csv"
const header = "time,temperature_c,pressure_hpa,wind_dir,wind_kt,gust_kt,visibility_m\n"

// A July of the same readings every six hours, apart from the days that were spent indoors.
fn steady_log(indoors: [Int] = []) -> Text {
  var log = Text(header)
  for day in 1..=31 {
    if indoors.has(day) { continue }
    for hour in 0..24 by 6 {
      log.add("2026-07-{day.zero_pad(2)} {hour.zero_pad(2)}:00,{-20 - hour / 6},990,90,12,,9000\n")
    }
  }

  log
}

// The machine starts with the usual station, and a log of a steady July.
pub fn with_tool(scene: fn()) {
  scenarios.run(main, autostart: false, () => {
    write_station(StationRules {})
    write_log([steady_july()])
    scene()
  })
}

// Names the station, the log and each of the optional files that the test has written.
fn arguments_for(month: Str) -> Text {
  var arguments = "{month} --station station.json --observations log.csv"
  for option in ["max-min", "outages", "records"] {
    if read_file("{option}.csv") is not none { arguments.add(" --{option} {option}.csv") }
  }

  arguments
}

pub fn run_month(month: Str) -> CommandResult { run_command(arguments_for(month)) }

// Expects the run to succeed.
pub fn summary_of(month: Str) -> Printed {
  ran = run_month(month)
  expect (ran.exit_code, ran.stderr) == (0, "")
  Printed { text: ran.stdout }
}

// Returns the rest of the first printed line that begins with `label`, with single spaces.
fn printed(label: Str, command: Str = july) -> Text {
  ran = run_command(command)
  expect (ran.exit_code, ran.stderr) == (0, "")
  for line in ran.stdout.lines() {
    if line.words().list().join(" ").strip_prefix("{label} ") is some(rest) { return rest }
  }

  "no such line"
}

const with_max_min = "{july} --max-min max-min.csv"

// Each period is written as "MM-DD HH:MM,MM-DD HH:MM,max_c,min_c".
fn write_max_min(periods: [Text], slack: Int? = none) {
  lines = periods.map(period => "2026-{period[..12]}2026-{period[12..]}\n")
  write_file("max-min.csv", "from,to,max_c,min_c\n{lines.join("")}")
  if slack is some(minutes) {
    write_file(
      "station.json",
      rules.replace(`"name"`, "\"max_min_slack_minutes\": {minutes}, \"name\""),
    )
  }
}

test "a mistake in any month of the max-min file is named, and nothing is printed" with scenarios {
  (period, message) = each(
    ("07-01 23:59,07-03 00:00,-16.0,", "lines 2 and 3 give max_c for periods that overlap"),
    (
      "03-01 00:00,03-02 00:00,-23.0,-22.9",
      `line 3: min_c is "-22.9", but should be empty, or at most max_c`,
    ),
    (
      "07-05 09:00,07-05 09:00,-17.0,-23.0",
      `line 3: to is "2026-07-05 09:00", but should be later than from`,
    ),
  )
  with_tool(() => {
    write_max_min(["07-01 00:00,07-02 00:00,-17.0,-23.0", period])
    expect run_command(with_max_min)
      == CommandResult { exit_code: 1, stderr: "weather-summary: max-min.csv: {message}\n" }
  })
}

test "the slack is from 0 to 720 minutes" with scenarios {
  (slack, is_refused) = each((-1, true), (0, false), (720, false), (721, true))
  with_tool(() => {
    write_max_min([], slack)
    ran = run_command(with_max_min)
    expect (ran.exit_code, ran.stdout == "") == if is_refused { (1, true) } else { (0, false) }
    expect ran.stderr.contains("max_min_slack_minutes") == is_refused
  })
}

const past_records = """
  record,value,date
  highest_temperature,-20.1,1990-07-02
  lowest_temperature,-23.0,1991-07-30
  highest_wind,80,1992-07-11
  coldest_month,-21.4,1993-07
  """

test "a mistake in a file is named, and nothing is printed" with scenarios {
  with_tool(() => {
    write_file("log.csv", "time\n")
    expect run_command(july) == CommandResult {
      exit_code: 1,
      stderr: "weather-summary: log.csv: the first line has no column called temperature_c\n",
    }
  })
}

test "ditto marks that would swallow a row are refused" with scenarios {
  with_tool(() => {
    write_file(
      "log.csv",
      """
        time,temperature_c,pressure_hpa,wind_dir,wind_kt,gust_kt,visibility_m,remarks
        2026-07-01 00:00,-20,990,90,10,,9000,drift
        2026-07-01 06:00,-21,990,90,10,,9000,"
        2026-07-01 12:00,-45,990,90,10,,9000,"
        """,
    )
    expect run_command(july) == CommandResult {
      exit_code: 1,
      stderr: "weather-summary: log.csv: line 3: a quote that's left open takes in the next row\n",
    }
  })
}

test "a span of hours in a remark isn't taken for a row's date" with scenarios {
  hours = each("0900-1200", "0600-0900", "1000-1100")
  with_tool(() => {
    write_file(
      "outages.csv",
      """
        instrument,from,to,note
        vane,2026-07-15 03:00,2026-07-15 20:00,"Iced, stuck, freed by hand
        {hours} still stiff, so left out"
        """,
    )
    write_file(
      "log.csv",
      """
        time,temperature_c,pressure_hpa,wind_dir,wind_kt,gust_kt,visibility_m,remarks
        2026-07-01 00:00,-20,990,90,10,,9000,"drift, fog, rime, snow,
        {hours} halo, parhelia, pillar, arc"
        """,
    )
    command = "{july} --outages outages.csv"
    expect printed("vane", command) == "from 2026-07-15 03:00 to 2026-07-15 20:00"
    expect printed("Lowest temperature (C)", command) == "-20.0 2026-07-01 00:00 31"
  })
}

test "ditto marks are refused where a row's date is only a month" with scenarios {
  with_tool(() => {
    write_file(
      "records.csv",
      """
        record,value,date,note
        warmest_month,-16.8,2007-07,"
        coldest_month,-24.1,2011-07,"
        """,
    )
    expect run_command("{july} --records records.csv") == CommandResult {
      exit_code: 1,
      stderr: "weather-summary: records.csv: line 2: a quote that's left open takes in the next row\n",
    }
  })
}

test "a rule that's misspelled, left out or out of range is refused" with scenarios {
  (good, bad) = each(("min_readings", "min_reading"), (`"min_readings": 4,`, ""), (": 4", ": 0"))
  with_tool(() => {
    write_file("station.json", rules.replace(good, bad))
    ran = run_command(july)
    expect ran.exit_code == 1 and ran.stdout == ""
    expect ran.stderr.contains("station.json") and ran.stderr.contains("min_reading")
  })
}

test "two sets of normals for one month are refused" with scenarios {
  with_tool(() => {
    write_file("station.json", rules.replace(`"month": 6`, `"month": 7`))
    expect run_command(july) == CommandResult {
      exit_code: 1,
      stderr: "weather-summary: station.json: \"normals\": can't list a month twice\n",
    }
  })
}

test "a missing file or a bad month exits with 2" with scenarios {
  with_tool(() => {
    expect run_command(july.replace("log.csv", "lost.csv")) == CommandResult {
      exit_code: 2,
      stderr: "weather-summary: lost.csv: no such file or folder\n",
    }

    expect run_command(july.replace("-07", "-13")).exit_code == 2
  })
}

test "a second file for an option is refused, and doesn't silently replace the first"
    with scenarios {
  (option, file) = each(
    ("--station", "station.json"),
    ("--observations", "log.csv"),
    ("--max-min", "max-min.csv"),
    ("--outages", "outages.csv"),
    ("--records", "records.csv"),
  )
  with_tool(() => {
    write_file("outages.csv", "instrument,from,to\n")
    write_file("records.csv", past_records)
    write_max_min([])
    expect run_command("{with_max_min} --outages outages.csv --records records.csv {option} {file}")
      == CommandResult {
        exit_code: 2,
        stderr: "weather-summary: {option} was given twice (see --help)\n",
      }
  })
}

const example_files = embed "../example/"

test "the example in README.md prints example/summary.txt" with scenarios {
  scenarios.run(main, autostart: false, files: example_files, () => {
    inputs = "--observations observations.csv --outages outages.csv --records records.csv"
    ran = run_command("2026-07 --station station.json {inputs}")
    expect (ran.exit_code, ran.stderr) == (0, "")
    expect ran.stdout == read_file("summary.txt")
  })
}

test "with --max-min, the example prints the lines that README.md shows" with scenarios {
  shown = [
    "Days covered by the maximum thermometer: 28, and by the minimum: 28.",
    "Highest temperature (C)   -6.1  2026-07-15 09:00             2",
    "Lowest temperature (C)   -34.2  2026-07-28 09:00             2",
    "The maximum thermometer gave the highest temperature, between 2026-07-12 09:00 and 2026-07-15 09:00.",
    "The minimum thermometer gave the lowest temperature, between 2026-07-27 09:00 and 2026-07-28 09:00.",
    "Lowest temperature (C)   -34.2  NEW RECORD: beats -33.4 in 2011",
  ]
  scenarios.run(main, autostart: false, files: example_files, () => {
    inputs = "--observations observations.csv --outages outages.csv --records records.csv"
    ran = run_command("2026-07 --station station.json {inputs} --max-min max-min.csv")
    for line in shown { expect ran.stdout.lines().has(line) }
  })
}
