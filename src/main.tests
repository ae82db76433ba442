// Runs the real main on a simulated machine. The command line is tested here, and each of the
// summary's subjects has its own file in tests/.
import server/scenarios { CommandResult, read_file, run_command }
import ./tests/inputs {
  StationRules, july, july_records, steady_july, write_log, write_max_min, write_outages,
  write_records, write_station,
}
import ./tests/printed { Printed }

// The machine starts with the usual station, and a log of a steady July.
pub fn with_tool(scene: fn()) {
  scenarios.run(main, autostart: false, () => {
    write_station(StationRules {})
    write_log([steady_july()])
    scene()
  })
}

// Names the station, the log and each of the optional files that the test has written.
fn arguments_for(month: Str) -> Text {
  var arguments = "{month} --station station.json --observations log.csv"
  for option in ["max-min", "outages", "records"] {
    if read_file("{option}.csv") is not none { arguments.add(" --{option} {option}.csv") }
  }

  arguments
}

pub fn run_month(month: Str) -> CommandResult { run_command(arguments_for(month)) }

// Expects the run to succeed.
pub fn summary_of(month: Str) -> Printed {
  ran = run_month(month)
  expect (ran.exit_code, ran.stderr) == (0, "")
  Printed { text: ran.stdout }
}

test "a missing file or a bad month exits with 2" with scenarios {
  with_tool(() => {
    expect run_command("{july} --station station.json --observations lost.csv") == CommandResult {
      exit_code: 2,
      stderr: "weather-summary: lost.csv: no such file or folder\n",
    }

    expect run_month("2026-13").exit_code == 2
  })
}

test "a second file for an option is refused, and doesn't silently replace the first"
    with scenarios {
  (option, file) = each(
    ("--station", "station.json"),
    ("--observations", "log.csv"),
    ("--max-min", "max-min.csv"),
    ("--outages", "outages.csv"),
    ("--records", "records.csv"),
  )
  with_tool(() => {
    write_outages([])
    write_records(july_records)
    write_max_min([])
    expect run_command("{arguments_for(july)} {option} {file}") == CommandResult {
      exit_code: 2,
      stderr: "weather-summary: {option} was given twice (see --help)\n",
    }
  })
}

const example_files = embed "../example/"

test "the example in README.md prints example/summary.txt" with scenarios {
  scenarios.run(main, autostart: false, files: example_files, () => {
    inputs = "--observations observations.csv --outages outages.csv --records records.csv"
    ran = run_command("2026-07 --station station.json {inputs}")
    expect (ran.exit_code, ran.stderr) == (0, "")
    expect ran.stdout == read_file("summary.txt")
  })
}

test "with --max-min, the example prints the lines that README.md shows" with scenarios {
  shown = [
    "Days covered by the maximum thermometer: 28, and by the minimum: 28.",
    "Highest temperature (C)   -6.1  2026-07-15 09:00             2",
    "Lowest temperature (C)   -34.2  2026-07-28 09:00             2",
    "The maximum thermometer gave the highest temperature, between 2026-07-12 09:00 and 2026-07-15 09:00.",
    "The minimum thermometer gave the lowest temperature, between 2026-07-27 09:00 and 2026-07-28 09:00.",
    "Lowest temperature (C)   -34.2  NEW RECORD: beats -33.4 in 2011",
  ]
  scenarios.run(main, autostart: false, files: example_files, () => {
    inputs = "--observations observations.csv --outages outages.csv --records records.csv"
    ran = run_command("2026-07 --station station.json {inputs} --max-min max-min.csv")
    for line in shown { expect ran.stdout.lines().has(line) }
  })
}
