// These tests run the real main on a simulated machine.
import server/scenarios { CommandResult, run_command, write_file }

const log = """
  time,temperature_c,pressure_hpa
  2026-06-30 23:59,-20,990
  2026-07-01 00:00,-21,991
  """

fn with_tool(scene: fn()) {
  scenarios.run(main, autostart: false, files: [("log.csv", log)], scene)
}

test "the month's observations are counted" with scenarios {
  with_tool(() => {
    expect run_command("2026-07 --observations log.csv")
      == CommandResult { stdout: "1 observation\n" }
  })
}

test "a mistake in a file is named, and nothing is printed" with scenarios {
  with_tool(() => {
    write_file("log.csv", "time\n")
    expect run_command("2026-07 --observations log.csv") == CommandResult {
      exit_code: 1,
      stderr: "weather-summary: log.csv: the first line has no column called temperature_c\n",
    }
  })
}

test "a missing file or a bad month exits with 2" with scenarios {
  with_tool(() => {
    expect run_command("2026-07 --observations lost.csv") == CommandResult {
      exit_code: 2,
      stderr: "weather-summary: lost.csv: no such file or folder\n",
    }

    expect run_command("2026-13 --observations log.csv").exit_code == 2
  })
}
