// Which days are blizzard days, and which are in doubt.
import server/scenarios
import ../main { summary_of, with_tool }
import ./inputs {
  days_from, july, petrel_point, rows, six_hourly, steady_july, write_log, write_outages,
  write_station,
}

// Like `six_hourly`, this routine makes a complete day at `petrel_point`.
const waking_hours = "07:00 11:00 15:00 19:00 23:00"

// Unlike these, the usual `rows` are fair readings.
fn storm(month: Str, days: [Int], times: Str) -> Text {
  rows(month, days, times, wind: "90,50", visibility: "50")
}

// The days of July that aren't listed have to be unknown.
fn expect_blizzards(log: [Text], total: Str, yes: [Int], no: [Int]) {
  write_station(petrel_point)
  write_log(log)
  summary = summary_of(july)
  expect summary.section("BLIZZARDS") == [total]
  for day in 1..=31 {
    verdict = if yes.has(day) { "yes" } else if no.has(day) { "no" } else { "unknown" }
    expect summary.daily([day], ["Day", "Blizzard"]) == ["{day} {verdict}"]
  }
}

test "a blizzard that runs on into the next month counts" with scenarios {
  with_tool(() => {
    expect summary_of(july).text.contains("BLIZZARDS\n0 days.\n")

    write_log([
      steady_july(indoors: [3, 4]),
      "2026-07-31 23:30,,,90,40,,50",
      "2026-08-01 00:30,,,90,40,,50",
    ])
    expect summary_of(july).line("At least") == "1 day. The readings leave 2 other days unknown."
    expect summary_of(july).line("31").ends_with(" yes")
  })
}

test "a storm that may have run on into a day leaves it unknown" with scenarios {
  with_tool(() => {
    other_days = days_from(1, 31).filter(day => day != 12)
    expect_blizzards(
      [
        rows(july, other_days, waking_hours),
        rows(july, [12], "07:00 11:00 15:00"),
        storm(july, [12], "19:00 21:00 23:50"),
      ],
      "At least 1 day. The readings leave 1 other day unknown.",
      yes: [12],
      no: other_days.filter(day => day != 13),
    )
  })
}

test "a storm that may have begun the day before leaves that day unknown" with scenarios {
  with_tool(() => {
    expect_blizzards(
      [
        rows(july, [10, 11, 13], six_hourly),
        storm(july, [12], "00:00 03:00 06:00"),
        rows(july, [12], "12:00 18:00"),
      ],
      "At least 1 day. The readings leave 28 other days unknown.",
      yes: [12],
      no: [10, 13],
    )
  })
}

test "a fair reading at 23:59 or 00:00 keeps a storm out, but one at 23:58 doesn't" with scenarios {
  with_tool(() => {
    expect_blizzards(
      [
        rows(july, [11, 13, 20], six_hourly),
        rows(july, [11], "23:59"),
        storm(july, [12], "00:00 03:00 21:00 23:59"),
        rows(july, [20], "23:58"),
        storm(july, [21], "00:00 03:00"),
        rows(july, [21], "06:00"),
      ],
      "At least 2 days. The readings leave 27 other days unknown.",
      yes: [12, 21],
      no: [11, 13],
    )
  })
}

test "fair readings min_minutes apart leave no doubt, but a minute more does" with scenarios {
  with_tool(() => {
    expect_blizzards(
      [
        rows(july, [5, 15], "{six_hourly} 23:30"),
        storm(july, [5, 15], "23:50"),
        rows(july, [6], "00:30 06:00 12:00 18:00"),
        rows(july, [16], "00:31 06:00 12:00 18:00"),
      ],
      "At least 0 days. The readings leave 29 other days unknown.",
      yes: [],
      no: [5, 6],
    )
  })
}

test "doubt reaches in from the months on either side" with scenarios {
  with_tool(() => {
    expect_blizzards(
      [
        rows("2026-06", [30], "15:00"),
        storm("2026-06", [30], "21:00 23:00"),
        rows(july, [1, 2, 30, 31], waking_hours),
        storm("2026-08", [1], "07:00 09:00"),
      ],
      "At least 0 days. The readings leave 29 other days unknown.",
      yes: [],
      no: [2, 30],
    )
  })
}

test "a gale of unknown visibility leaves doubt, and a reading of neither doesn't end it"
    with scenarios {
  with_tool(() => {
    write_outages(["visibility,2026-07-09 22:00,2026-07-10 03:00"])
    expect_blizzards(
      [
        rows(july, [8, 10, 11], waking_hours),
        rows(july, [9], "07:00 11:00 15:00 19:00"),
        storm(july, [9], "23:00"),
        rows(july, [10], "02:00", wind: ",", visibility: ""),
      ],
      "At least 0 days. The readings leave 29 other days unknown.",
      yes: [],
      no: [8, 11],
    )
  })
}

test "doubt crosses days with no readings, but a gap with no bad weather has none" with scenarios {
  with_tool(() => {
    expect_blizzards(
      [rows(july, [2, 5, 9, 13, 14], waking_hours), storm(july, [10], "07:00")],
      "At least 0 days. The readings leave 28 other days unknown.",
      yes: [],
      no: [2, 5, 14],
    )
  })
}
