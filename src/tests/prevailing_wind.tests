// The prevailing wind of a day and of the month.
import server/scenarios
import ../main { summary_of, with_tool }
import ./inputs {
  StationRules, days_from, eight_hour_gaps, february, rows, six_hourly, write_log, write_outages,
  write_station,
}

const station = StationRules { complete_day: eight_hour_gaps }

test "the prevailing wind goes by time, and not by the number of readings" with scenarios {
  with_tool(() => {
    times = "00:00 06:00 12:00 13:00 14:00 15:00 18:00"
    wind = "90,10 90,10 180,10 180,10 180,10 180,10 90,10"
    write_station(station)
    write_log([
      rows(february, days_from(1, 28), times, temperature: "-10", pressure: "985", wind: wind),
    ])
    summary = summary_of(february)
    expect summary.text.contains("""
      Day  Mean C  Min C  Max C    hPa  Wind kt      Vector mean  Prevailing  Blizzard
        1   -10.0  -10.0  -10.0  985.0     10.0  7.6 kt from 114           E        no
      """)

    expect summary.text.contains("""
      Vector mean wind: 7.6 kt from 114
      Prevailing wind: E, 68.8% of the time

      BLIZZARDS
      """)
  })
}

test "a day's prevailing wind takes no account of speed, and is the first among equals"
    with scenarios {
  with_tool(() => {
    write_station(station)
    write_log([
      rows(february, [1], six_hourly, wind: "270,10 270,10 90,10 90,10"),
      rows(february, [2], six_hourly, wind: "349,10 11,10 12,10 348,10"),
      rows(february, [3], six_hourly, wind: "340,10 340,10 360,10 360,10"),
      rows(february, [4], "00:00 06:00 12:00 18:01", wind: "45,10 45,10 315,10 315,10"),
      rows(february, [5], "00:00 08:00 16:00", wind: "90,10"),
      rows(february, [6], six_hourly, wind: "180,3 180,3 90,60 180,3"),
      rows(
        february,
        [7],
        "03:00 11:00 15:00 16:00 19:00",
        wind: "200,10 200,10 110,10 110,10 110,10",
      ),
    ])
    summary = summary_of(february)
    expect summary.daily([1, 2, 3, 4, 5, 6, 7, 8], ["Prevailing"])
      == ["E", "N", "N", "NW", "-", "S", "SSW", "-"]
    expect summary.line("Prevailing wind:") == "withheld, as too many days are missing"
  })
}

test "the month's prevailing wind isn't a vote among the days" with scenarios {
  with_tool(() => {
    write_station(station)
    write_log([
      rows(february, days_from(1, 18), six_hourly, wind: "270,10 270,10 180,10 90,10"),
      rows(february, days_from(19, 28), six_hourly, wind: "180,10"),
    ])
    summary = summary_of(february)
    expect summary.daily([1, 18, 19, 28], ["Prevailing"]) == ["W", "W", "S", "S"]
    expect summary.line("Prevailing wind:") == "S, 51.8% of the time"
  })
}

test "an incomplete day's winds don't break the month's tie" with scenarios {
  with_tool(() => {
    write_station(station)
    write_log([
      rows(february, days_from(1, 13), six_hourly, wind: "270,10"),
      rows(february, days_from(14, 15), "08:00 09:00 10:00 11:00 12:00", wind: "270,10"),
      rows(february, days_from(16, 28), six_hourly, wind: "135,10"),
    ])
    summary = summary_of(february)
    expect summary.daily([13, 14, 15, 16], ["Prevailing"]) == ["W", "-", "-", "SE"]
    expect summary.line("Prevailing wind:") == "SE, 50.0% of the time"
  })
}

test "the sectors' times are compared before they're rounded" with scenarios {
  with_tool(() => {
    write_station(station)
    write_log([
      rows(february, days_from(1, 27), six_hourly, wind: "90,10 90,10 270,10 270,10"),
      rows(february, [28], "00:00 06:00 12:00 18:01", wind: "90,10 90,10 270,10 270,10"),
    ])
    summary = summary_of(february)
    expect summary.daily([27, 28], ["Prevailing"]) == ["E", "W"]
    expect summary.line("E") == "56 0 0 0 56 50.0"
    expect summary.line("Prevailing wind:") == "W, 50.0% of the time"
  })
}

test "a vane's outage leaves no prevailing wind" with scenarios {
  with_tool(() => {
    write_station(station)
    write_log([rows(february, days_from(1, 28), six_hourly, wind: "160,10 160,10 110,10 VRB,10")])
    write_outages(["vane,2026-02-10 00:00,2026-02-13 23:59"])
    summary = summary_of(february)
    expect summary.daily([9, 10, 13, 14], ["Prevailing"]) == ["SSE", "-", "-", "SSE"]
    expect summary.line("Prevailing wind:") == "withheld, as too many days in a row are missing"
  })
}

test "calm and variable winds don't prevail, however long they last" with scenarios {
  with_tool(() => {
    write_station(station)
    write_log([rows(february, days_from(1, 28), six_hourly, wind: "CALM,0 CALM,0 225,10 VRB,10")])
    summary = summary_of(february)
    expect summary.daily([1, 28], ["Prevailing"]) == ["SW", "SW"]
    expect summary.line("Prevailing wind:") == "SW, 25.0% of the time"
  })
}

test "with only calm or variable winds, no sector prevails, and north isn't named" with scenarios {
  with_tool(() => {
    write_station(station)
    write_log([
      rows(february, days_from(1, 9), six_hourly, wind: "CALM,0 CALM, 0,0 360,0.9"),
      rows(february, days_from(10, 19), six_hourly, wind: "VRB,3"),
      rows(
        february,
        days_from(20, 27),
        "00:00 03:00 06:00 12:00 18:00",
        wind: "CALM,0 , VRB,3 CALM,0 VRB,3",
      ),
      rows(february, [28], "12:00", wind: "90,20"),
    ])
    summary = summary_of(february)
    expect summary.daily([1, 10, 20, 28], ["Prevailing"]) == ["none", "none", "none", "-"]
    expect summary.line("Prevailing wind:")
      == "none, as the days with complete winds had only calm or variable winds"
  })
}

test "one minute of wind prevails in a calm month, though its share is rounded to nothing"
    with scenarios {
  with_tool(() => {
    write_station(station)
    write_log([
      rows(february, days_from(1, 28), six_hourly, wind: "CALM,0"),
      rows(february, [5], "00:01 00:02", wind: "340,2 CALM,0"),
    ])
    summary = summary_of(february)
    expect summary.daily([4, 5], ["Prevailing"]) == ["none", "NNW"]
    expect summary.line("Prevailing wind:") == "NNW, 0.0% of the time"
  })
}
