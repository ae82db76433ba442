const definition = Definition {
  min_wind_kt: 34,
  max_visibility_m: 100,
  max_temperature_c: 0,
  min_minutes: 180,
  max_gap_minutes: 120,
}

const day_rule = DayRule { min_readings: 4, max_gap_minutes: 360 }

// Each character is an hour: B just meets the definition, a dot is fair, ? is a gale whose
// visibility wasn't read, and _ has no observation.
fn verdicts(hours: Str) -> List<Verdict> {
  var log = List<Observation>()
  for hour, weather in hours.bytes {
    storm = Observation { time: hour * 60, temperature: 0, speed: 34, visibility: 100 }
    match weather {
      'B' => log.push(storm)
      '.' => log.push(Observation { ..storm, speed: 33.9 })
      '?' => log.push(Observation { ..storm, visibility: none })
      else => {}
    }
  }

  evidence = Evidence(log, definition)
  List.filled_by(hours.size / 24, day => {
    evidence.verdict(Interval { start: day * 1440, end: (day + 1) * 1440 }, day_rule)
  })
}

test "readings have to span the whole duration" {
  expect verdicts("......BBBB..............") == [:yes]
  expect verdicts("......BB................") == [:no]
  expect verdicts("......BB.BB.............") == [:no]
}

test "weather that may have lasted long enough leaves the day unknown" {
  expect verdicts("......BBB...............") == [:unknown]
  expect verdicts("._____B_____._____.____.") == [:unknown]
  expect verdicts("......???...............") == [:unknown]
  expect verdicts(".......................B") == [:unknown]
  expect verdicts("B.......................") == [:unknown]
}

test "a blizzard is followed across a short gap, but not a long one" {
  expect verdicts("......B_B?B.............") == [:yes]
  expect verdicts("......B__B..............") == [:unknown]
}

test "a blizzard across midnight counts for both days" {
  expect verdicts(".....................BBB" + "B.......................") == [:yes, :yes]
  expect verdicts("....................BBBB" + "........................") == [:yes, :no]
  expect verdicts("........................" + "BBBB....................") == [:unknown, :yes]
}

test "doubt runs from one fair reading to the next, or without end" {
  expect verdicts("......................B_" + "_.......................") == [:unknown, :unknown]
  expect verdicts("......................B." + "_.......................") == [:no, :no]
  expect verdicts("______________________?_" + "_.......................") == [:unknown, :unknown]
  expect verdicts("______________________?_" + "........................") == [:unknown, :no]
  expect verdicts("........................" + "_?______________________") == [:unknown, :unknown]
  expect verdicts("........................" + ".?______________________") == [:no, :unknown]
}

test "a day spent indoors isn't called free of blizzards" {
  expect verdicts("________________________") == [:unknown]
  expect verdicts("............____________") == [:unknown]
  expect verdicts("._____._____._____._____") == [:no]
}

test "temperature counts only if the definition has one" {
  thaw = Observation { time: 0, temperature: 0.1, speed: 50, visibility: 10 }
  expect sign_of(thaw, definition) == :fair
  expect sign_of(Observation { ..thaw, temperature: none }, definition) == :suspected
  expect sign_of(thaw, Definition { ..definition, max_temperature_c: none }) == :met
  expect sign_of(Observation { time: 0, temperature: -20 }, definition) == :unobserved
}
