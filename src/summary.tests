// Compares random months with a slow model, which is written from README.md and shares no code with
// the program. Its times are half hours from the start of February 2026, and its numbers are
// tenths.
import random
import ./blizzard { Definition }
import ./daily { DayRule }
import ./outages { Instrument }

const february = time.YearMonth { year: 2026, month: 2 }
const slots_per_day = 48
const variable_wind = -1

type Logged { slot: Int, temperature: Int?, direction: Int?, speed: Int?, visibility: Int? }

fn random_station(edit rng: random.Rng) -> Station {
  Station {
    name: "Model",
    complete_day: DayRule {
      min_readings: 1 + rng.below(8),
      max_gap_minutes: 240 + 30 * rng.below(20),
    },
    complete_month: MonthRule {
      max_missing_days: rng.below(20),
      max_missing_in_a_row: rng.below(6),
    },
    calm_below_kt: 1,
    blizzard: Definition {
      min_wind_kt: 34,
      max_visibility_m: 100,
      max_temperature_c: 0,
      min_minutes: 30 * rng.below(10),
      max_gap_minutes: 30 + 30 * rng.below(6),
    },
  }
}

fn usually(edit rng: random.Rng, value: Int) -> Int? {
  if rng.below(15) == 0 { none } else { value }
}

// Storms come in runs, and the log reaches a day beyond each end of the month.
fn random_log(edit rng: random.Rng) -> List<Logged> {
  var log = List<Logged>(), slot = -slots_per_day, is_stormy = false
  while slot < 29 * slots_per_day {
    if rng.below(if is_stormy { 4 } else { 12 }) == 0 { is_stormy = not is_stormy }
    temperature = 5 - rng.below(300)
    direction = if rng.below(8) == 0 { variable_wind } else { 1 + rng.below(360) }
    speed = if is_stormy { 339 + rng.below(12) } else { rng.below(20) * rng.below(20) }
    visibility = if is_stormy { 90 + rng.below(12) } else { rng.below(2000) }
    log.push(Logged {
      slot,
      temperature: usually(edit rng, temperature),
      direction: usually(edit rng, direction),
      speed: usually(edit rng, speed),
      visibility: usually(edit rng, visibility),
    })

    slot += 1 + rng.below(if rng.below(80) == 0 { 120 } else { 6 })
  }

  log
}

fn written_time(slot: Int) -> Text {
  time.format(february.first_day().start_of_day() + 30m * slot)[..16]
}

fn written_log(log: [Logged]) -> Text {
  var text = "time,temperature_c,pressure_hpa,wind_dir,wind_kt,gust_kt,visibility_m\n"
  for row in reverse log {
    temperature = row.temperature.map(n => "{Tenths.units(n)}") else ""
    direction = row.direction.map(n => if n == variable_wind { "VRB" } else { "{n}" }) else ""
    speed = row.speed.map(n => "{Tenths.units(n)}") else ""
    visibility = row.visibility.map(n => "{n}") else ""
    text.add("{written_time(row.slot)},{temperature},,{direction},{speed},,{visibility}\n")
  }

  text
}

// `log` is what's left once the outages are taken out.
type Trial { station: Station, log: List<Logged>, summary: Summary }

fn Trial.new(seed: u64) -> Trial {
  var rng = random.new(seed), outage_file = "instrument,from,to\n"
  station = random_station(edit rng)
  var log = random_log(edit rng)
  log_file = written_log(log)
  for instrument in Instrument.all {
    from = rng.below(28 * slots_per_day)
    to = from + rng.below(2 * slots_per_day)
    outage_file.add("{instrument.name},{written_time(from)},{written_time(to)}\n")
    for edit row in log {
      if row.slot < from or row.slot > to { continue }
      match instrument {
        :thermometer => row.temperature = none
        :anemometer => row.speed = none
        :vane => row.direction = none
        :visibility => row.visibility = none
        :barometer => {}
      }
    }
  }

  out = outages.parse(outage_file)
  observed = observations.parse(log_file, out, station.calm_below_kt)
  summary = summarize(february, station, observed, out, [])
  Trial { station, log, summary }
}

fn Trial.on_day(self, day: Int, keep: fn(Logged) -> Bool) -> List<Logged> {
  @log.filter(row => row.slot.floor_div(slots_per_day) == day and keep(row))
}

// Every stretch of the clock face that's as long as the greatest gap needs a reading in it.
fn Trial.covers_day(self, rows: [Logged]) -> Bool {
  rule = @station.complete_day
  rows.size >= rule.min_readings and every start in 0..slots_per_day {
    rows.any(row => (row.slot - start).floor_mod(slots_per_day) * 30 < rule.max_gap_minutes)
  }
}

// Returns the nearest row to the middle of each quarter hour, going either way around the clock.
fn each_quarter_hour(rows: [Logged]) -> List<Logged> {
  List.filled_by(96, quarter => {
    rows.min_by(row => {
      apart = (4 * row.slot - (2 * quarter + 1)).floor_mod(192)
      min(apart, 192 - apart)
    }) else panic("a complete day has rows")
  })
}

fn rounded_mean(numbers: [Int]) -> Int {
  (F64(numbers.sum()) / F64(numbers.size)).round().to_int() else panic("there are some numbers")
}

fn Trial.daily_means(self, value: fn(Logged) -> Int?) -> List<Int?> {
  List.filled_by(28, day => {
    rows = @on_day(day, row => value(row) is not none)
    if @covers_day(rows) { rounded_mean(each_quarter_hour(rows).filter_map(value)) } else { none }
  })
}

fn Trial.monthly_mean(self, days: [Int?]) -> Int? {
  rule = @station.complete_month
  pattern = days.map(day => if day is none { "x" } else { "." }).join("")
  if pattern.count("x") > rule.max_missing_days { return none }
  if pattern.contains("x".repeat(rule.max_missing_in_a_row + 1)) { return none }
  rounded_mean(days.filter_map(day => day))
}

test "daily and monthly means match the model" (seed: u64) {
  trial = Trial(seed)
  for mean in [Mean.temperature, Mean.wind_speed] {
    days = trial.daily_means(row => if mean == :temperature { row.temperature } else { row.speed })
    expect trial.summary.days.map(day => day.value(mean)?.units) == days
    expect trial.summary.means[Int(mean)].figure.value()?.units == trial.monthly_mean(days)
  }
}

// Returns the wind's row in the table.
fn Logged.heading(self) -> Int {
  speed = @speed else return 18
  if speed < 10 { return 16 }
  direction = @direction else return 18
  if direction == variable_wind { return 17 }
  ((F64(direction) / 22.5).round().to_int() else panic("it's small")) % 16
}

test "the wind table and the vector means match the model" (seed: u64) {
  trial = Trial(seed)
  in_month = trial.log.filter(row => 0 <= row.slot < 28 * slots_per_day)
  expect trial.summary.wind_table.counts
    == List.filled_by(19, heading => in_month.count(row => row.heading() == heading))

  for at, day in trial.summary.days {
    rows = trial.on_day(at, row => row.heading() != 18)
    expect (day.resultant is not none) == trial.covers_day(rows)
    resultant = day.resultant else continue
    var east = 0.0, north = 0.0
    for row in each_quarter_hour(rows) {
      if row.heading() < 16 and row.speed is some(speed) and row.direction is some(direction) {
        east += F64(speed) / 960.0 * F64(direction).to_radians().sin()
        north += F64(speed) / 960.0 * F64(direction).to_radians().cos()
      }
    }

    // Each is rounded, by at most half of its last place.
    expect (F64(resultant.speed) - east.hypot(north)).abs() < 0.050001
    if resultant.direction is some(degrees) {
      turn = (F64(degrees) - east.atan2(north).to_degrees()).abs()
      expect min(turn, (turn - 360.0).abs()) < 0.500001
    }
  }
}

fn Logged.conditions(self) -> [Bool?; 3] {
  [@speed.map(n => n >= 340), @visibility.map(n => n <= 100), @temperature.map(n => n <= 0)]
}

fn Logged.is_blizzard(self) -> Bool { @conditions().all(holds => holds == true) }
fn Logged.is_fair(self) -> Bool { @conditions().any(holds => holds == false) }

fn Trial.verdict(self, day: Int) -> Verdict {
  definition = @station.blizzard
  for start, first in @log {
    if not first.is_blizzard() or first.slot >= (day + 1) * slots_per_day { continue }
    var last = first.slot
    for row in @log[start..] {
      if row.is_fair() or (row.slot - last) * 30 > definition.max_gap_minutes { break }
      if row.is_blizzard() { last = row.slot }
    }

    if last >= day * slots_per_day and (last - first.slot) * 30 >= definition.min_minutes {
      return :yes
    }
  }

  for row in @log {
    if row.is_fair() or not row.conditions()[..2].has(true) { continue }
    before = @log.last_where(other => other.slot < row.slot and other.is_fair())?.slot
    after = @log.first_where(other => other.slot > row.slot and other.is_fair())?.slot
    if before is some(from) and after is some(to) and (to - from) * 30 <= definition.min_minutes {
      continue
    }

    // The day's first and last minutes that lie strictly between those two.
    first = max(day * 1440, before.map(slot => slot * 30 + 1) else Int.min_value())
    last = min(day * 1440 + 1439, after.map(slot => slot * 30 - 1) else Int.max_value())
    if first <= last { return :unknown }
  }

  if @covers_day(@on_day(day, row => row.is_fair())) { :no } else { :unknown }
}

test "blizzard days match the model" (seed: u64) {
  trial = Trial(seed)
  expect trial.summary.days.map(day => day.blizzard)
    == List.filled_by(28, day => trial.verdict(day))
}

test "the random months reach every outcome" {
  summaries = List.filled_by(30, seed => Trial(u64(seed)).summary)
  figures = summaries.map(summary => summary.means[0].figure)
  expect figures.any(figure => figure is :given(_))
  expect figures.has(:withheld(:too_many_missing)) and figures.has(:withheld(:too_many_in_a_row))
  for verdict in Verdict.all {
    expect summaries.sum(summary => summary.days.count(day => day.blizzard == verdict)) > 50
  }
}
