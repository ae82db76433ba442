// Draws random months. The tests at the end of summary.tests check that they reach every outcome.
import random
import time
import ../blizzard { Definition }
import ../daily { DayRule }
import ../measures { Tenths }
import ../monthly { MonthRule }
import ../outages { Instrument }
import ../station { Station }
import ./inputs {
  Direction, Inputs, Logged, LoggedOutage, LoggedPeriod, PastRecord, days_in, record_names,
}
import ./model { Model }

fn one_of<T: Copy>(edit rng: random.Rng, choices: [T]) -> T { choices[rng.below(choices.size)] }

fn usually<T>(edit rng: random.Rng, take value: T) -> T? {
  if rng.below(15) == 0 { none } else { value }
}

// February is the likeliest, as its length varies. Times before 1970 are negative in the program.
fn random_month(edit rng: random.Rng) -> time.YearMonth {
  year = one_of(edit rng, [1900, 1956, 1969, 1970, 2000, 2026, 2028, 9998])
  time.YearMonth { year, month: if rng.below(5) == 0 { 2 } else { 1 + rng.below(12) } }
}

fn random_station(edit rng: random.Rng) -> Station {
  Station {
    name: "Model",
    complete_day: DayRule {
      min_readings: 1 + rng.below(8),
      max_gap_minutes: 240 + 30 * rng.below(20),
    },
    complete_month: MonthRule {
      max_missing_days: rng.below(20),
      max_missing_in_a_row: rng.below(6),
    },
    calm_below_kt: Tenths.units(one_of(edit rng, [1, 10, 30])),
    blizzard: Definition {
      min_wind_kt: Tenths.units(one_of(edit rng, [340, 341])),
      max_visibility_m: one_of(edit rng, [99, 100]),
      max_temperature_c: if rng.below(4) == 0 { none } else { Tenths.units(-rng.below(30)) },
      min_minutes: 30 * rng.below(10),
      max_gap_minutes: 30 + 30 * rng.below(6),
    },
  }
}

// The station's limits are whole half hours. So most readings are on a half hour or a minute off
// it, where a gap just meets a limit or just misses it, and many are around midnight.
fn next_minute(edit rng: random.Rng, minute: Int) -> Int {
  steps = 1 + rng.below(if rng.below(80) == 0 { 120 } else { 6 })
  on_half_hour = ((minute + 2).floor_div(30) + steps) * 30
  next = match rng.below(8) {
    0 => on_half_hour - rng.below(30)
    1 | 2 => on_half_hour + one_of(edit rng, [-1, 1])
    else => on_half_hour
  }

  near_midnight = ((minute + 2).floor_div(1440) + 1) * 1440 + rng.below(4) - 2
  if rng.below(2) == 0 and near_midnight < next { return near_midnight }
  if rng.below(30) == 0 { minute + 1 } else { max(next, minute + 1) }
}

// Storms come in runs, and the log reaches a day beyond each end of the month. Some observers log
// so few gusts that the highest wind is above them all, or the month has none.
fn random_log(edit rng: random.Rng, day_count: Int) -> List<Logged> {
  var log = List<Logged>(), minute = -1440, is_stormy = false
  gust_rarity = one_of(edit rng, [4, 4, 40, 400])
  while minute < (day_count + 1) * 1440 {
    if rng.below(if is_stormy { 4 } else { 12 }) == 0 { is_stormy = not is_stormy }
    temperature = 5 - rng.below(300)
    pressure = 9700 + rng.below(300)
    direction: Direction = if rng.below(8) == 0 { :variable } else { :degrees(1 + rng.below(360)) }
    speed = if is_stormy { 339 + rng.below(12) } else { rng.below(20) * rng.below(20) }
    visibility = if is_stormy { 90 + rng.below(12) } else { rng.below(2000) }
    log.push(Logged {
      minute,
      temperature: usually(edit rng, temperature),
      pressure: usually(edit rng, pressure),
      direction: usually(edit rng, direction),
      speed: usually(edit rng, speed),
      gust: if rng.below(gust_rarity) == 0 { speed + rng.below(100) } else { none },
      visibility: usually(edit rng, visibility),
    })

    minute = next_minute(edit rng, minute)
  }

  log
}

// At some stations the air is often still, and the vane or the anemometer often gives nothing.
fn make_winds_patchy(edit rng: random.Rng, edit log: List<Logged>, calm_below: Int) {
  (lost_directions, lost_speeds) = (rng.below(5), rng.below(5))
  for edit row in log {
    if rng.below(2) == 0 { (row.speed, row.gust) = (calm_below - rng.below(2), none) }
    if rng.below(2) == 0 and row.gust is none { row.speed = 0 }
    if rng.below(10) < lost_directions { row.direction = none }
    if rng.below(10) < lost_speeds { row.speed = none }
  }
}

// The thermometers are read at about the same time each day, but may be left for days or read
// twice. Their values are often within a tenth or two of the ordinary extremes, and those that are
// read around the month's end often go beyond all the others.
fn random_periods(edit rng: random.Rng, day_count: Int, slack: Int) -> List<LoggedPeriod> {
  usual = one_of(edit rng, [0, slack, -slack, slack / 2])
  var periods = List<LoggedPeriod>(), from = -3 * 1440
  for day in -2..day_count + 3 {
    if rng.below(if day == 0 or day == day_count { 3 } else { 15 }) == 0 { continue }
    last = day * 1440 + usual + one_of(edit rng, [0, 0, 0, 0, 0, 0, -1, 1])
    for to in [if rng.below(6) == 0 { last - 1 - rng.below(1440) } else { from }, last] {
      if to <= from { continue }
      spread = if to - from > 2000 or rng.below(20) == 0 { 6 } else { 140 }
      stands_out = day == day_count and rng.below(2) == 0
      maximum = if stands_out { 8 } else { 7 - rng.below(spread) }
      minimum = if stands_out { -297 } else { -296 + rng.below(spread) }
      periods.push(LoggedPeriod {
        from,
        to,
        maximum: usually(edit rng, maximum),
        minimum: usually(edit rng, minimum),
      })

      from = to
    }
  }

  periods
}

// Some observers read the two thermometers at different times, and some have none. The rows are
// shuffled, and some are repeated.
fn random_max_min(edit rng: random.Rng, day_count: Int, slack: Int) -> List<LoggedPeriod>? {
  periods = random_periods(edit rng, day_count, slack)
  distinct = match rng.below(4) {
    0 => return none
    1 => periods.map(row => LoggedPeriod { ..row, minimum: none })
      + random_periods(edit rng, day_count, slack).map(row => LoggedPeriod { ..row, maximum: none })
    else => periods
  }

  var rows = distinct + distinct[..3]
  rng.shuffle(edit rows)
  rows
}

// Each instrument has one, which begins at a reading or a minute off it.
fn random_outages(edit rng: random.Rng, log: [Logged]) -> List<LoggedOutage> {
  Instrument.all.map(instrument => {
    from = log[rng.below(log.size)].minute + rng.below(3) - 1
    LoggedOutage { instrument, from, to: from + 30 * rng.below(96) }
  })
}

pub fn random_inputs(seed: u64) -> Inputs {
  var rng = random.new(seed)
  month = random_month(edit rng)
  var station = random_station(edit rng)
  var log = random_log(edit rng, days_in(month))
  if rng.below(3) == 0 {
    make_winds_patchy(edit rng, edit log, station.calm_below_kt.units)
  }

  station.max_min_slack_minutes = one_of(edit rng, [0, 1, 60, 540, 719, 720])
  max_min = random_max_min(edit rng, days_in(month), station.max_min_slack_minutes)
  outages = random_outages(edit rng, log)
  Inputs { month, station, log, max_min, outages }
}

// Each begins or ends within a minute of one of the month's ends, or of a period's end near those.
// Most are of the maximum or the minimum thermometer.
pub fn random_outages_at_edges(edit rng: random.Rng, inputs: Inputs) -> List<LoggedOutage> {
  end = days_in(inputs.month) * 1440
  period_ends = (inputs.max_min else []).map(row => row.to)
  edges = period_ends.filter(to => min(to.abs(), (to - end).abs()) <= 1440) + [0, end]
  others = Instrument.all.filter(other => other is not (:max_thermometer | :min_thermometer))
  List.filled_by(40, _ => {
    other = one_of(edit rng, others)
    instrument = one_of(edit rng, [other, :max_thermometer, :min_thermometer])
    edge = one_of(edit rng, edges) + rng.below(3) - 1
    length = one_of(edit rng, [0, 60, 3000])
    match rng.below(5) {
      0 => LoggedOutage { instrument, from: edge, to: none }
      1 | 2 => LoggedOutage { instrument, from: edge, to: edge + length }
      else => LoggedOutage { instrument, from: edge - length, to: edge }
    }
  })
}

// They're within a tenth or two of the figures, and some are of other months or are too late.
pub fn random_records(edit rng: random.Rng, model: Model) -> List<PastRecord> {
  var past_records = List<PastRecord>()
  for name in record_names {
    // A month may have no gust, and a record gust is never negative.
    figure = model.figure(name) else 10
    for _ in 0..rng.below(5) {
      past_records.push(PastRecord {
        name,
        value: figure + rng.below(5) - 2,
        year: model.month.year + 1 - rng.below(8),
        month: if rng.below(4) == 0 { 1 + rng.below(12) } else { model.month.month },
      })
    }
  }

  rng.shuffle(edit past_records)
  past_records
}
