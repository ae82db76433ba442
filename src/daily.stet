// Forms a day's values from readings that were taken at irregular times.
//
// A day is treated as a clock face, so the gap after its last reading runs through midnight to its
// first. Evenly spaced readings then weigh the same, whenever the first one was taken.
import ./clock { Minute, minutes_per_day }
import ./measures { Tenths, Value, is_rounded }

pub type AtLeastOne = Int where it >= 1

// What the station asks of a day.
pub data DayRule { min_readings: AtLeastOne, max_gap_minutes: AtLeastOne }

pub data Reading { time: Minute, value: Value }

// Weights are in half minutes, since a reading gets half of the gap on each side of it.
pub const whole_day = 2 * minutes_per_day
pub type Weight = Int where 1 <= it <= whole_day

// Whether the times are in order, with no repeats, and span less than a day.
pub fn is_one_day(times: [Minute]) -> Bool {
  every i in 1..times.size { times[i - 1] < times[i] < times[0] + minutes_per_day }
}

fn gap_before(times: [Minute], at: Int) -> Int {
  if at > 0 {
    times[at] - times[at - 1]
  } else {
    times[0] + minutes_per_day - times[times.size - 1]
  }
}

pub spec fn meets_rule(times: [Minute], rule: DayRule) -> Bool {
  times.size >= rule.min_readings
    and (every i in 1..times.size { times[i] - times[i - 1] <= rule.max_gap_minutes })
    and times[0] + 1440 - times[times.size - 1] <= rule.max_gap_minutes
}

pub fn is_complete(times: [Minute], rule: DayRule) -> Bool {
  claim result == meets_rule(times, rule)

  times.size >= rule.min_readings
    and every at in 0..times.size { gap_before(times, at) <= rule.max_gap_minutes }
}

// The half minutes from midway after the reading before, to midway before the one after.
pub spec fn stands_for(times: [Minute], at: Int) -> Int {
  if not 0 <= at < times.size { return 0 }
  before = if at == 0 { times[times.size - 1] - 1440 } else { times[at - 1] }
  after = if at == times.size - 1 { times[0] + 1440 } else { times[at + 1] }
  after - before
}

// Returns how much of the day each reading stands for, or none if the day is incomplete.
pub fn weights(times: [Minute], rule: DayRule) -> List<Weight>? {
  require is_one_day(times)
  claim (result is not none) == is_complete(times, rule)

  // Every minute of the day is given to a reading, once.
  claim if result is some(shares) { shares.size == times.size and shares.sum() == whole_day }
  claim if result is some(shares) {
    every at, share in shares { share == stands_for(times, at) }
  }

  if not is_complete(times, rule) { return none }
  var shares = List<Weight>()
  for at in 0..times.size {
    // So far, the gaps between these readings are counted twice, and the two outside them once.
    invariant shares.sum()
      == if at == 0 {
        0
      } else {
        2 * (times[at - 1] - times[0]) + gap_before(times, 0) + gap_before(times, at % times.size)
      }

    shares.push(gap_before(times, at) + gap_before(times, (at + 1) % times.size))
  }

  shares
}

// Adds up the first `count` readings, in tenths, each times the half minutes that it stands for.
spec fn weighted_total(readings: [Reading], count: Int) -> Int {
  if not 0 < count <= readings.size { return 0 }
  weighted_total(readings, count - 1)
    + readings[count - 1].value.units * stands_for(readings.map(reading => reading.time), count - 1)
}

pub spec fn is_mean_of(found: Value?, readings: [Reading], rule: DayRule) -> Bool {
  (found is not none) == meets_rule(readings.map(reading => reading.time), rule)
    and if found is some(value) {
      (any reading in readings { reading.value <= value })
        and (any reading in readings { value <= reading.value })
        and is_rounded(value.units, weighted_total(readings, readings.size), 2880)
    }
}

// Returns none if the day is incomplete.
pub fn mean(readings: [Reading], rule: DayRule) -> Value? {
  claim is_mean_of(result, readings, rule)

  shares = try weights(readings.map(reading => reading.time), rule)
  spec lowest = readings.map(reading => reading.value).min() else 0
  spec highest = readings.map(reading => reading.value).max() else 0
  var total: Tenths = 0
  for at, reading in readings {
    invariant lowest.units * shares[..at].sum() <= total.units <= highest.units * shares[..at].sum()
    invariant total.units == weighted_total(readings, at)

    total += reading.value * shares[at]
  }

  total.div(whole_day, :half_up)
}
