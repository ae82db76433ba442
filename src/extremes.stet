// The month's highest and lowest readings.
import ./daily { Reading }
import ./measures { Element, Value }
import ./periods { PeriodReading }

pub type End = highest | lowest

pub table Kind        | title: Str                | element: Element | end: End {
  highest_temperature | "Highest temperature (C)" | :temperature     | :highest
  lowest_temperature  | "Lowest temperature (C)"  | :temperature     | :lowest
  highest_pressure    | "Highest pressure (hPa)"  | :pressure        | :highest
  lowest_pressure     | "Lowest pressure (hPa)"   | :pressure        | :lowest
  highest_wind        | "Highest wind (kt)"       | :speed           | :highest
  highest_gust        | "Highest gust (kt)"       | :gust            | :highest
}

pub fn End.beats(self, value: Value, other: Value) -> Bool {
  match self {
    :highest => value > other
    :lowest => value < other
  }
}

// Whether `value` beats the extreme so far, or there's none yet.
pub fn End.passes(self, value: Value, extreme: Value?) -> Bool {
  if extreme is some(other) { @beats(value, other) } else { true }
}

// If the extreme was read more than once, this returns the first reading of it.
pub fn find(readings: [Reading], end: End) -> Reading? {
  claim (result is none) == readings.is_empty()
  claim if result is some(extreme) {
    readings.has(extreme) and every reading in readings {
      if end == :highest { reading.value <= extreme.value } else { reading.value >= extreme.value }
    }
  }

  var extreme = try readings.first()
  for reading in readings {
    if end.beats(reading.value, extreme.value) { extreme = reading }
  }

  extreme
}

spec fn is_best_in_periods(
  found: PeriodReading?,
  period_readings: [PeriodReading],
  ordinary: Value?,
  end: End,
) -> Bool {
  best = found
    else return every reading in period_readings { not end.passes(reading.value, ordinary) }
  period_readings.has(best)
    and end.passes(best.value, ordinary)
    and every reading in period_readings { not end.beats(reading.value, best.value) }
}

// Returns the first of the most extreme ones, if it beats the `ordinary` extreme.
pub fn find_in_periods(
  period_readings: [PeriodReading],
  ordinary: Value?,
  end: End,
) -> PeriodReading? {
  claim is_best_in_periods(result, period_readings, ordinary, end)

  var best: PeriodReading? = none
  for reading in period_readings {
    if end.passes(reading.value, best?.value else ordinary) { best = reading }
  }

  best
}

test "the first of equal extremes is the one that's reported" {
  values: List<Value> = [-20, -5, -30, -5, -30]
  readings = List.filled_by(values.size, at => Reading { time: at, value: values[at] })
  expect find(readings, :highest) == Reading { time: 1, value: -5 }
  expect find(readings, :lowest) == Reading { time: 2, value: -30 }
}
