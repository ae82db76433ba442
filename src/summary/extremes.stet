// The month's extremes.
part of summary

pub data ExtremeRow {
  kind: Kind,
  reading: Reading?,
  is_wind_as_gust: Bool,           // The highest wind stands as the highest gust.
  from_period: PeriodReading?,     // The maximum or minimum thermometer gave the reading.
  uncounted: List<PeriodReading>,  // These go beyond the reading, but may be another month's.
  missing_days: Size,
}

fn Day.is_missing(self, kind: Kind) -> Bool {
  match kind {
    :highest_temperature => @maximum.value is none
    :lowest_temperature => @minimum.value is none
    :highest_pressure | :lowest_pressure => @pressure is none
    // Gusts are only logged when there are some, so they were watched for whenever the wind was.
    :highest_wind | :highest_gust => @speed is none
  }
}

// Returns the highest wind, if there are logged gusts and it's above them all. A gust is usually
// logged only when it stands well above the wind, so a strong, steady wind often has none.
fn wind_above_gusts(in_month: [Observation]) -> Reading? {
  gust = try extremes.find(readings_of(in_month, :gust), :highest)
  speed = try extremes.find(readings_of(in_month, :speed), :highest)
  if speed.value > gust.value { speed } else { none }
}

fn period_readings_for(kind: Kind, max_min: MaxMin) -> [PeriodReading] {
  match kind {
    :highest_temperature => max_min.maxima
    :lowest_temperature => max_min.minima
    :highest_pressure | :lowest_pressure | :highest_wind | :highest_gust => []
  }
}

// A reading counts even if its day is incomplete, since it was really taken.
fn extreme_row(
  kind: Kind,
  in_month: [Observation],
  month: Interval,
  max_min: MaxMin,
  slack: Slack,
  days: [Day],
) -> ExtremeRow {
  claim result.kind == kind and is_extreme_row_of(result, in_month, month, max_min, slack, days)
  claim lists_uncounted(result, month, max_min, slack)
  claim if kind == :highest_gust and result.reading is some(gust) {
    tops_all_winds(gust.value, in_month)
  }

  stand_in = if kind == :highest_gust { wind_above_gusts(in_month) } else { none }
  ordinary = stand_in else extremes.find(readings_of(in_month, kind.element), kind.end)
  period_readings = period_readings_for(kind, max_min)
  own = own_period_readings(month, period_readings, slack)
  beyond = extremes.find_in_periods(own, ordinary?.value, kind.end)
  reading = beyond?.when_read() else ordinary
  ExtremeRow {
    kind,
    reading,
    is_wind_as_gust: stand_in is not none,
    from_period: beyond,
    uncounted: stray_period_readings(month, period_readings, slack)
      .filter(stray => kind.end.passes(stray.value, reading?.value)),
    missing_days: days.count(day => day.is_missing(kind)),
  }
}
