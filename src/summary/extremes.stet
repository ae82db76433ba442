// The month's extremes. A reading counts even if its day is incomplete, since it was really taken.
part of summary

// Where an extreme came from: an ordinary reading of its own element, the highest wind standing as
// the highest gust, or a period of the maximum or minimum thermometer.
pub type Source = ordinary | wind_as_gust | period(Period)

// `time` is when it was first read.
pub data Extreme { value: Value, time: Minute, source: Source }

pub data ExtremeRow {
  kind: Kind,
  extreme: Extreme?,
  uncounted: List<PeriodReading>,  // These go beyond the extreme, but may be another month's.
  missing_days: Size,
}

fn ordinary_extreme(readings: [Reading], end: End) -> Extreme? {
  reading = try extremes.find(readings, end)
  Extreme { value: reading.value, time: reading.time, source: :ordinary }
}

// This serves a day too. `own` has one thermometer's periods that belong to the day or the month.
fn temperature_extreme(readings: [Reading], own: [PeriodReading], end: End) -> Extreme? {
  ordinary = ordinary_extreme(readings, end)
  beyond = extremes.find_in_periods(own, ordinary?.value, end) else return ordinary
  Extreme { value: beyond.value, time: beyond.period.to, source: :period(beyond.period) }
}

// A gust is usually logged only when it stands well above the wind, so a strong, steady wind often
// has none. But if no gust was logged at all, the station may not measure them.
fn highest_gust(in_month: [Observation]) -> Extreme? {
  gust = try ordinary_extreme(readings_of(in_month, :gust), :highest)
  speed = ordinary_extreme(readings_of(in_month, :speed), :highest) else return gust
  if speed.value > gust.value { Extreme { ..speed, source: :wind_as_gust } } else { gust }
}

// `own` is empty unless the extreme is a temperature.
fn month_extreme(kind: Kind, in_month: [Observation], own: [PeriodReading]) -> Extreme? {
  match kind {
    :highest_temperature | :lowest_temperature =>
      temperature_extreme(readings_of(in_month, kind.element), own, kind.end)
    :highest_pressure | :lowest_pressure | :highest_wind =>
      ordinary_extreme(readings_of(in_month, kind.element), kind.end)
    :highest_gust => highest_gust(in_month)
  }
}

fn period_readings_for(kind: Kind, max_min: MaxMin) -> [PeriodReading] {
  match kind {
    :highest_temperature => max_min.maxima
    :lowest_temperature => max_min.minima
    :highest_pressure | :lowest_pressure | :highest_wind | :highest_gust => []
  }
}

fn Day.is_missing(self, kind: Kind) -> Bool {
  match kind {
    :highest_temperature => @maximum.value is none
    :lowest_temperature => @minimum.value is none
    :highest_pressure | :lowest_pressure => @pressure is none
    // Gusts are only logged when there are some, so they were watched for whenever the wind was.
    :highest_wind | :highest_gust => @speed is none
  }
}

fn extreme_row(
  kind: Kind,
  in_month: [Observation],
  month: Interval,
  max_min: MaxMin,
  slack: Slack,
  days: [Day],
) -> ExtremeRow {
  require month.start < month.end
  claim result.kind == kind and is_extreme_row_of(result, in_month, month, max_min, slack, days)
  claim lists_uncounted(result, month, max_min, slack)

  period_readings = period_readings_for(kind, max_min)
  extreme = month_extreme(kind, in_month, own_period_readings(month, period_readings, slack))
  strays = stray_period_readings(month, period_readings, slack)
  ExtremeRow {
    kind,
    extreme,
    uncounted: strays.filter(stray => kind.end.passes(stray.value, extreme?.value)),
    missing_days: days.count(day => day.is_missing(kind)),
  }
}

fn extreme_rows(
  in_month: [Observation],
  month: Interval,
  max_min: MaxMin,
  days: [Day],
  station: Station,
) -> List<ExtremeRow> {
  require month.start < month.end
  claim has_each_kind(result)
    and are_extreme_rows_of(result, in_month, month, max_min, days, station)

  slack = station.max_min_slack_minutes
  Kind.all.map(kind => extreme_row(kind, in_month, month, max_min, slack, days))
}
