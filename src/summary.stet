// Works out all of a month's figures.
part summary_rules, proofs/summary

import time
import ./blizzard { Evidence, Verdict }
import ./clock { Interval }
import ./daily { Reading }
import ./extremes { End, Kind }
import ./periods { Period, PeriodReading, Slack, belongs }
import ./max_min { MaxMin }
import ./measures { Element, Tenths, Value }
import ./monthly { Figure, Gaps, MonthRule }
import ./observations { Observation }
import ./outages { Outage, is_out_during }
import ./records { Category, Record, Standing }
import ./station { Normals, Station }
import ./vector_mean { Resultant }
import ./wind { CalmLimit, Share, TimedWind, Wind }
import ./wind_table { Heading, Prevailing, WindTable, belongs_in }

// A day's maximum or minimum. It has a value if that thermometer covers the day, or the ordinary
// readings are complete.
pub data DayExtreme { value: Value?, is_covered: Bool }

// Each value is none if the day's readings of that element are incomplete.
pub data Day {
  date: time.Date,
  temperature: Value?,
  maximum: DayExtreme,
  minimum: DayExtreme,
  pressure: Value?,
  speed: Value?,
  winds: List<Share>?,
  resultant: Resultant?,
  prevailing: Prevailing?,
  blizzard: Verdict,
}

pub table Mean  | title: Str {
  temperature   | "Temperature (C)"
  daily_maximum | "Daily maximum (C)"
  daily_minimum | "Daily minimum (C)"
  pressure      | "Pressure (hPa)"
  wind_speed    | "Wind speed (kt)"
}

fn Day.value(self, mean: Mean) -> Value? {
  match mean {
    :temperature => @temperature
    :daily_maximum => @maximum.value
    :daily_minimum => @minimum.value
    :pressure => @pressure
    :wind_speed => @speed
  }
}

table normal_of(normals: Normals, mean: Mean) -> Value? {
  _ | :temperature   => normals.temperature_c
  _ | :daily_maximum => normals.daily_maximum_c
  _ | :daily_minimum => normals.daily_minimum_c
  _ | :pressure      => normals.pressure_hpa
  _ | :wind_speed    => normals.wind_kt
}

pub data MeanRow { mean: Mean, figure: Figure<Value>, gaps: Gaps, normal: Value? }

pub fn MeanRow.departure(self) -> Tenths? {
  claim (result is none) == (@figure is :withheld(_) or @normal is none)
  claim if result is some(departure) {
    @figure is :given(value) and @normal is some(normal) and normal + departure == value
  }

  value = try @figure.value()
  normal = try @normal
  value - normal
}

pub data ExtremeRow {
  kind: Kind,
  reading: Reading?,
  is_wind_as_gust: Bool,           // The highest wind stands as the highest gust.
  from_period: PeriodReading?,     // The maximum or minimum thermometer gave the reading.
  uncounted: List<PeriodReading>,  // These go beyond the reading, but may be another month's.
  missing_days: Size,
}

pub data RecordRow { category: Category, value: Value, standing: Standing }

pub data Summary {
  month: time.YearMonth,
  observation_count: Size,
  days: List<Day>,
  means: List<MeanRow>,
  extremes: List<ExtremeRow>,
  records: List<RecordRow>,
  resultant: Figure<Resultant>,
  wind_table: WindTable,
  outages: List<Outage>,
}

fn observed_in(log: [Observation], interval: Interval) -> List<Observation> {
  claim result == taken_in(log, interval)

  log.filter(observation => interval.has(observation.time))
}

fn readings_of(log: [Observation], element: Element) -> List<Reading> {
  claim result == readings_in(log, element)

  log.filter_map(observation => Reading {
    time: observation.time,
    value: try observation.value(element),
  })
}

fn winds_of(log: [Observation], station: Station) -> List<TimedWind> {
  claim result == winds_in(log, station.calm_below_kt)

  log.map(observation => TimedWind {
    time: observation.time,
    wind: wind.classify(observation.direction, observation.speed, station.calm_below_kt),
  })
}

// A calm needs only one instrument. So if the other fails, calms could fill a windy day.
fn day_winds(in_day: [Observation], station: Station) -> List<Share>? {
  claim are_winds_of(result, in_day, station)

  winds = winds_of(in_day, station)
  from_sector = winds.filter(timed => timed.wind is :from(_, _)).map(timed => timed.time)
  half_read =
    in_day.count(seen => wind.is_half_read(seen.direction, seen.speed, station.calm_below_kt))
  if not daily.makes_up_for(from_sector, half_read, station.complete_day) { return none }
  wind.share_out_day(winds, station.complete_day)
}

// The word CALM needs no speed. So if the anemometer gives none, calms could fill a windy day.
fn day_speed(in_day: [Observation], station: Station) -> Value? {
  claim is_speed_of(result, in_day, station)

  speeds = readings_of(in_day, :speed)
  moving = speeds.filter(speed => speed.value >= station.calm_below_kt).map(speed => speed.time)
  unmeasured = in_day.count(seen => seen.direction is not none and seen.speed is none)
  if not daily.makes_up_for(moving, unmeasured, station.complete_day) { return none }
  daily.mean(speeds, station.complete_day)
}

fn own_period_readings(
  home: Interval,
  period_readings: [PeriodReading],
  slack: Slack,
) -> List<PeriodReading> {
  claim result == belonging_to(home, period_readings, slack)

  period_readings.filter(reading => reading.period.belongs_to(home, slack))
}

fn day_extreme(
  end: End,
  readings: [Reading],
  period_readings: [PeriodReading],
  day: Interval,
  station: Station,
) -> DayExtreme {
  claim is_day_extreme(result, end, readings, period_readings, day, station)

  own = own_period_readings(day, period_readings, station.max_min_slack_minutes)
  is_covered = periods.covers(own, day, station.max_min_slack_minutes)
  is_complete = daily.is_complete(readings.map(reading => reading.time), station.complete_day)
  ordinary = extremes.find(readings, end)?.value
  value = extremes.find_in_periods(own, ordinary, end)?.value else ordinary
  DayExtreme { value: if is_covered or is_complete { value } else { none }, is_covered }
}

fn summarize_day(
  date: time.Date,
  in_month: [Observation],
  max_min: MaxMin,
  evidence: Evidence,
  station: Station,
) -> Day {
  proved require evidence.definition == station.blizzard
  proved require taken_in(in_month, day_interval(date))
    == taken_in(evidence.log, day_interval(date))
  claim result.date == date and is_day_of(result, evidence.log, max_min, station)

  rule = station.complete_day
  whole_day = Interval(date, date)
  in_day = observed_in(in_month, whole_day)
  temperatures = readings_of(in_day, :temperature)
  winds = day_winds(in_day, station)
  Day {
    date,
    temperature: daily.mean(temperatures, rule),
    maximum: day_extreme(:highest, temperatures, max_min.maxima, whole_day, station),
    minimum: day_extreme(:lowest, temperatures, max_min.minima, whole_day, station),
    pressure: daily.mean(readings_of(in_day, :pressure), rule),
    speed: day_speed(in_day, station),
    winds,
    resultant: winds.map(shares => vector_mean.of_day(shares).resultant(station.calm_below_kt)),
    prevailing: winds.map(shares => wind_table.prevailing(shares)),
    blizzard: evidence.verdict(whole_day, rule),
  }
}

fn mean_row(mean: Mean, days: [Day], rule: MonthRule, normals: Normals) -> MeanRow {
  claim result.mean == mean and is_mean_row_of(result, days, rule, normals)

  values = days.map(day => day.value(mean))
  MeanRow {
    mean,
    figure: monthly.mean(values, rule),
    gaps: monthly.gaps(monthly.missing_days(values)),
    normal: normal_of(normals, mean),
  }
}

fn Day.is_missing(self, kind: Kind) -> Bool {
  match kind {
    :highest_temperature => @maximum.value is none
    :lowest_temperature => @minimum.value is none
    :highest_pressure | :lowest_pressure => @pressure is none
    // Gusts are only logged when there are some, so they were watched for whenever the wind was.
    :highest_wind | :highest_gust => @speed is none
  }
}

// Returns the highest wind, if there are logged gusts and it's above them all. A gust is usually
// logged only when it stands well above the wind, so a strong, steady wind often has none.
fn wind_above_gusts(in_month: [Observation]) -> Reading? {
  gust = try extremes.find(readings_of(in_month, :gust), :highest)
  speed = try extremes.find(readings_of(in_month, :speed), :highest)
  if speed.value > gust.value { speed } else { none }
}

fn strays_into(month: Interval, period: Period, slack: Slack) -> Bool {
  require month.start < month.end
  claim result == is_stray(period, month, slack)

  period.minutes_in(month) > 0 and not period.has_month(slack)
}

// Returns those that are partly in the month, but belong to no month.
fn stray_period_readings(
  month: Interval,
  period_readings: [PeriodReading],
  slack: Slack,
) -> List<PeriodReading> {
  require month.start < month.end
  claim result == strays_in(month, period_readings, slack)

  period_readings.filter(reading => strays_into(month, reading.period, slack))
}

fn period_readings_for(kind: Kind, max_min: MaxMin) -> [PeriodReading] {
  match kind {
    :highest_temperature => max_min.maxima
    :lowest_temperature => max_min.minima
    :highest_pressure | :lowest_pressure | :highest_wind | :highest_gust => []
  }
}

// A reading counts even if its day is incomplete, since it was really taken.
fn extreme_row(
  kind: Kind,
  in_month: [Observation],
  month: Interval,
  max_min: MaxMin,
  slack: Slack,
  days: [Day],
) -> ExtremeRow {
  claim result.kind == kind and is_extreme_row_of(result, in_month, month, max_min, slack, days)
  claim lists_uncounted(result, month, max_min, slack)
  claim if kind == :highest_gust and result.reading is some(gust) {
    tops_all_winds(gust.value, in_month)
  }

  stand_in = if kind == :highest_gust { wind_above_gusts(in_month) } else { none }
  ordinary = stand_in else extremes.find(readings_of(in_month, kind.element), kind.end)
  period_readings = period_readings_for(kind, max_min)
  own = own_period_readings(month, period_readings, slack)
  beyond = extremes.find_in_periods(own, ordinary?.value, kind.end)
  reading = beyond?.when_read() else ordinary
  ExtremeRow {
    kind,
    reading,
    is_wind_as_gust: stand_in is not none,
    from_period: beyond,
    uncounted: stray_period_readings(month, period_readings, slack)
      .filter(stray => kind.end.passes(stray.value, reading?.value)),
    missing_days: days.count(day => day.is_missing(kind)),
  }
}

// Returns this month's figure for a category, or none if there's none to set a record with.
fn contender(
  category: Category,
  in_month: [Observation],
  month: Interval,
  max_min: MaxMin,
  slack: Slack,
  days: [Day],
  rule: MonthRule,
) -> Value? {
  claim is_figure_for(category, result, in_month, month, max_min, slack, days, rule)

  match category {
    :extreme(kind) => extreme_row(kind, in_month, month, max_min, slack, days).reading?.value
    :warmest_month | :coldest_month =>
      monthly.mean(days.map(day => day.value(:temperature)), rule).value()
  }
}

fn listed_outages(
  outages: [Outage],
  month: Interval,
  periods: [Period],
  slack: Slack,
) -> List<Outage> {
  require month.start < month.end
  claim result == outages.filter(outage => is_listed(outage, month, periods, slack))

  // Each of the month's own periods overlaps it, so together with it they make one stretch of time.
  var first = month.start, last = month.end - 1
  for at, period in periods {
    invariant first <= month.start and month.end - 1 <= last
    invariant every done in periods[..at] {
      if belongs(done, month, slack) { first <= done.from and done.to <= last }
    }

    invariant first == month.start
      or any own in periods { belongs(own, month, slack) and own.from == first }
    invariant last == month.end - 1
      or any own in periods { belongs(own, month, slack) and own.to == last }

    if not period.belongs_to(month, slack) { continue }
    first = min(first, period.from)
    last = max(last, period.to)
  }

  outages.filter(outage => match outage.instrument {
    :max_thermometer | :min_thermometer => outage.overlaps(first, last)
    else => outage.overlaps(month.start, month.end - 1)
  })
}

// `log` is in order of time, with one observation for each time, and may cover other months too.
pub fn summarize(
  month: time.YearMonth,
  station: Station,
  log: [Observation],
  max_min: MaxMin,
  outages: [Outage],
  past_records: [Record],
) -> Summary {
  proved require blizzard.is_in_order(log)
  proved require every seen in log { observations.respects(seen, outages) }
  proved require max_min.is_sound(outages)
  spec taken = taken_in(log, month_interval(month))
  claim result.month == month and has_each_day(result.days, month)
  claim result.observation_count == taken.size
  claim every day in result.days { is_day_of(day, log, max_min, station) }
  claim result.means.map(row => row.mean) == Mean.all
  claim any normals: Normals {
    station.has_normals(normals, month.month) and every row in result.means {
      is_mean_row_of(row, result.days, station.complete_month, normals)
    }
  }

  claim result.extremes.map(row => row.kind) == Kind.all
  claim every row in result.extremes {
    is_extreme_row_of(
      row,
      taken,
      month_interval(month),
      max_min,
      station.max_min_slack_minutes,
      result.days,
    )
  }

  claim every row in result.extremes {
    lists_uncounted(row, month_interval(month), max_min, station.max_min_slack_minutes)
  }

  // No day's maximum or minimum goes beyond the month's, which the record is compared with.
  claim every row in result.extremes {
    every day in result.days { is_within_extreme(day, row) }
  }

  // Wherever a highest gust is given, nothing that the anemometer read that month is above it.
  claim every row in result.extremes {
    if row.kind == :highest_gust and row.reading is some(gust) { tops_all_winds(gust.value, taken) }
  }

  claim every row in result.records {
    if row.category == :extreme(:highest_gust) { tops_all_winds(row.value, taken) }
  }

  // Only the month's own figures are compared with the records, and each of them is.
  claim every row in result.records {
    is_figure_for(
      row.category,
      row.value,
      taken,
      month_interval(month),
      max_min,
      station.max_min_slack_minutes,
      result.days,
      station.complete_month,
    ) and records.is_standing(row.standing, past_records, row.category, month, row.value)
  }

  claim every category: Category {
    (any row in result.records { row.category == category })
      or is_figure_for(
        category,
        none,
        taken,
        month_interval(month),
        max_min,
        station.max_min_slack_minutes,
        result.days,
        station.complete_month,
      )
  }

  // A mean that's withheld sets no record.
  claim every row in result.records {
    if row.category is :warmest_month | :coldest_month {
      not monthly.falls_short(
        result.days.map(day => day.temperature is none),
        station.complete_month,
      )
    }
  }

  claim counts_each_wind(result.wind_table.counts, taken, station.calm_below_kt)
  spec lacks_winds =
    monthly.falls_short(result.days.map(day => day.winds is none), station.complete_month)
  claim (result.resultant is :withheld(_)) == lacks_winds
  claim (result.wind_table.time is :withheld(_)) == lacks_winds
  claim if result.wind_table.time is :given(shares) {
    wind_table.is_prevailing(
      shares.prevailing,
      wind_table.all_winds(result.days.map(day => day.winds)),
    )
  }

  // No day or month is said to have had only calm or variable winds if it had a half-read one.
  claim every day in result.days {
    if day.prevailing == :no_sector { not has_half_read_wind(day.date, log, station.calm_below_kt) }
  }

  claim if result.wind_table.time is :given(shares) and shares.prevailing == :no_sector {
    every day in result.days {
      day.winds is none or not has_half_read_wind(day.date, log, station.calm_below_kt)
    }
  }

  // A mean speed never rests on calms alone if the day had a direction without a speed.
  claim every day in result.days {
    if has_only_calms_for_wind(day.date, log, station.calm_below_kt) { day.speed is none }
  }

  claim result.outages == outages.filter(outage => {
    is_listed(outage, month_interval(month), max_min.periods, station.max_min_slack_minutes)
  })

  // No outage costs one of the month's own periods a reading without being listed.
  claim lists_voiding(
    result.outages,
    outages,
    month_interval(month),
    max_min.periods,
    station.max_min_slack_minutes,
  )

  whole_month = Interval(month.first_day(), month.last_day())
  in_month = observed_in(log, whole_month)
  dates = month.first_day().through(month.last_day())
  proof dates_fill_the_month(month)
  prove every date in dates {
    taken_in(in_month, day_interval(date)) == taken_in(log, day_interval(date))
  } by {
    narrowing(log, whole_month, day_interval(date))
  }

  slack = station.max_min_slack_minutes
  evidence = Evidence(log, station.blizzard)
  days = dates.map(date => summarize_day(date, in_month, max_min, evidence, station))
  normals = station.normals_for(month.month)
  means = Mean.all.map(mean => mean_row(mean, days, station.complete_month, normals))
  winds = winds_of(in_month, station).map(timed => timed.wind)
  vectors = days.map(day => day.winds.map(shares => vector_mean.of_day(shares)))
  proof headings_are_right(in_month, station.calm_below_kt)
  record_rows = Category.all().filter_map(category => {
    value =
      try contender(category, in_month, whole_month, max_min, slack, days, station.complete_month)
    RecordRow { category, value, standing: records.compare(past_records, category, month, value) }
  })

  extreme_rows =
    Kind.all.map(kind => extreme_row(kind, in_month, whole_month, max_min, slack, days))
  prove every row in extreme_rows {
    every day in days { is_within_extreme(day, row) }
  } by {
    day_is_within_extreme(day, row, days, whole_month, log, max_min, station)
  }

  proof calm_month_has_no_half_read_day(days, log, max_min, station)
  prove every day in days {
    if day.prevailing == :no_sector { not has_half_read_wind(day.date, log, station.calm_below_kt) }
  } by {
    half_read_day_has_a_sector(day, log, max_min, station)
  }

  prove every day in days {
    if has_only_calms_for_wind(day.date, log, station.calm_below_kt) { day.speed is none }
  } by {
    calms_alone_give_no_speed(day, log, max_min, station)
  }

  Summary {
    month,
    observation_count: in_month.size,
    days,
    means,
    extremes: extreme_rows,
    records: record_rows,
    resultant: vector_mean.of_month(vectors, station.complete_month, station.calm_below_kt),
    wind_table: wind_table.build(winds, days.map(day => day.winds), station.complete_month),
    outages: listed_outages(outages, whole_month, max_min.periods, slack),
  }
}
