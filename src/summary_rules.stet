// What `summarize` claims of its figures, in terms of the log and the station's rules. These use
// none of the code's tables, so that a slip in one can't change the claims too. They're in the
// order of its claims.
part of summary

// ---- Which readings count toward a day or a month

spec fn day_interval(date: time.Date) -> Interval {
  Interval { start: date.day_number() * 1440, end: (date.day_number() + 1) * 1440 }
}

spec fn month_interval(month: time.YearMonth) -> Interval {
  Interval { start: day_interval(month.first_day()).start, end: day_interval(month.last_day()).end }
}

spec fn taken_in(log: [Observation], interval: Interval) -> [Observation] {
  log.filter(seen => interval.start <= seen.time < interval.end)
}

spec fn reading_in(seen: Observation, element: Element) -> Reading? {
  value: Value? = match element {
    :temperature => seen.temperature
    :pressure => seen.pressure
    :speed => seen.speed
    :gust => seen.gust
  }

  if value is some(number) { Reading { time: seen.time, value: number } } else { none }
}

spec fn readings_in(log: [Observation], element: Element) -> [Reading] {
  log.filter_map(seen => reading_in(seen, element))
}

spec fn belonging_to(
  home: Interval,
  period_readings: [PeriodReading],
  slack: Slack,
) -> [PeriodReading] {
  period_readings.filter(reading => belongs(reading.period, home, slack))
}

// A period counts toward one day at most, and toward one month at most, which is that day's.
pub proof fn a_period_counts_once(period: Period, slack: Slack, date: time.Date, other: time.Date) {
  claim if belongs(period, day_interval(date), slack)
      and belongs(period, day_interval(other), slack) {
    date == other
  }

  claim if belongs(period, month_interval(date.year_month()), slack)
      and belongs(period, month_interval(other.year_month()), slack) {
    date.year_month() == other.year_month()
  }

  claim if belongs(period, day_interval(date), slack) {
    belongs(period, month_interval(date.year_month()), slack)
  }
}

spec fn is_stray(period: Period, month: Interval, slack: Slack) -> Bool {
  opaque
  period.from < month.end
    and month.start < period.to
    and every other: time.YearMonth { not belongs(period, month_interval(other), slack) }
}

spec fn strays_in(
  month: Interval,
  period_readings: [PeriodReading],
  slack: Slack,
) -> [PeriodReading] {
  period_readings.filter(reading => is_stray(reading.period, month, slack))
}

// ---- Days

spec fn has_each_day(days: [Day], month: time.YearMonth) -> Bool {
  days.size == month.last_day().day and every at, day in days {
    day.date.year == month.year and day.date.month == month.month and day.date.day == at + 1
  }
}

spec fn is_day_of(day: Day, log: [Observation], max_min: MaxMin, station: Station) -> Bool {
  opaque
  whole_day = day_interval(day.date)
  taken = taken_in(log, whole_day)
  temperatures = readings_in(taken, :temperature)
  rule = station.complete_day
  daily.is_mean_of(day.temperature, temperatures, rule)
    and is_day_extreme(day.maximum, :highest, temperatures, max_min.maxima, whole_day, station)
    and is_day_extreme(day.minimum, :lowest, temperatures, max_min.minima, whole_day, station)
    and daily.is_mean_of(day.pressure, readings_in(taken, :pressure), rule)
    and is_speed_of(day.speed, taken, station)
    and are_winds_of(day.winds, taken, station)
    and (day.resultant is none) == (day.winds is none)
    and (day.prevailing is none) == (day.winds is none)
    and (if day.prevailing is some(found) and day.winds is some(shares) {
      wind_table.is_prevailing(found, shares)
    })
    and day.blizzard == blizzard.verdict_by_rules(whole_day, log, station.blizzard, rule)
}

spec fn is_day_extreme(
  found: DayExtreme,
  end: End,
  readings: [Reading],
  period_readings: [PeriodReading],
  day: Interval,
  station: Station,
) -> Bool {
  own = belonging_to(day, period_readings, station.max_min_slack_minutes)
  is_complete = daily.meets_rule(readings.map(reading => reading.time), station.complete_day)
  found.is_covered == periods.is_covered(day, own, station.max_min_slack_minutes)
    and (found.value is not none) == (found.is_covered or is_complete)
    and if found.value is not none { is_furthest(found.value, end, readings, own) }
}

// Whether `found` was really read, and nothing that counts toward it lies beyond it.
spec fn is_furthest(
  found: Value?,
  end: End,
  readings: [Reading],
  period_readings: [PeriodReading],
) -> Bool {
  extreme = found else return readings.is_empty() and period_readings.is_empty()
  ((any reading in readings { reading.value == extreme })
      or (any reading in period_readings { reading.value == extreme }))
    and (every reading in readings {
      if end == :highest { reading.value <= extreme } else { reading.value >= extreme }
    })
    and (every reading in period_readings {
      if end == :highest { reading.value <= extreme } else { reading.value >= extreme }
    })
}

// ---- Winds

spec fn wind_in(seen: Observation, calm_below: CalmLimit) -> Wind {
  speed = seen.speed else return :missing
  if speed < calm_below { return :calm }
  if seen.direction is some(:degrees(degrees)) { return :from(degrees, speed) }
  if seen.direction is none { :missing } else { :variable(speed) }
}

spec fn winds_in(log: [Observation], calm_below: CalmLimit) -> [TimedWind] {
  log.map(seen => TimedWind { time: seen.time, wind: wind_in(seen, calm_below) })
}

spec fn counts_each_wind(counts: [Int], taken: [Observation], calm_below: CalmLimit) -> Bool {
  opaque
  counts.size == 19 and counts.sum() == taken.size and every heading: Heading {
    counts[Int(heading)] == taken.count(seen => belongs_in(wind_in(seen, calm_below), heading))
  }
}

// The air was seen to move, but the wind lacks its direction or its speed.
spec fn was_half_read(seen: Observation, calm_below: CalmLimit) -> Bool {
  speed = seen.speed else return seen.direction is not none
  speed >= calm_below and seen.direction is none
}

// Whether half-read winds outnumber those from a sector, which don't make a complete day either.
spec fn lacks_sectors(taken: [Observation], station: Station) -> Bool {
  from_sector = winds_in(taken, station.calm_below_kt).filter(timed => timed.wind is :from(_, _))
  taken.count(seen => was_half_read(seen, station.calm_below_kt)) > from_sector.size
    and not daily.meets_rule(from_sector.map(timed => timed.time), station.complete_day)
}

spec fn are_winds_of(found: List<Share>?, taken: [Observation], station: Station) -> Bool {
  if lacks_sectors(taken, station) { return found is none }
  wind.are_shares_of(found, winds_in(taken, station.calm_below_kt), station.complete_day)
}

// Whether directions with no speed outnumber the speeds that aren't calm, which don't make a
// complete day either.
spec fn lacks_speeds(taken: [Observation], station: Station) -> Bool {
  moving = readings_in(taken, :speed).filter(speed => speed.value >= station.calm_below_kt)
  taken.count(seen => seen.direction is not none and seen.speed is none) > moving.size
    and not daily.meets_rule(moving.map(speed => speed.time), station.complete_day)
}

spec fn is_speed_of(found: Value?, taken: [Observation], station: Station) -> Bool {
  if lacks_speeds(taken, station) { return found is none }
  daily.is_mean_of(found, readings_in(taken, :speed), station.complete_day)
}

spec fn lacks_winds(days: [Day], rule: MonthRule) -> Bool {
  monthly.falls_short(days.map(day => day.winds is none), rule)
}

spec fn are_time_shares_of(figure: Figure<TimeShares>, days: [Day], rule: MonthRule) -> Bool {
  (figure is :withheld(_)) == lacks_winds(days, rule)
    and if figure is :given(shares) {
      wind_table.is_prevailing(shares.prevailing, wind_table.all_winds(days.map(day => day.winds)))
    }
}

spec fn has_half_read_wind(date: time.Date, log: [Observation], calm_below: CalmLimit) -> Bool {
  opaque
  any seen in taken_in(log, day_interval(date)) { was_half_read(seen, calm_below) }
}

// Whether no prevailing wind is `none` if a day that it comes from had a half-read wind.
spec fn is_none_only_without_half_read(
  days: [Day],
  winds: WindTable,
  log: [Observation],
  calm_below: CalmLimit,
) -> Bool {
  opaque
  (every day in days {
    if day.prevailing == :no_sector { not has_half_read_wind(day.date, log, calm_below) }
  })
    and (if winds.time is :given(shares) and shares.prevailing == :no_sector {
      every day in days {
        day.winds is none or not has_half_read_wind(day.date, log, calm_below)
      }
    })
}

// Whether the vane showed a wind whose speed wasn't read, and every speed that was read is calm.
spec fn has_only_calms_for_wind(
  date: time.Date,
  log: [Observation],
  calm_below: CalmLimit,
) -> Bool {
  opaque
  taken = taken_in(log, day_interval(date))
  (any seen in taken { seen.direction is not none and seen.speed is none })
    and (every seen in taken {
      if seen.speed is some(speed) { speed < calm_below }
    })
}

// ---- Monthly means

spec fn has_each_mean(rows: [MeanRow]) -> Bool { rows.map(row => row.mean) == Mean.all }

spec fn daily_values(days: [Day], mean: Mean) -> [Value?] {
  days.map(day => match mean {
    :temperature => day.temperature
    :daily_maximum => day.maximum.value
    :daily_minimum => day.minimum.value
    :pressure => day.pressure
    :wind_speed => day.speed
  })
}

spec fn is_mean_row_of(row: MeanRow, days: [Day], rule: MonthRule, normals: Normals) -> Bool {
  opaque
  values = daily_values(days, row.mean)
  normal: Value? = match row.mean {
    :temperature => normals.temperature_c
    :daily_maximum => normals.daily_maximum_c
    :daily_minimum => normals.daily_minimum_c
    :pressure => normals.pressure_hpa
    :wind_speed => normals.wind_kt
  }

  monthly.is_mean_of(row.figure, values, rule)
    and monthly.are_gaps_of(row.gaps, values.map(value => value is none))
    and row.normal == normal
}

spec fn are_mean_rows_of(
  rows: [MeanRow],
  month: time.YearMonth,
  days: [Day],
  station: Station,
) -> Bool {
  opaque
  any normals: Normals {
    station.has_normals(normals, month.month)
      and every row in rows { is_mean_row_of(row, days, station.complete_month, normals) }
  }
}

// ---- Extremes

spec fn has_each_kind(rows: [ExtremeRow]) -> Bool { rows.map(row => row.kind) == Kind.all }

spec fn has_wind_above_gusts(taken: [Observation]) -> Bool {
  gusts = readings_in(taken, :gust)
  not gusts.is_empty() and any speed in readings_in(taken, :speed) {
    every gust in gusts { speed.value > gust.value }
  }
}

// The element whose readings an extreme is taken from.
spec fn element_for(kind: Kind, taken: [Observation]) -> Element {
  match kind {
    :highest_temperature | :lowest_temperature => :temperature
    :highest_pressure | :lowest_pressure => :pressure
    :highest_wind => :speed
    :highest_gust => if has_wind_above_gusts(taken) { :speed } else { :gust }
  }
}

spec fn period_readings_in(max_min: MaxMin, kind: Kind) -> [PeriodReading] {
  if kind == :highest_temperature { return max_min.maxima }
  if kind == :lowest_temperature { max_min.minima } else { [] }
}

spec fn own_for(kind: Kind, month: Interval, max_min: MaxMin, slack: Slack) -> [PeriodReading] {
  belonging_to(month, period_readings_in(max_min, kind), slack)
}

spec fn is_extreme(value: Value?, kind: Kind, taken: [Observation], own: [PeriodReading]) -> Bool {
  end: End = if kind is :lowest_temperature | :lowest_pressure { :lowest } else { :highest }
  is_furthest(value, end, readings_in(taken, element_for(kind, taken)), own)
}

// A period is named only if no ordinary reading equals it.
spec fn is_from_its_source(
  extreme: Extreme,
  kind: Kind,
  taken: [Observation],
  own: [PeriodReading],
) -> Bool {
  readings = readings_in(taken, element_for(kind, taken))
  (extreme.source == :wind_as_gust) == (kind == :highest_gust and has_wind_above_gusts(taken))
    and if extreme.source is :period(period) {
      (any reading in own { reading.period == period and reading.value == extreme.value })
        and extreme.time == period.to
        and every reading in readings { reading.value != extreme.value }
    } else {
      readings.has(Reading { time: extreme.time, value: extreme.value })
    }
}

spec fn is_extreme_row_of(
  row: ExtremeRow,
  taken: [Observation],
  month: Interval,
  max_min: MaxMin,
  slack: Slack,
  days: [Day],
) -> Bool {
  opaque
  own = own_for(row.kind, month, max_min, slack)
  is_extreme(row.extreme?.value, row.kind, taken, own)
    and (if row.extreme is some(extreme) { is_from_its_source(extreme, row.kind, taken, own) })
    and row.missing_days == days.count(day => match row.kind {
      :highest_temperature => day.maximum.value is none
      :lowest_temperature => day.minimum.value is none
      :highest_pressure | :lowest_pressure => day.pressure is none
      :highest_wind | :highest_gust => day.speed is none
    })
}

spec fn lists_uncounted(row: ExtremeRow, month: Interval, max_min: MaxMin, slack: Slack) -> Bool {
  opaque
  row.uncounted == strays_in(month, period_readings_in(max_min, row.kind), slack).filter(stray => {
    if row.extreme is some(extreme) {
      records.is_beyond(:extreme(row.kind), stray.value, extreme.value)
    } else {
      true
    }
  })
}

spec fn are_extreme_rows_of(
  rows: [ExtremeRow],
  taken: [Observation],
  month: Interval,
  max_min: MaxMin,
  days: [Day],
  station: Station,
) -> Bool {
  opaque
  slack = station.max_min_slack_minutes
  every row in rows {
    is_extreme_row_of(row, taken, month, max_min, slack, days)
      and lists_uncounted(row, month, max_min, slack)
  }
}

spec fn is_within_extreme(day: Day, row: ExtremeRow) -> Bool {
  opaque
  (if row.kind == :highest_temperature and day.maximum.value is some(value) {
    row.extreme is some(highest) and value <= highest.value
  })
    and (if row.kind == :lowest_temperature and day.minimum.value is some(value) {
      row.extreme is some(lowest) and value >= lowest.value
    })
}

spec fn are_within_extremes(days: [Day], rows: [ExtremeRow]) -> Bool {
  opaque
  every row in rows {
    every day in days { is_within_extreme(day, row) }
  }
}

// ---- Records

// Whether `value` is the figure that the summary itself gives, or none if it gives none.
spec fn is_figure_for(
  category: Category,
  value: Value?,
  means: [MeanRow],
  month_extremes: [ExtremeRow],
) -> Bool {
  opaque
  if category is :extreme(kind) {
    return any row in month_extremes { row.kind == kind and row.extreme?.value == value }
  }

  any row in means {
    row.mean == :temperature
      and if row.figure is :given(mean) { value == mean } else { value is none }
  }
}

// Only the month's own figures are compared with the records, and each of them is.
spec fn are_record_rows_of(
  rows: [RecordRow],
  month: time.YearMonth,
  means: [MeanRow],
  month_extremes: [ExtremeRow],
  past_records: [Record],
) -> Bool {
  opaque
  (every row in rows {
    is_figure_for(row.category, row.value, means, month_extremes)
      and records.is_standing(row.standing, past_records, row.category, month, row.value)
  })
    and (every category: Category {
      (any row in rows { row.category == category })
        or is_figure_for(category, none, means, month_extremes)
    })
}

spec fn tops_all_winds(value: Value, taken: [Observation]) -> Bool {
  every seen in taken {
    (if seen.speed is some(speed) { speed <= value })
      and (if seen.gust is some(gust) { gust <= value })
  }
}

spec fn gust_tops_all_winds(
  month_extremes: [ExtremeRow],
  rows: [RecordRow],
  taken: [Observation],
) -> Bool {
  opaque
  (every row in month_extremes {
    if row.kind == :highest_gust and row.extreme is some(gust) { tops_all_winds(gust.value, taken) }
  })
    and (every row in rows {
      if row.category == :extreme(:highest_gust) { tops_all_winds(row.value, taken) }
    })
}

spec fn no_withheld_mean_competes(rows: [RecordRow], days: [Day], rule: MonthRule) -> Bool {
  opaque
  if monthly.falls_short(days.map(day => day.temperature is none), rule) {
    every row in rows { row.category is not (:warmest_month | :coldest_month) }
  }
}

// ---- Outages

// Whether any minute of the outage lies from `first` to `last`.
spec fn touches(outage: Outage, first: Int, last: Int) -> Bool {
  outage.from <= last and not (outage.to is some(end) and end < first)
}

spec fn is_listed(outage: Outage, month: Interval, periods: [Period], slack: Slack) -> Bool {
  opaque
  touches(outage, month.start, month.end - 1)
    or (outage.instrument is :max_thermometer | :min_thermometer and any period in periods {
      belongs(period, month, slack) and touches(outage, period.from, period.to)
    })
}

spec fn are_listed(
  listed: [Outage],
  all: [Outage],
  month: Interval,
  periods: [Period],
  slack: Slack,
) -> Bool {
  listed == all.filter(outage => is_listed(outage, month, periods, slack))
}

// Whether the outage would by itself void the maximum or the minimum of that period.
spec fn voids(outage: Outage, period: Period) -> Bool {
  is_out_during([outage], :max_thermometer, period.from, period.to)
    or is_out_during([outage], :min_thermometer, period.from, period.to)
}

spec fn lists_voiding(
  listed: [Outage],
  all: [Outage],
  month: Interval,
  periods: [Period],
  slack: Slack,
) -> Bool {
  opaque
  every outage in all {
    every period in periods {
      if belongs(period, month, slack) and voids(outage, period) { listed.has(outage) }
    }
  }
}
