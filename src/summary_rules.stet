// What `summarize` claims of its figures, in terms of the log and the station's rules. These use
// none of the code's tables, so that a slip in one can't change the claims too.
part of summary

spec fn day_period(date: time.Date) -> Period {
  Period { start: date.day_number() * 1440, end: (date.day_number() + 1) * 1440 }
}

spec fn month_period(month: time.YearMonth) -> Period {
  Period { start: day_period(month.first_day()).start, end: day_period(month.last_day()).end }
}

spec fn has_each_day(days: [Day], month: time.YearMonth) -> Bool {
  days.size == month.last_day().day and every at, day in days {
    day.date.year == month.year and day.date.month == month.month and day.date.day == at + 1
  }
}

spec fn taken_in(log: [Observation], period: Period) -> [Observation] {
  log.filter(seen => period.start <= seen.time < period.end)
}

spec fn reading_in(seen: Observation, element: Element) -> Reading? {
  value: Value? = match element {
    :temperature => seen.temperature
    :pressure => seen.pressure
    :speed => seen.speed
    :gust => seen.gust
  }

  if value is some(number) { Reading { time: seen.time, value: number } } else { none }
}

spec fn readings_in(log: [Observation], element: Element) -> [Reading] {
  log.filter_map(seen => reading_in(seen, element))
}

spec fn is_day_of(day: Day, log: [Observation], station: Station) -> Bool {
  opaque
  period = day_period(day.date)
  taken = taken_in(log, period)
  rule = station.complete_day
  daily.are_values_of(day.temperature, readings_in(taken, :temperature), rule)
    and daily.are_values_of(day.pressure, readings_in(taken, :pressure), rule)
    and daily.are_values_of(day.speed, readings_in(taken, :speed), rule)
    and day.blizzard == blizzard.verdict_by_rules(period, log, station.blizzard, rule)
}

spec fn daily_values(days: [Day], mean: Mean) -> [Value?] {
  days.map(day => match mean {
    :temperature => day.temperature?.mean
    :daily_maximum => day.temperature?.highest
    :daily_minimum => day.temperature?.lowest
    :pressure => day.pressure?.mean
    :wind_speed => day.speed?.mean
  })
}

spec fn is_mean_row_of(row: MeanRow, days: [Day], rule: MonthRule, normals: Normals) -> Bool {
  opaque
  values = daily_values(days, row.mean)
  normal: Value? = match row.mean {
    :temperature => normals.temperature_c
    :daily_maximum => normals.daily_maximum_c
    :daily_minimum => normals.daily_minimum_c
    :pressure => normals.pressure_hpa
    :wind_speed => normals.wind_kt
  }

  monthly.is_mean_of(row.figure, values, rule)
    and monthly.are_gaps_of(row.gaps, values.map(value => value is none))
    and row.normal == normal
}
