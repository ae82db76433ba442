// Lemmas for the claims on `summarize`.
part of summary

proof fn narrowing(log: [Observation], outer: Interval, inner: Interval) {
  require outer.start <= inner.start, inner.end <= outer.end
  claim taken_in(taken_in(log, outer), inner) == taken_in(log, inner)
}

proof fn dates_fill_the_month(month: time.YearMonth, log: [Observation]) {
  claim month.first_day().through(month.last_day()).size == month.last_day().day
  claim every at, date in month.first_day().through(month.last_day()) {
    date.year == month.year and date.month == month.month and date.day == at + 1
  }

  claim every date in month.first_day().through(month.last_day()) {
    taken_in(taken_in(log, month_interval(month)), day_interval(date))
      == taken_in(log, day_interval(date))
  } by {
    narrowing(log, month_interval(month), day_interval(date))
  }
}

proof fn headings_are_right(taken: [Observation], calm_below: CalmLimit) {
  claim every heading: Heading {
    winds_in(taken, calm_below)
        .map(timed => timed.wind)
        .count(wind => wind_table.heading_of(wind) == heading)
      == taken.count(seen => belongs_in(wind_in(seen, calm_below), heading))
  }

  prove every wind: Wind, heading: Heading {
    (wind_table.heading_of(wind) == heading) == belongs_in(wind, heading)
  }
}

proof fn half_read_day_has_a_sector(
  day: Day,
  log: [Observation],
  max_min: MaxMin,
  station: Station,
) {
  require is_day_of(day, log, max_min, station)
  claim if day.winds is some(shares) and has_half_read_wind(day.date, log, station.calm_below_kt) {
    any share in shares { share.wind is :from(_, _) }
  }

  claim if day.prevailing == :no_sector {
    not has_half_read_wind(day.date, log, station.calm_below_kt)
  }

  spec taken = taken_in(log, day_interval(day.date))
  spec winds = winds_in(taken, station.calm_below_kt)
  prove are_winds_of(day.winds, taken, station)
  if day.winds is some(shares) and has_half_read_wind(day.date, log, station.calm_below_kt) {
    prove winds.filter(timed => timed.wind is :from(_, _)).size > 0
    prove any timed in winds.filter(timed => timed.wind is not :missing) {
      timed.wind is :from(_, _)
    }

    prove any share in shares { share.wind is :from(_, _) }
  }
}

proof fn half_read_winds_leave_a_sector(
  summary: Summary,
  log: [Observation],
  max_min: MaxMin,
  station: Station,
) {
  spec days = summary.days
  spec all_winds = wind_table.all_winds(days.map(day => day.winds))

  require every day in days { is_day_of(day, log, max_min, station) }
  require are_time_shares_of(summary.wind_table.time, days, station.complete_month)

  claim is_none_only_without_half_read(days, summary.wind_table, log, station.calm_below_kt)

  prove every day in days {
    if day.prevailing == :no_sector { not has_half_read_wind(day.date, log, station.calm_below_kt) }
  } by {
    half_read_day_has_a_sector(day, log, max_min, station)
  }

  prove every day in days {
    if day.winds is not none and has_half_read_wind(day.date, log, station.calm_below_kt) {
      any share in all_winds { share.wind is :from(_, _) }
    }
  } by {
    half_read_day_has_a_sector(day, log, max_min, station)
  }
}

proof fn calms_alone_give_no_speed(
  day: Day,
  log: [Observation],
  max_min: MaxMin,
  station: Station,
) {
  require is_day_of(day, log, max_min, station)
  claim if has_only_calms_for_wind(day.date, log, station.calm_below_kt) { day.speed is none }

  spec taken = taken_in(log, day_interval(day.date))
  prove is_speed_of(day.speed, taken, station)
  if has_only_calms_for_wind(day.date, log, station.calm_below_kt) {
    prove every speed in readings_in(taken, :speed) { speed.value < station.calm_below_kt }
    prove lacks_speeds(taken, station)
  }
}

proof fn day_is_within_extreme(
  day: Day,
  row: ExtremeRow,
  days: [Day],
  month: Interval,
  log: [Observation],
  max_min: MaxMin,
  station: Station,
) {
  spec slack = station.max_min_slack_minutes

  require month.start <= day_interval(day.date).start, day_interval(day.date).end <= month.end
  require is_day_of(day, log, max_min, station)
  require is_extreme_row_of(row, taken_in(log, month), month, max_min, slack, days)

  claim is_within_extreme(day, row)

  // Whatever counts toward the day counts toward the month.
  spec whole_day = day_interval(day.date)
  spec day_readings = readings_in(taken_in(log, whole_day), :temperature)
  spec month_readings = readings_in(taken_in(log, month), :temperature)
  spec maxima = belonging_to(whole_day, max_min.maxima, slack)
  spec minima = belonging_to(whole_day, max_min.minima, slack)
  prove every reading in maxima { belonging_to(month, max_min.maxima, slack).has(reading) }
  prove every reading in minima { belonging_to(month, max_min.minima, slack).has(reading) }
  prove every reading in day_readings { month_readings.has(reading) }
  prove if day.maximum.value is not none {
    is_furthest(day.maximum.value, :highest, day_readings, maxima)
  }

  prove if day.minimum.value is not none {
    is_furthest(day.minimum.value, :lowest, day_readings, minima)
  }
}

proof fn days_are_within_extremes(
  days: [Day],
  rows: [ExtremeRow],
  month: time.YearMonth,
  log: [Observation],
  max_min: MaxMin,
  station: Station,
) {
  spec interval = month_interval(month)

  require has_each_day(days, month), every day in days { is_day_of(day, log, max_min, station) }
  require are_extreme_rows_of(rows, taken_in(log, interval), interval, max_min, days, station)

  claim are_within_extremes(days, rows)

  prove every row in rows {
    every day in days { is_within_extreme(day, row) }
  } by {
    day_is_within_extreme(day, row, days, interval, log, max_min, station)
  }
}

proof fn no_wind_is_above_the_gust(
  summary: Summary,
  taken: [Observation],
  month: Interval,
  max_min: MaxMin,
  station: Station,
  past_records: [Record],
) {
  require are_extreme_rows_of(summary.extremes, taken, month, max_min, summary.days, station)
  require are_record_rows_of(
    summary.records, summary.month, summary.means, summary.extremes, past_records,
  )
  claim gust_tops_all_winds(summary.extremes, summary.records, taken)
}

proof fn withheld_mean_has_no_record_row(
  summary: Summary,
  station: Station,
  past_records: [Record],
) {
  require are_mean_rows_of(summary.means, summary.month, summary.days, station)
  require are_record_rows_of(
    summary.records, summary.month, summary.means, summary.extremes, past_records,
  )
  claim no_withheld_mean_competes(summary.records, summary.days, station.complete_month)
}
