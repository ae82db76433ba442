// Lemmas for the claims on `summarize`.
part of summary

proof fn narrowing(log: [Observation], outer: Interval, inner: Interval) {
  require outer.start <= inner.start, inner.end <= outer.end
  claim taken_in(taken_in(log, outer), inner) == taken_in(log, inner)
}

proof fn dates_fill_the_month(month: time.YearMonth) {
  claim month.first_day().through(month.last_day()).size == month.last_day().day
  claim every at, date in month.first_day().through(month.last_day()) {
    date.year == month.year and date.month == month.month and date.day == at + 1
  }
}

proof fn day_is_within_extreme(
  day: Day,
  row: ExtremeRow,
  days: [Day],
  month: Interval,
  log: [Observation],
  max_min: MaxMin,
  station: Station,
) {
  spec slack = station.max_min_slack_minutes

  require month.start <= day_interval(day.date).start, day_interval(day.date).end <= month.end
  require is_day_of(day, log, max_min, station)
  require is_extreme_row_of(row, taken_in(log, month), month, max_min, slack, days)

  claim is_within_extreme(day, row)

  // Whatever counts toward the day counts toward the month.
  spec whole_day = day_interval(day.date)
  spec day_readings = readings_in(taken_in(log, whole_day), :temperature)
  spec month_readings = readings_in(taken_in(log, month), :temperature)
  spec maxima = belonging_to(whole_day, max_min.maxima, slack)
  spec minima = belonging_to(whole_day, max_min.minima, slack)
  prove every reading in maxima { belonging_to(month, max_min.maxima, slack).has(reading) }
  prove every reading in minima { belonging_to(month, max_min.minima, slack).has(reading) }
  prove every reading in day_readings { month_readings.has(reading) }
  prove if day.maximum.value is not none {
    is_furthest(day.maximum.value, :highest, day_readings, maxima)
  }

  prove if day.minimum.value is not none {
    is_furthest(day.minimum.value, :lowest, day_readings, minima)
  }
}

proof fn headings_are_right(taken: [Observation], calm_below: CalmLimit) {
  claim every heading: Heading {
    winds_in(taken, calm_below)
        .map(timed => timed.wind)
        .count(wind => wind_table.heading_of(wind) == heading)
      == taken.count(seen => belongs_in(wind_in(seen, calm_below), heading))
  }

  prove every wind: Wind, heading: Heading {
    (wind_table.heading_of(wind) == heading) == belongs_in(wind, heading)
  }
}

proof fn half_read_day_has_a_sector(
  day: Day,
  log: [Observation],
  max_min: MaxMin,
  station: Station,
) {
  require is_day_of(day, log, max_min, station)
  claim if day.winds is some(shares) and has_half_read_wind(day.date, log, station.calm_below_kt) {
    any share in shares { share.wind is :from(_, _) }
  }

  claim if day.prevailing == :no_sector {
    not has_half_read_wind(day.date, log, station.calm_below_kt)
  }

  spec taken = taken_in(log, day_interval(day.date))
  spec winds = winds_in(taken, station.calm_below_kt)
  prove are_winds_of(day.winds, taken, station)
  if day.winds is some(shares) and has_half_read_wind(day.date, log, station.calm_below_kt) {
    prove winds.filter(timed => timed.wind is :from(_, _)).size > 0
    prove any timed in winds.filter(timed => timed.wind is not :missing) {
      timed.wind is :from(_, _)
    }

    prove any share in shares { share.wind is :from(_, _) }
  }
}

proof fn calm_month_has_no_half_read_day(
  days: [Day],
  log: [Observation],
  max_min: MaxMin,
  station: Station,
) {
  spec all_winds = wind_table.all_winds(days.map(day => day.winds))

  require every day in days { is_day_of(day, log, max_min, station) }

  claim if wind_table.is_prevailing(:no_sector, all_winds) {
    every day in days {
      day.winds is none or not has_half_read_wind(day.date, log, station.calm_below_kt)
    }
  }

  prove every day in days {
    if day.winds is not none and has_half_read_wind(day.date, log, station.calm_below_kt) {
      any share in all_winds { share.wind is :from(_, _) }
    }
  } by {
    half_read_day_has_a_sector(day, log, max_min, station)
  }
}

proof fn calms_alone_give_no_speed(
  day: Day,
  log: [Observation],
  max_min: MaxMin,
  station: Station,
) {
  require is_day_of(day, log, max_min, station)
  claim if has_only_calms_for_wind(day.date, log, station.calm_below_kt) { day.speed is none }

  spec taken = taken_in(log, day_interval(day.date))
  prove is_speed_of(day.speed, taken, station)
  if has_only_calms_for_wind(day.date, log, station.calm_below_kt) {
    prove every speed in readings_in(taken, :speed) { speed.value < station.calm_below_kt }
    prove lacks_speeds(taken, station)
  }
}
