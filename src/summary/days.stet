// Each day's values.
part of summary

// A day's maximum or minimum. It has a value if that thermometer covers the day, or the ordinary
// readings are complete.
pub data DayExtreme { value: Value?, is_covered: Bool }

// A mean is none unless its readings meet the station's `complete_day`. Half-read winds can leave a
// day without its `speed` or its `winds` even so, as summary/winds.stet explains.
pub data Day {
  date: time.Date,
  temperature: Value?,
  maximum: DayExtreme,
  minimum: DayExtreme,
  pressure: Value?,
  speed: Value?,
  winds: List<Share>?,
  resultant: Resultant?,    // none exactly when `winds` is
  prevailing: Prevailing?,  // none exactly when `winds` is
  blizzard: Verdict,
}

fn day_extreme(
  end: End,
  readings: [Reading],
  period_readings: [PeriodReading],
  day: Interval,
  station: Station,
) -> DayExtreme {
  claim is_day_extreme(result, end, readings, period_readings, day, station)

  own = own_period_readings(day, period_readings, station.max_min_slack_minutes)
  is_covered = periods.covers(own, day, station.max_min_slack_minutes)
  is_complete = daily.is_complete(readings.map(reading => reading.time), station.complete_day)
  value = temperature_extreme(readings, own, end)?.value
  DayExtreme { value: if is_covered or is_complete { value } else { none }, is_covered }
}

fn summarize_day(
  date: time.Date,
  in_month: [Observation],
  max_min: MaxMin,
  evidence: Evidence,
  station: Station,
) -> Day {
  proved require evidence.definition == station.blizzard
  proved require taken_in(in_month, day_interval(date))
    == taken_in(evidence.log, day_interval(date))
  claim result.date == date and is_day_of(result, evidence.log, max_min, station)

  rule = station.complete_day
  whole_day = Interval(date, date)
  in_day = observed_in(in_month, whole_day)
  temperatures = readings_of(in_day, :temperature)
  winds = day_winds(in_day, station)
  Day {
    date,
    temperature: daily.mean(temperatures, rule),
    maximum: day_extreme(:highest, temperatures, max_min.maxima, whole_day, station),
    minimum: day_extreme(:lowest, temperatures, max_min.minima, whole_day, station),
    pressure: daily.mean(readings_of(in_day, :pressure), rule),
    speed: day_speed(in_day, station),
    winds,
    resultant: winds.map(shares => vector_mean.of_day(shares).resultant(station.calm_below_kt)),
    prevailing: winds.map(shares => wind_table.prevailing(shares)),
    blizzard: evidence.verdict(whole_day, rule),
  }
}

// Blizzards are looked for in the whole `log`, since one may run on from another month.
fn summarize_days(
  month: time.YearMonth,
  log: [Observation],
  in_month: [Observation],
  max_min: MaxMin,
  station: Station,
) -> List<Day> {
  proved require blizzard.is_in_order(log), in_month == taken_in(log, month_interval(month))
  claim has_each_day(result, month)
  claim every day in result { is_day_of(day, log, max_min, station) }

  proof dates_fill_the_month(month, log)
  evidence = Evidence(log, station.blizzard)
  dates = month.first_day().through(month.last_day())
  dates.map(date => summarize_day(date, in_month, max_min, evidence, station))
}
