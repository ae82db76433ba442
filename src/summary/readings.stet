// Picks out the readings that a day or a month is made from.
part of summary

fn observed_in(log: [Observation], interval: Interval) -> List<Observation> {
  claim result == taken_in(log, interval)

  log.filter(observation => interval.has(observation.time))
}

fn readings_of(log: [Observation], element: Element) -> List<Reading> {
  claim result == readings_in(log, element)

  log.filter_map(observation => Reading {
    time: observation.time,
    value: try observation.value(element),
  })
}

fn own_period_readings(
  home: Interval,
  period_readings: [PeriodReading],
  slack: Slack,
) -> List<PeriodReading> {
  claim result == belonging_to(home, period_readings, slack)

  period_readings.filter(reading => reading.period.belongs_to(home, slack))
}

fn strays_into(month: Interval, period: Period, slack: Slack) -> Bool {
  require month.start < month.end
  claim result == is_stray(period, month, slack)

  period.minutes_in(month) > 0 and not period.has_month(slack)
}

// Returns those that are partly in the month, but belong to no month.
fn stray_period_readings(
  month: Interval,
  period_readings: [PeriodReading],
  slack: Slack,
) -> List<PeriodReading> {
  require month.start < month.end
  claim result == strays_in(month, period_readings, slack)

  period_readings.filter(reading => strays_into(month, reading.period, slack))
}
