// The periods of the maximum and minimum thermometers, and which day and month each belongs to.
import time
import ./clock { Interval, Minute, minutes_per_day }
import ./measures { Celsius }

// How many minutes of a period may lie outside its day or month.
pub type Slack = Int where 0 <= it <= 720

// The thermometers were reset at `from`, and read at `to`.
pub data Period { from: Minute, to: Minute } where from < to

// What one of the two thermometers showed for a period.
pub data PeriodReading { period: Period, value: Celsius }

// Whether the periods are in order of time, and at most touch.
pub spec fn are_in_order(period_readings: [PeriodReading]) -> Bool {
  every j in 0..period_readings.size {
    every i in 0..j {
      period_readings[i].period.to <= period_readings[j].period.from
    }
  }
}

pub spec fn overlap(period: Period, start: Int, end: Int) -> Int {
  max(0, min(period.to, end) - max(period.from, start))
}

// `home` is a day or a month. It has to hold more of the period than lies before it, and no less
// than lies after it.
pub spec fn belongs(period: Period, home: Interval, slack: Slack) -> Bool {
  before = overlap(period, period.from, home.start)
  inside = overlap(period, home.start, home.end)
  after = overlap(period, home.end, period.to)
  inside > before and inside >= after and before + after <= slack
}

pub fn Period.minutes_in(self, interval: Interval) -> Int {
  claim result == overlap(self, interval.start, interval.end)

  max(0, min(@to, interval.end) - max(@from, interval.start))
}

// Of two middle minutes this is the earlier, so that an even split goes to the earlier day.
fn Period.middle(self) -> Minute { @from + (@to - @from - 1) / 2 }

// A day or a month that holds most of a period holds its middle.
pub fn Period.belongs_to(self, home: Interval, slack: Slack) -> Bool {
  require home.end - home.start >= minutes_per_day
  claim result == belongs(self, home, slack)

  home.has(@middle()) and @to - @from - @minutes_in(home) <= slack
}

pub fn Period.has_month(self, slack: Slack) -> Bool {
  claim result == any month: time.YearMonth {
    belongs(self, Interval(month.first_day(), month.last_day()), slack)
  }

  month = clock.date_of(@middle()).year_month()
  @belongs_to(Interval(month.first_day(), month.last_day()), slack)
}

// Periods never overlap, so no minute is counted twice.
pub spec fn is_covered(day: Interval, period_readings: [PeriodReading], slack: Slack) -> Bool {
  own = period_readings.filter(reading => belongs(reading.period, day, slack))
  1440 - own.sum(reading => overlap(reading.period, day.start, day.end)) <= slack
}

pub fn covers(period_readings: [PeriodReading], day: Interval, slack: Slack) -> Bool {
  claim result == is_covered(day, period_readings, slack)

  own = period_readings.filter(reading => reading.period.belongs_to(day, slack))
  minutes_per_day - own.sum(reading => reading.period.minutes_in(day)) <= slack
}
