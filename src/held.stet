// What a maximum or a minimum thermometer held, and which day and month that belongs to.
import time
import ./clock { Minute, Interval, minutes_per_day }
import ./daily { Reading }
import ./measures { Celsius }

// How many minutes of a period may lie outside its day or month.
pub type Slack = Int where 0 <= it <= 720

// A period's times. The thermometers were reset at `from`, and read at `to`.
pub data Span { from: Minute, to: Minute } where from < to

pub data HeldReading { span: Span, value: Celsius }

pub fn HeldReading.when_read(self) -> Reading { Reading { time: @span.to, value: @value } }

// Whether the periods are in order of time, and at most touch.
pub spec fn are_in_order(readings: [HeldReading]) -> Bool {
  every j in 0..readings.size {
    every i in 0..j { readings[i].span.to <= readings[j].span.from }
  }
}

pub spec fn overlap(span: Span, start: Int, end: Int) -> Int {
  max(0, min(span.to, end) - max(span.from, start))
}

// `home` is a day or a month. It has to hold more of the period than lies before it, and no less
// than lies after it.
pub spec fn belongs(span: Span, home: Interval, slack: Slack) -> Bool {
  before = overlap(span, span.from, home.start)
  inside = overlap(span, home.start, home.end)
  after = overlap(span, home.end, span.to)
  inside > before and inside >= after and before + after <= slack
}

pub fn Span.minutes_in(self, interval: Interval) -> Int {
  claim result == overlap(self, interval.start, interval.end)

  max(0, min(@to, interval.end) - max(@from, interval.start))
}

// Of two middle minutes this is the earlier, so that an even split goes to the earlier day.
fn Span.middle(self) -> Minute { @from + (@to - @from - 1) / 2 }

// A day or a month that holds most of a period holds its middle.
pub fn Span.belongs_to(self, home: Interval, slack: Slack) -> Bool {
  require home.end - home.start >= minutes_per_day
  claim result == belongs(self, home, slack)

  home.has(@middle()) and @to - @from - @minutes_in(home) <= slack
}

pub fn Span.has_month(self, slack: Slack) -> Bool {
  claim result == any month: time.YearMonth {
    belongs(self, Interval(month.first_day(), month.last_day()), slack)
  }

  month = clock.date_of(@middle()).year_month()
  @belongs_to(Interval(month.first_day(), month.last_day()), slack)
}

// Periods never overlap, so no minute is counted twice.
pub spec fn is_covered(day: Interval, readings: [HeldReading], slack: Slack) -> Bool {
  own = readings.filter(reading => belongs(reading.span, day, slack))
  1440 - own.sum(reading => overlap(reading.span, day.start, day.end)) <= slack
}

pub fn covers(readings: [HeldReading], day: Interval, slack: Slack) -> Bool {
  claim result == is_covered(day, readings, slack)

  own = readings.filter(reading => reading.span.belongs_to(day, slack))
  minutes_per_day - own.sum(reading => reading.span.minutes_in(day)) <= slack
}
