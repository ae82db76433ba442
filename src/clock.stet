// Times on the station's clock, which has no zone and never changes for the summer.
import time

pub const minutes_per_day = 1440

// Minutes since the start of 1970. The range holds the years 0 to 9999.
pub type Minute = Int where -5_000_000_000 <= it <= 5_000_000_000

pub fn midnight(date: time.Date) -> Minute { date.day_number() * minutes_per_day }

// A stretch of time, such as a day, a month or a storm. `end` is the first minute that's left out.
pub data Interval { start: Int, end: Int }

pub fn Interval.new(first: time.Date, last: time.Date) -> Interval {
  Interval { start: midnight(first), end: midnight(last) + minutes_per_day }
}

pub fn Interval.has(self, minute: Minute) -> Bool { @start <= minute < @end }

// Reads "2026-07-01 06:00", or the same with a T for the space.
pub fn parse(text: Str) -> Minute? {
  if text.size != 16 or text[10] is not (' ' | 'T') { return none }
  date = try time.Date.parse(text.bytes[..10])
  time_of_day = try time.TimeOfDay.parse(text.bytes[11..])
  midnight(date) + time_of_day.hour * 60 + time_of_day.minute
}

pub fn date_of(minute: Minute) -> time.Date { time.date(Moment.from_seconds(minute * 60)) }

pub fn format(minute: Minute) -> Text {
  of_day = minute.floor_mod(minutes_per_day)
  "{date_of(minute)} {(of_day / 60).zero_pad(2)}:{(of_day % 60).zero_pad(2)}"
}

test "a time is printed as it was read" {
  text = each("0000-01-01 00:00", "1957-07-31 23:59", "2028-02-29 06:05", "9999-12-31 23:59")
  expect parse(text).map(minute => format(minute)) == text
}

expect parse("1970-01-02 01:05") == 1505
expect parse("1969-12-31T23:59") == -1

test "a time that's impossible, or has a zone or seconds, is refused" {
  text =
    each("", "2026-02-29 06:00", "2026-07-01 24:00", "2026-07-01 06:00Z", "2026-07-01 06:00:30")
  expect parse(text) is none
}
