// What the observer gives the program for one month, in the model's own terms. Times are minutes
// from the start of the month, and numbers are tenths.
import time
import ../outages { Instrument }
import ../station { Station }

pub type Direction = degrees(Int) | variable

// A row of the observations.
pub data Logged {
  minute: Int,
  temperature: Int?,
  pressure: Int?,
  direction: Direction?,
  speed: Int?,
  gust: Int?,
  visibility: Int?,
}

// A row of the max-min file.
pub data LoggedPeriod { from: Int, to: Int, maximum: Int?, minimum: Int? }

pub data LoggedOutage { instrument: Instrument, from: Int, to: Int? }
pub data PastRecord { name: Text, value: Int, year: Int, month: Int }

pub const extreme_names: [Str] = [
  "highest_temperature", "lowest_temperature", "highest_pressure", "lowest_pressure",
  "highest_wind", "highest_gust",
]

pub const record_names: List<Str> = extreme_names + ["warmest_month", "coldest_month"]

// `log` is in order of time. `max_min` is in the file's order, or is none if there's no such file.
pub data Inputs {
  month: time.YearMonth,
  station: Station,
  log: List<Logged>,
  max_min: List<LoggedPeriod>?,
  outages: List<LoggedOutage>,
  records: List<PastRecord> = [],
}

pub fn days_in(month: time.YearMonth) -> Int {
  is_leap = month.year % 4 == 0 and (month.year % 100 != 0 or month.year % 400 == 0)
  [31, if is_leap { 29 } else { 28 }, 31, 30, 31, 30, 31, 31, 30, 31, 30, 31][month.month - 1]
}

// Returns a time as the summary prints it, or with another `separator` for its space.
pub fn time_text(month: time.YearMonth, minute: Int, separator: Str = " ") -> Text {
  moment = time.format(month.first_day().start_of_day() + 1m * minute)
  "{moment[..10]}{separator}{moment[11..16]}"
}
