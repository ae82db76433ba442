// A slow model of the summary. It's written from the rules in README.md, and goes in their order.
// It shares no code with the program, so that one slip can't change both.
import time
import ../blizzard { Verdict }
import ../measures { Tenths }
import ../station { Station }
import ../summary { Mean }
import ./inputs { Inputs, Logged, LoggedOutage, LoggedPeriod, PastRecord, days_in, time_text }

// `log` and `periods` are in order of time, and are what's left once the outages are taken out.
pub data Model {
  month: time.YearMonth,
  station: Station,
  log: List<Logged>,
  periods: List<LoggedPeriod>,
  outages: List<LoggedOutage>,
}

pub fn Model.new(inputs: Inputs) -> Model {
  var log = copy inputs.log, periods = List<LoggedPeriod>()
  for row in (inputs.max_min else []).sorted_by(row => row.from) { periods.push_unique(row) }
  for outage in inputs.outages { void_readings(outage, edit log, edit periods) }
  Model { month: inputs.month, station: inputs.station, log, periods, outages: inputs.outages }
}

// The first of the month is day 0.
pub fn Model.days(self) -> List<Int> { List.filled_by(days_in(@month), day => day) }

// The first minute after the month.
fn Model.end(self) -> Int { days_in(@month) * 1440 }

pub fn Model.in_month(self) -> List<Logged> { @log.filter(row => 0 <= row.minute < @end()) }

pub fn Model.on_day(self, day: Int, keep: fn(Logged) -> Bool) -> List<Logged> {
  @log.filter(row => row.minute.floor_div(1440) == day and keep(row))
}

// ---- Outages

fn shares_a_minute(outage: LoggedOutage, first: Int, last: Int) -> Bool {
  max(outage.from, first) <= min(outage.to else last, last)
}

fn void_readings(outage: LoggedOutage, edit log: List<Logged>, edit periods: List<LoggedPeriod>) {
  for edit row in log {
    if not shares_a_minute(outage, row.minute, row.minute) { continue }
    match outage.instrument {
      :thermometer => row.temperature = none
      :barometer => row.pressure = none
      :anemometer => (row.speed, row.gust) = (none, none)
      :vane => row.direction = none
      :visibility => row.visibility = none
      :max_thermometer | :min_thermometer => {}
    }
  }

  for edit row in periods {
    if not shares_a_minute(outage, row.from, row.to) { continue }
    if outage.instrument == :max_thermometer { row.maximum = none }
    if outage.instrument == :min_thermometer { row.minimum = none }
  }
}

// Returns the lines that should list the outages, with single spaces.
pub fn Model.outage_lines(self) -> List<Text> {
  own = @periods.filter(row => @month_of(row) == this_month)
  listed = @outages.filter(outage => {
    shares_a_minute(outage, 0, @end() - 1)
      or (outage.instrument is :max_thermometer | :min_thermometer
        and own.any(row => shares_a_minute(outage, row.from, row.to)))
  })

  listed.map(outage => {
    end = outage.to.map(to => "to {time_text(@month, to)}") else "and still out"
    "{outage.instrument.name} from {time_text(@month, outage.from)} {end}"
  })
}

// ---- Means

// Every reading needs another soon enough after it, going around the clock face.
pub fn Model.is_complete(self, rows: [Logged]) -> Bool {
  rule = @station.complete_day
  rows.size >= rule.min_readings and every row in rows {
    rows.any(next => (next.minute - row.minute - 1).floor_mod(1440) < rule.max_gap_minutes)
  }
}

// Gives each of the day's 2,880 half minutes to the row that's nearest to its middle, going either
// way around the clock face, and returns how many each row got.
fn half_minutes(rows: [Logged]) -> List<Int> {
  quarters = rows.map(row => 4 * row.minute.floor_mod(1440))
  var counts = List.filled(rows.size, 0)
  for middle in 1..5760 by 2 {
    nearest = quarters.find_min_by(at => min((at - middle).abs(), 5760 - (at - middle).abs()))
    counts[nearest else panic("a complete day has rows")] += 1
  }

  counts
}

fn rounded(total: Int, count: Int) -> Int {
  (F64(total) / F64(count)).round().to_int() else panic("the count isn't 0")
}

fn Model.daily_mean(self, day: Int, reading_in: fn(Logged) -> Int?) -> Int? {
  rows = @on_day(day, row => reading_in(row) is not none)
  if not @is_complete(rows) { return none }
  numbers = rows.filter_map(row => reading_in(row))
  var total = 0
  for at, count in half_minutes(rows) { total += count * numbers[at] }
  rounded(total, 2880)
}

pub fn Model.daily_values(self, mean: Mean) -> List<Int?> {
  match mean {
    :temperature => @days().map(day => @daily_mean(day, row => row.temperature))
    :daily_maximum => @daily_extremes(:maximum)
    :daily_minimum => @daily_extremes(:minimum)
    :pressure => @days().map(day => @daily_mean(day, row => row.pressure))
    :wind_speed => @days().map(day => @mean_speed(day))
  }
}

// An x is a missing day.
fn pattern_of<T>(days: [T?]) -> Text {
  days.map(day => if day is none { "x" } else { "." }).join("")
}

pub fn missing_days<T>(days: [T?]) -> Int { pattern_of(days).count("x") }

pub fn most_missing_in_a_row<T>(days: [T?]) -> Int {
  pattern_of(days).split('.').map(run => run.size).max() else panic("a split has a part")
}

fn Model.is_withheld<T>(self, days: [T?]) -> Bool {
  rule = @station.complete_month
  missing_days(days) > rule.max_missing_days
    or most_missing_in_a_row(days) > rule.max_missing_in_a_row
}

pub fn Model.monthly_mean(self, days: [Int?]) -> Int? {
  present = days.filter_map(day => day)
  if @is_withheld(days) { none } else { rounded(present.sum(), present.size) }
}

// ---- Extremes

// The model goes by the names in README.md, and not by the program's tables.
fn sign_for(name: Str) -> Int {
  if name.starts_with("lowest") or name.starts_with("coldest") { -1 } else { 1 }
}

pub data Found { minute: Int, value: Int }

// Returns the first of the most extreme of the month's ordinary readings.
fn Model.ordinary_extreme(self, name: Str) -> Found? {
  readings = @in_month().filter_map(row => {
    value = match name {
      "highest_temperature" | "lowest_temperature" => row.temperature
      "highest_pressure" | "lowest_pressure" => row.pressure
      "highest_wind" => row.speed
      else => row.gust
    }

    Found { minute: row.minute, value: try value }
  })

  readings.sorted_by(reading => (-sign_for(name) * reading.value, reading.minute)).first()
}

pub fn Model.extreme(self, name: Str) -> Found? {
  match name {
    "highest_temperature" => @temperature_extreme(:maximum)
    "lowest_temperature" => @temperature_extreme(:minimum)
    "highest_gust" if @has_wind_as_gust() => @ordinary_extreme("highest_wind")
    else => @ordinary_extreme(name)
  }
}

pub fn Model.missing_days_for(self, name: Str) -> Int {
  mean: Mean = match name {
    "highest_temperature" => :daily_maximum
    "lowest_temperature" => :daily_minimum
    "highest_pressure" | "lowest_pressure" => :pressure
    else => :wind_speed
  }

  missing_days(@daily_values(mean))
}

// ---- Temperatures

table Thermometer | end: Str {
  maximum         | "highest"
  minimum         | "lowest"
}

fn Thermometer.extreme_name(self) -> Text { "{@end}_temperature" }

// Counts a period's minutes one by one, to find the day or the month that it belongs to.
fn Model.home_of(self, row: LoggedPeriod, holder_of: fn(Int) -> Int) -> Int? {
  first = holder_of(row.from)
  var counts = List.filled(holder_of(row.to) - first + 1, 0)
  for minute in row.from..row.to { counts[holder_of(minute) - first] += 1 }
  most = try counts.max()
  if counts.sum() - most > @station.max_min_slack_minutes { return none }
  first + (try counts.find(most))
}

// Months are counted from this one.
const this_month = 0

fn Model.month_of(self, row: LoggedPeriod) -> Int? {
  end = @end()
  @home_of(row, minute => if minute < 0 { -1 } else if minute < end { this_month } else { 1 })
}

// One thermometer's reading for a period, which may belong to no day or no month.
data Placed { from: Int, to: Int, value: Int, day: Int?, month: Int? }

fn Model.placed(self, thermometer: Thermometer) -> List<Placed> {
  @periods.filter_map(row => {
    value = try if thermometer == :maximum { row.maximum } else { row.minimum }
    day = @home_of(row, minute => minute.floor_div(1440))
    Placed { from: row.from, to: row.to, value, day, month: @month_of(row) }
  })
}

fn Model.is_covered(self, day: Int, placed: [Placed]) -> Bool {
  own = placed.filter(period => period.day == day)
  var left_out = 0
  for minute in day * 1440..(day + 1) * 1440 {
    if not own.any(period => period.from <= minute < period.to) { left_out += 1 }
  }

  left_out <= @station.max_min_slack_minutes
}

fn Model.daily_extremes(self, thermometer: Thermometer) -> List<Int?> {
  placed = @placed(thermometer)
  @days().map(day => {
    rows = @on_day(day, row => row.temperature is not none)
    if not @is_covered(day, placed) and not @is_complete(rows) { return none }
    numbers = rows.filter_map(row => row.temperature)
      + placed.filter(period => period.day == day).map(period => period.value)
    if thermometer == :maximum { numbers.max() } else { numbers.min() }
  })
}

// Returns the period that gives the month's extreme, unless an ordinary reading does.
fn Model.extreme_period(self, thermometer: Thermometer) -> Placed? {
  sign = sign_for(thermometer.extreme_name())
  own = @placed(thermometer).filter(period => period.month == this_month)
  best = try own.sorted_by(period => (-sign * period.value, period.from)).first()
  ordinary = @ordinary_extreme(thermometer.extreme_name()) else return best
  if sign * ordinary.value >= sign * best.value { none } else { best }
}

fn Model.temperature_extreme(self, thermometer: Thermometer) -> Found? {
  period = @extreme_period(thermometer) else return @ordinary_extreme(thermometer.extreme_name())
  Found { minute: period.to, value: period.value }
}

// Returns the periods that are partly in the month, belong to no month, and go beyond its extreme.
fn Model.uncounted(self, thermometer: Thermometer) -> List<Placed> {
  sign = sign_for(thermometer.extreme_name())
  extreme = @temperature_extreme(thermometer)
  @placed(thermometer).filter(period => {
    is_outdone = extreme is some(found) and sign * found.value >= sign * period.value
    period.month is none and period.to > 0 and period.from < @end() and not is_outdone
  })
}

fn Model.between(self, period: Placed) -> Text {
  "between {time_text(@month, period.from)} and {time_text(@month, period.to)}"
}

// Returns the lines that a max-min file should add to the summary.
pub fn Model.thermometer_lines(self) -> List<Text> {
  covered = Thermometer.all.map(thermometer => {
    placed = @placed(thermometer)
    @days().count(day => @is_covered(day, placed))
  })

  var lines: List<Text> = [
    "Days covered by the maximum thermometer: {covered[0]}, and by the minimum: {covered[1]}.",
  ]
  for thermometer in Thermometer.all {
    (name, end) = (thermometer.name, thermometer.end)
    if @extreme_period(thermometer) is some(period) {
      date = if period.to >= @end() { " As a record, its date is {@month}." } else { "" }
      lines.push("The {name} thermometer gave the {end} temperature, {@between(period)}.{date}")
    }

    for period in @uncounted(thermometer) {
      reading = "A {name} of {Tenths.units(period.value)}, {@between(period)}"
      lines.push("{reading}, may be another month's and isn't counted.")
    }
  }

  lines
}

// ---- Winds

// A row of the wind table. The sectors are counted clockwise from north.
pub type Heading = sector(Int) | calm | variable | missing

const compass: [Str] = [
  "N", "NNE", "NE", "ENE", "E", "ESE", "SE", "SSE", "S", "SSW", "SW", "WSW", "W", "WNW", "NW",
  "NNW",
]

fn headings() -> List<Heading> {
  List.filled_by(16, at => Heading.sector(at)) + [Heading.calm, Heading.variable, Heading.missing]
}

pub fn Model.heading(self, row: Logged) -> Heading {
  speed = row.speed else return :missing
  if speed < @station.calm_below_kt.units { return :calm }
  direction = row.direction else return :missing
  :degrees(degrees) = direction else return :variable
  :sector(((F64(degrees) / 22.5).round().to_int() else panic("it's small")) % 16)
}

fn Model.counts_of(self, rows: [Logged]) -> List<Int> {
  headings().map(heading => rows.count(row => @heading(row) == heading))
}

pub fn Model.wind_counts(self) -> List<Int> { @counts_of(@in_month()) }

pub fn Model.wind_counts_by_band(self) -> List<List<Int>> {
  moving = @in_month().filter(row => @heading(row) is :sector(_) | :variable)
  [(0, 110), (110, 220), (220, 340), (340, 2501)].map(((low, high)) => {
    @counts_of(moving.filter(row => row.speed is some(speed) and low <= speed < high))
  })
}

pub fn Model.moving_on(self, day: Int) -> List<Logged> {
  @on_day(day, row => row.speed is some(speed) and speed >= @station.calm_below_kt.units)
}

pub fn Model.speedless_on(self, day: Int) -> List<Logged> {
  @on_day(day, row => row.direction is not none and row.speed is none)
}

pub fn Model.half_read_on(self, day: Int) -> List<Logged> {
  @moving_on(day).filter(row => row.direction is none) + @speedless_on(day)
}

pub fn Model.from_sector_on(self, day: Int) -> List<Logged> {
  @on_day(day, row => @heading(row) is :sector(_))
}

pub data LastingWind { row: Logged, half_minutes: Int }

// Returns none unless the day's winds are complete.
pub fn Model.winds_on(self, day: Int) -> List<LastingWind>? {
  rows = @on_day(day, row => @heading(row) != :missing)
  from_sector = @from_sector_on(day)
  needed = if @half_read_on(day).size > from_sector.size { from_sector } else { rows }
  if not @is_complete(needed) { return none }
  counts = half_minutes(rows)
  List.filled_by(rows.size, at => LastingWind { row: rows[at], half_minutes: counts[at] })
}

fn Model.mean_speed(self, day: Int) -> Int? {
  moving = @moving_on(day)
  if @speedless_on(day).size > moving.size and not @is_complete(moving) { return none }
  @daily_mean(day, row => row.speed)
}

// Returns the winds of all the complete days, or none if the month's figures are withheld.
pub fn Model.monthly_winds(self) -> List<LastingWind>? {
  days = @days().map(day => @winds_on(day))
  if @is_withheld(days) { none } else { days.filter_map(day => day).flat_map(day => day) }
}

// In knots, and not rounded.
pub data Vector { east: F64, north: F64 }

pub fn Model.vector_mean(self, winds: [LastingWind]) -> Vector {
  whole = F64(10 * winds.sum(wind => wind.half_minutes))
  var mean = Vector { east: 0.0, north: 0.0 }
  for wind in winds {
    if @heading(wind.row) is :sector(_)
        and wind.row.speed is some(speed)
        and wind.row.direction is some(:degrees(degrees)) {
      mean.east += F64(wind.half_minutes * speed) / whole * F64(degrees).to_radians().sin()
      mean.north += F64(wind.half_minutes * speed) / whole * F64(degrees).to_radians().cos()
    }
  }

  mean
}

pub fn Model.time_from(self, heading: Heading, winds: [LastingWind]) -> Int {
  winds.filter(wind => @heading(wind.row) == heading).sum(wind => wind.half_minutes)
}

// In tenths of a percent.
fn Model.share_of(self, heading: Heading, winds: [LastingWind]) -> Int {
  rounded(1000 * @time_from(heading, winds), winds.sum(wind => wind.half_minutes))
}

pub fn Model.shares_of_time(self) -> List<Int>? {
  winds = try @monthly_winds()
  headings().map(heading => @share_of(heading, winds))
}

// Returns each sector that the wind blew from, and that no other outlasted, in the table's order.
pub fn Model.longest_sectors(self, winds: [LastingWind]) -> List<Int> {
  blown =
    List.filled_by(16, at => at).filter(at => winds.any(wind => @heading(wind.row) == :sector(at)))
  blown.filter(at => {
    blown.all(other => @time_from(:sector(other), winds) <= @time_from(:sector(at), winds))
  })
}

pub fn Model.prevailing_cell(self, day: Int) -> Text {
  winds = @winds_on(day) else return "-"
  sector = @longest_sectors(winds).first() else return "none"
  compass[sector]
}

// Returns what the summary should say of the month's prevailing wind, unless it's withheld.
pub fn Model.prevailing_words(self) -> Text? {
  winds = try @monthly_winds()
  sector = @longest_sectors(winds).first()
    else return "none, as the days with complete winds had only calm or variable winds"
  "{compass[sector]}, {Tenths.units(@share_of(:sector(sector), winds))}% of the time"
}

pub fn Model.has_wind_as_gust(self) -> Bool {
  @ordinary_extreme("highest_gust") is some(gust)
    and @ordinary_extreme("highest_wind") is some(wind)
    and wind.value > gust.value
}

// ---- Blizzards

// Whether each part of the definition is met, or none if it wasn't read.
data Conditions { wind: Bool?, visibility: Bool?, temperature: Bool? }

fn Model.conditions(self, row: Logged) -> Conditions {
  definition = @station.blizzard
  Conditions {
    wind: row.speed.map(speed => speed >= definition.min_wind_kt.units),
    visibility: row.visibility.map(meters => meters <= definition.max_visibility_m),
    temperature: if definition.max_temperature_c is some(limit) {
      row.temperature.map(temperature => temperature <= limit.units)
    } else {
      true
    },
  }
}

fn Model.meets_definition(self, row: Logged) -> Bool {
  @conditions(row) == Conditions { wind: true, visibility: true, temperature: true }
}

fn Model.is_fair(self, row: Logged) -> Bool {
  met = @conditions(row)
  met.wind == false or met.visibility == false or met.temperature == false
}

fn Model.is_bad_weather(self, row: Logged) -> Bool {
  met = @conditions(row)
  (met.wind == true or met.visibility == true) and not @is_fair(row)
}

fn Model.is_touched_by_blizzard(self, day: Int) -> Bool {
  definition = @station.blizzard
  for start, first in @log {
    if not @meets_definition(first) or first.minute >= (day + 1) * 1440 { continue }
    var last = first.minute
    for row in @log[start..] {
      if @is_fair(row) or row.minute - last > definition.max_gap_minutes { break }
      if @meets_definition(row) { last = row.minute }
    }

    if last >= day * 1440 and last - first.minute >= definition.min_minutes { return true }
  }

  false
}

fn Model.is_in_doubt(self, day: Int) -> Bool {
  for at, row in @log {
    if not @is_bad_weather(row) { continue }
    before = @log[..at].last_where(other => @is_fair(other))?.minute
    after = @log[at..].first_where(other => @is_fair(other))?.minute
    if before is some(from) and after is some(to) and to - from <= @station.blizzard.min_minutes {
      continue
    }

    // The day's first and last minutes that lie strictly between those two.
    first = max(day * 1440, before.map(minute => minute + 1) else Int.min_value())
    last = min(day * 1440 + 1439, after.map(minute => minute - 1) else Int.max_value())
    if first <= last { return true }
  }

  false
}

pub fn Model.verdict(self, day: Int) -> Verdict {
  if @is_touched_by_blizzard(day) { return :yes }
  if @is_in_doubt(day) { return :unknown }
  if @is_complete(@on_day(day, row => @is_fair(row))) { :no } else { :unknown }
}

// ---- Records

// Returns the figure that could set a record.
pub fn Model.figure(self, name: Str) -> Int? {
  if name.ends_with("month") {
    @monthly_mean(@daily_values(:temperature))
  } else {
    @extreme(name)?.value
  }
}

// Returns what the summary should say of a figure.
pub fn Model.standing(self, name: Str, figure: Int, past_records: [PastRecord]) -> Text {
  earlier = past_records.filter(record => {
    record.name == name and record.month == @month.month and record.year < @month.year
  })

  ranked = earlier.sorted_by(record => (-sign_for(name) * record.value, record.year))
  best = ranked.first() else return "no earlier record was given"
  words = ["the record is", "TIE: equals", "NEW RECORD: beats"]
  "{words[1 + sign_for(name) * (figure - best.value).sign()]} {Tenths.units(best.value)} in {best.year}"
}
