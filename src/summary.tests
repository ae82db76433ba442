// Compares random months with a slow model, which is written from README.md and shares no code with
// the program. Its times are minutes from the start of the month, and its numbers are tenths.
import random
import ./blizzard { Definition }
import ./model/drawing { random_inputs, random_outages_at_edges }
import ./model/files { log_file, max_min_file, outages_file, records_file }
import ./model/inputs {
  Inputs, Logged, LoggedOutage, LoggedPeriod, PastRecord, days_in, record_names, time_text,
}
import ./report

// Reads the files as main does.
fn run_program(inputs: Inputs) -> Summary {
  station = inputs.station
  outages = outages.parse(outages_file(inputs))
  log = observations.parse(log_file(inputs), outages, station.calm_below_kt)
  max_min = max_min_file(inputs).map(file => max_min.parse(file, outages)) else MaxMin {}
  summarize(inputs.month, station, log, max_min, outages, records.parse(records_file(inputs)))
}

fn printed_for(inputs: Inputs) -> Text {
  report.text(inputs.station, run_program(inputs), has_max_min: inputs.max_min is not none)
}

// `log` and `periods` are what's left once the outages are taken out.
type Trial {
  inputs: Inputs,
  month: time.YearMonth,
  station: Station,
  log: List<Logged>,
  periods: List<LoggedPeriod>,
  summary: Summary,
}

fn Trial.new(seed: u64) -> Trial {
  inputs = random_inputs(seed)
  var log = copy inputs.log, periods = List<LoggedPeriod>()
  for row in (inputs.max_min else []).sorted_by(row => row.from) { periods.push_unique(row) }
  for outage in inputs.outages {
    for edit row in periods {
      if not outage.shares_a_minute(row.from, row.to) { continue }
      if outage.instrument == :max_thermometer { row.maximum = none }
      if outage.instrument == :min_thermometer { row.minimum = none }
    }

    for edit row in log {
      if not outage.shares_a_minute(row.minute, row.minute) { continue }
      match outage.instrument {
        :thermometer => row.temperature = none
        :barometer => row.pressure = none
        :anemometer => (row.speed, row.gust) = (none, none)
        :vane => row.direction = none
        :visibility => row.visibility = none
        :max_thermometer | :min_thermometer => {}
      }
    }
  }

  summary = run_program(inputs)
  Trial { month: inputs.month, station: inputs.station, inputs, log, periods, summary }
}

fn Trial.in_month(self) -> List<Logged> {
  @log.filter(row => 0 <= row.minute < days_in(@month) * 1440)
}

fn Trial.on_day(self, day: Int, keep: fn(Logged) -> Bool) -> List<Logged> {
  @log.filter(row => row.minute.floor_div(1440) == day and keep(row))
}

// Every reading needs another soon enough after it, going around the clock face.
fn Trial.covers_day(self, rows: [Logged]) -> Bool {
  rule = @station.complete_day
  rows.size >= rule.min_readings and every row in rows {
    rows.any(next => (next.minute - row.minute - 1).floor_mod(1440) < rule.max_gap_minutes)
  }
}

// Gives each of the day's 2,880 half minutes to the row that's nearest to its middle, going either
// way around the clock face, and returns how many each row got.
fn half_minutes(rows: [Logged]) -> List<Int> {
  quarters = rows.map(row => 4 * row.minute.floor_mod(1440))
  var counts = List.filled(rows.size, 0)
  for middle in 1..5760 by 2 {
    nearest = quarters.find_min_by(at => min((at - middle).abs(), 5760 - (at - middle).abs()))
    counts[nearest else panic("a complete day has rows")] += 1
  }

  counts
}

fn rounded(total: Int, count: Int) -> Int {
  (F64(total) / F64(count)).round().to_int() else panic("the count isn't 0")
}

fn Logged.reading_for(self, mean: Mean) -> Int? {
  match mean {
    :temperature | :daily_maximum | :daily_minimum => @temperature
    :pressure => @pressure
    :wind_speed => @speed
  }
}

// One thermometer's reading. This is month 0, and the period may belong to no day or no month.
data Placed { from: Int, to: Int, value: Int, day: Int?, month: Int? }

// Counts a period's minutes one by one, to find the day or the month that it belongs to.
fn Trial.home_of(self, row: LoggedPeriod, holder_of: fn(Int) -> Int) -> Int? {
  first = holder_of(row.from)
  var counts = List.filled(holder_of(row.to) - first + 1, 0)
  for minute in row.from..row.to { counts[holder_of(minute) - first] += 1 }
  most = try counts.max()
  if counts.sum() - most > @station.max_min_slack_minutes { return none }
  first + (try counts.find(most))
}

fn Trial.month_of(self, row: LoggedPeriod) -> Int? {
  end = days_in(@month) * 1440
  @home_of(row, minute => if minute < 0 { -1 } else if minute < end { 0 } else { 1 })
}

// Returns the readings of the thermometer that a mean is taken from, if any, in order of time.
fn Trial.placed(self, mean: Mean) -> List<Placed> {
  @periods.filter_map(row => {
    value = try match mean {
      :daily_maximum => row.maximum
      :daily_minimum => row.minimum
      else => none
    }

    day = @home_of(row, minute => minute.floor_div(1440))
    Placed { from: row.from, to: row.to, value, day, month: @month_of(row) }
  })
}

fn Trial.is_covered(self, day: Int, placed: [Placed]) -> Bool {
  own = placed.filter(period => period.day == day)
  var left_out = 0
  for minute in day * 1440..(day + 1) * 1440 {
    if not own.any(period => period.from <= minute < period.to) { left_out += 1 }
  }

  left_out <= @station.max_min_slack_minutes
}

fn Trial.is_moving(self, row: Logged) -> Bool {
  row.speed is some(speed) and speed >= @station.calm_below_kt.units
}

fn Trial.moving_on(self, day: Int) -> List<Logged> { @on_day(day, row => @is_moving(row)) }

fn Trial.speedless_on(self, day: Int) -> List<Logged> {
  @on_day(day, row => row.direction is not none and row.speed is none)
}

fn Trial.daily_values(self, mean: Mean) -> List<Int?> {
  placed = @placed(mean)
  List.filled_by(days_in(@month), day => {
    rows = @on_day(day, row => row.reading_for(mean) is not none)
    is_in_doubt = mean == :wind_speed and @speedless_on(day).size > @moving_on(day).size
    needed = if is_in_doubt { @moving_on(day) } else { rows }
    if not @covers_day(needed) and not @is_covered(day, placed) { return none }
    numbers = rows.filter_map(row => row.reading_for(mean))
      + placed.filter(period => period.day == day).map(period => period.value)
    if mean == :daily_maximum { return numbers.max() }
    if mean == :daily_minimum { return numbers.min() }
    var total = 0
    for at, count in half_minutes(rows) { total += count * numbers[at] }
    rounded(total, 2880)
  })
}

// An x is a missing day.
fn pattern_of<T>(days: [T?]) -> Text {
  days.map(day => if day is none { "x" } else { "." }).join("")
}

fn Trial.allows(self, pattern: Str) -> Bool {
  rule = @station.complete_month
  pattern.count("x") <= rule.max_missing_days
    and not pattern.contains("x".repeat(rule.max_missing_in_a_row + 1))
}

fn Trial.monthly_mean(self, days: [Int?]) -> Int? {
  present = days.filter_map(day => day)
  if @allows(pattern_of(days)) { rounded(present.sum(), present.size) } else { none }
}

test "daily and monthly means match the model" (seed: u64) {
  trial = Trial(seed)
  expect trial.summary.observation_count == trial.in_month().size
  expect trial.summary.days.map(day => "{day.date}")
    == List.filled_by(days_in(trial.month), day => "{trial.month}-{(day + 1).zero_pad(2)}")

  expect trial.summary.means.map(row => row.mean) == Mean.all
  for row in trial.summary.means {
    days = trial.daily_values(row.mean)
    expect trial.summary.days.map(day => day.value(row.mean)?.units) == days
    expect row.figure.value()?.units == trial.monthly_mean(days)
    expect row.gaps.missing_days == pattern_of(days).count("x")
    expect row.gaps.longest_run == pattern_of(days).split('.').map(run => run.size).max()
  }
}

// Returns the month's readings that a kind of extreme is taken from, as (minute, value).
fn Trial.readings_for(self, kind: Str) -> List<(Int, Int)> {
  @in_month().filter_map(row => {
    value = match kind {
      "highest_temperature" | "lowest_temperature" => row.temperature
      "highest_pressure" | "lowest_pressure" => row.pressure
      "highest_wind" => row.speed
      else => row.gust
    }

    (row.minute, try value)
  })
}

// The model goes by the names in README.md, and not by the program's tables.
fn sign_for(name: Str) -> Int {
  if name.starts_with("lowest") or name.starts_with("coldest") { -1 } else { 1 }
}

fn Trial.has_wind_as_gust(self) -> Bool {
  gusts = @readings_for("highest_gust")
  gusts.size > 0 and @readings_for("highest_wind").any(wind => gusts.all(gust => wind.1 > gust.1))
}

fn Trial.placed_for(self, kind: Str) -> List<Placed> {
  match kind {
    "highest_temperature" => @placed(:daily_maximum)
    "lowest_temperature" => @placed(:daily_minimum)
    else => []
  }
}

// Returns the period that gives a kind of extreme, unless an ordinary reading does.
fn Trial.extreme_period(self, kind: Str) -> Placed? {
  sign = sign_for(kind)
  own = @placed_for(kind).filter(period => period.month == 0)
  best = try own.sorted_by(period => (-sign * period.value, period.from)).first()
  if @readings_for(kind).any(reading => sign * reading.1 >= sign * best.value) {
    none
  } else {
    best
  }
}

fn Trial.extreme(self, kind: Str) -> (Int, Int)? {
  if kind == "highest_gust" and @has_wind_as_gust() { return @extreme("highest_wind") }
  if @extreme_period(kind) is some(period) { return (period.to, period.value) }
  @readings_for(kind).sorted_by(((minute, value)) => (-sign_for(kind) * value, minute)).first()
}

test "the extremes match the model" (seed: u64) {
  trial = Trial(seed)
  means: List<Mean> = [
    :daily_maximum,
    :daily_minimum,
    :pressure,
    :pressure,
    :wind_speed,
    :wind_speed,
  ]
  expect trial.summary.extremes.map(row => row.kind.name) == record_names[..6]
  for at, row in trial.summary.extremes {
    expect row.extreme.map(extreme => (clock.format(extreme.time), extreme.value.units))
      == trial.extreme(record_names[at])
        .map(((minute, value)) => { (time_text(trial.month, minute), value) })

    expect (row.extreme?.source == :wind_as_gust)
      == (record_names[at] == "highest_gust" and trial.has_wind_as_gust())
    expect row.missing_days == pattern_of(trial.daily_values(means[at])).count("x")
  }
}

fn Trial.between(self, period: Placed) -> Text {
  "between {time_text(@month, period.from)} and {time_text(@month, period.to)}"
}

// Returns the lines that the summary should have about the maximum and minimum thermometers.
fn Trial.thermometer_lines(self) -> List<Text> {
  if @inputs.max_min is none { return [] }
  var covered = List<Int>(), lines = List<Text>()
  for (name, end) in [("maximum", "highest"), ("minimum", "lowest")] {
    kind = "{end}_temperature"
    placed = @placed_for(kind)
    covered.push(
      List
        .filled_by(days_in(@month), day => @is_covered(day, placed))
        .count(is_covered => is_covered)
    )
    if @extreme_period(kind) is some(period) {
      is_late = period.to >= days_in(@month) * 1440
      date = if is_late { " As a record, its date is {@month}." } else { "" }
      lines.push("The {name} thermometer gave the {end} temperature, {@between(period)}.{date}")
    }

    extreme = @extreme(kind)?.1
    for period in placed {
      if period.month is not none or period.to <= 0 or period.from >= days_in(@month) * 1440 {
        continue
      }

      if extreme is some(value) and sign_for(kind) * (period.value - value) <= 0 { continue }
      lines.push(
        "A {name} of {Tenths.units(period.value)}, {@between(period)}, may be another month's and isn't counted."
      )
    }
  }

  ["Days covered by the maximum thermometer: {covered[0]}, and by the minimum: {covered[1]}."]
    + lines
}

test "the printed lines about the maximum and minimum thermometers match the model" (seed: u64) {
  trial = Trial(seed)
  text = report.text(trial.station, trial.summary, trial.inputs.max_min is not none)
  lines = text.lines().filter(line => line.contains("Days covered") or line.contains("between"))
  expect lines.join("\n") == trial.thermometer_lines().join("\n")
}

// Returns the date that the observer would copy into her records file for an extreme.
fn date_to_file(text: Str, kind: Kind) -> Text {
  name = kind.name.replace("_", " ")
  line = text.lines().first_where(line => line.contains("gave the {name}")) else ""
  if line.cut_text("its date is ").1 is some(date) { return date.trim_suffix(".") }
  text_after(text, kind.title).words().list()[1]
}

test "an extreme that's filed by the date that the summary gives is a record of its own month" (
  seed: u64,
) {
  trial = Trial(seed)
  text = report.text(trial.station, trial.summary, trial.inputs.max_min is not none)
  for row in trial.summary.extremes {
    value = row.extreme?.value else continue
    date = date_to_file(text, row.kind)
    expect records.parse("record,value,date\n{row.kind.name},{value},{date}\n")
      == [Record { category: :extreme(row.kind), value, month: trial.month }]
  }
}

test "the random periods reach every outcome" {
  trials = List.filled_by(60, seed => Trial(u64(seed)))
  expect trials.any(trial => trial.inputs.max_min is none)
  with_file = trials.filter(trial => trial.inputs.max_min is not none).map(trial => trial.summary)
  for at in 0..2 {
    rows = with_file.map(summary => summary.extremes[at])
    expect rows.any(row => row.extreme?.source is not some(:period(_)))
      and rows.any(row => row.extreme?.source is some(:period(_)))
    expect rows.any(row => not row.uncounted.is_empty())
  }

  // An extreme may be read after its month has ended.
  late = with_file.filter(summary => summary.extremes.any(row => {
    row.extreme?.source is some(:period(period))
      and clock.date_of(period.to).year_month() != summary.month
  }))

  expect late.size > 3

  // A day may be covered, complete, both or neither.
  days = with_file.flat_map(summary => summary.days)
  for is_covered in [false, true] {
    own = days.filter(day => day.maximum.is_covered == is_covered)
    expect own.count(day => day.temperature is none) > 50
      and own.count(day => day.temperature is not none) > 50
  }
}

fn LoggedOutage.shares_a_minute(self, first: Int, last: Int) -> Bool {
  max(@from, first) <= min(@to else last, last)
}

// Returns the lines of the printed list of outages, with single spaces.
fn Trial.printed_outages(self, drawn: List<LoggedOutage>) -> List<Text> {
  text = printed_for(Inputs { ..@inputs, log: [], outages: drawn })
  text_after(text, "OUTAGES\n").lines().map(line => line.words().list().join(" "))
}

test "the printed outages match the model" (seed: u64) {
  trial = Trial(seed)
  var rng = random.new(seed +% 1)
  drawn = random_outages_at_edges(edit rng, trial.inputs)
  own = trial.periods.filter(row => trial.month_of(row) == 0)
  listed = drawn.filter(outage => {
    outage.shares_a_minute(0, days_in(trial.month) * 1440 - 1)
      or (outage.instrument.name.ends_with("_thermometer")
        and own.any(row => outage.shares_a_minute(row.from, row.to)))
  })

  expect trial.printed_outages(drawn) == listed.map(outage => {
    end = outage.to.map(to => "to {time_text(trial.month, to)}") else "and still out"
    "{outage.instrument.name} from {time_text(trial.month, outage.from)} {end}"
  })
}

// Returns the figure that could set a record.
fn Trial.figure(self, name: Str) -> Int? {
  if name.ends_with("month") {
    @monthly_mean(@daily_values(:temperature))
  } else {
    @extreme(name)?.1
  }
}

// They're within a tenth or two of the figures, and some are of other months or are too late.
fn Trial.random_records(self, edit rng: random.Rng) -> List<PastRecord> {
  var past = List<PastRecord>()
  for name in record_names {
    // A month may have no gust, and a record gust is never negative.
    figure = @figure(name) else 10
    for _ in 0..rng.below(5) {
      past.push(PastRecord {
        name,
        value: figure + rng.below(5) - 2,
        year: @month.year + 1 - rng.below(8),
        month: if rng.below(4) == 0 { 1 + rng.below(12) } else { @month.month },
      })
    }
  }

  rng.shuffle(edit past)
  past
}

// Returns what the summary should say of a figure.
fn Trial.standing(self, name: Str, figure: Int, past: [PastRecord]) -> Text {
  earlier = past.filter(record => {
    record.name == name and record.month == @month.month and record.year < @month.year
  })

  ranked = earlier.sorted_by(record => (-sign_for(name) * record.value, record.year))
  best = ranked.first() else return "no earlier record was given"
  words = ["the record is", "TIE: equals", "NEW RECORD: beats"]
  "{words[1 + sign_for(name) * (figure - best.value).sign()]} {Tenths.units(best.value)} in {best.year}"
}

// Returns the lines of the printed table of records, without their titles.
fn Trial.printed_records(self, past: List<PastRecord>) -> List<Text> {
  text = printed_for(Inputs { ..@inputs, records: past })
  (_, some(rest)) = text.cut_text("RECORDS FOR") else panic("a summary has that section")
  rest.cut_text("\n\n").0
    .lines()[1..]
    .map(line => { (line.cut(')').1 else line).words().list().join(" ") })
}

test "the printed records match the model" (seed: u64) {
  trial = Trial(seed)
  var rng = random.new(seed +% 1)
  past = trial.random_records(edit rng)
  lines = record_names.filter_map(name => {
    figure = try trial.figure(name)
    "{Tenths.units(figure)} {trial.standing(name, figure, past)}"
  })

  has_none = lines.all(line => line.ends_with("was given"))
  expect trial.printed_records(past) == if has_none { [Text("Nothing to compare.")] } else { lines }
}

test "the random records are beaten, tied and left standing, in every category" {
  var rng = random.new(0), seen = Set<Text>()
  for seed in 0..100 {
    trial = Trial(u64(seed))
    past = trial.random_records(edit rng)
    for name in record_names {
      figure = trial.figure(name) else continue
      seen.add("{name} {trial.standing(name, figure, past).cut(' ').0}")
    }
  }

  expect seen.size == 4 * record_names.size
}

// Returns the wind's row in the table.
fn Trial.heading(self, row: Logged) -> Int {
  speed = row.speed else return 18
  if speed < @station.calm_below_kt.units { return 16 }
  direction = row.direction else return 18
  :degrees(degrees) = direction else return 17
  ((F64(degrees) / 22.5).round().to_int() else panic("it's small")) % 16
}

fn Trial.half_read_on(self, day: Int) -> List<Logged> {
  @on_day(day, row => @is_moving(row) and row.direction is none) + @speedless_on(day)
}

fn Trial.from_sector_on(self, day: Int) -> List<Logged> { @on_day(day, row => @heading(row) < 16) }

// Returns each wind of a day with its half minutes, or none if they leave the day incomplete.
fn Trial.winds_on(self, day: Int) -> List<(Logged, Int)>? {
  rows = @on_day(day, row => @heading(row) != 18)
  needed = if @half_read_on(day).size > @from_sector_on(day).size {
    @from_sector_on(day)
  } else {
    rows
  }

  if not @covers_day(needed) { return none }
  counts = half_minutes(rows)
  List.filled_by(rows.size, at => (rows[at], counts[at]))
}

fn Trial.daily_winds(self) -> List<List<(Logged, Int)>?> {
  List.filled_by(days_in(@month), day => @winds_on(day))
}

// Returns the winds of all the complete days, or none if the month's figures are withheld.
fn Trial.monthly_winds(self) -> List<(Logged, Int)>? {
  days = @daily_winds()
  if @allows(pattern_of(days)) { days.filter_map(day => day).flat_map(day => day) } else { none }
}

test "the wind table matches the model" (seed: u64) {
  trial = Trial(seed)
  wind_table = trial.summary.wind_table
  in_month = trial.in_month()
  expect wind_table.counts
    == List.filled_by(19, heading => in_month.count(row => trial.heading(row) == heading))

  expect wind_table.counts_by_band
    == [(0, 110), (110, 220), (220, 340), (340, 2501)].map(((low, high)) => {
      rows = in_month.filter(row => row.speed is some(speed) and low <= speed < high)
      List.filled_by(19, heading => if heading == 16 or heading == 18 {
        0
      } else {
        rows.count(row => trial.heading(row) == heading)
      })
    })

  expect wind_table.time.value().map(shares => shares.percents.map(percent => percent.units))
    == trial.monthly_winds().map(winds => List.filled_by(19, heading => {
      own = winds.filter(((row, _)) => trial.heading(row) == heading)
      rounded(1000 * own.sum(wind => wind.1), winds.sum(wind => wind.1))
    }))
}

const compass: [Str] = [
  "N", "NNE", "NE", "ENE", "E", "ESE", "SE", "SSE", "S", "SSW", "SW", "WSW", "W", "WNW", "NW",
  "NNW",
]

fn Trial.time_from(self, heading: Int, winds: [(Logged, Int)]) -> Int {
  winds.filter(((row, _)) => @heading(row) == heading).sum(wind => wind.1)
}

// Returns each sector that the wind blew from, and that no other outlasted, in the table's order.
fn Trial.longest_sectors(self, winds: [(Logged, Int)]) -> List<Int> {
  blown = winds.map(wind => @heading(wind.0)).filter(heading => heading < 16)
  sectors = List.filled_by(16, sector => sector).filter(sector => blown.has(sector))
  sectors.filter(sector => {
    sectors.all(other => @time_from(other, winds) <= @time_from(sector, winds))
  })
}

fn Trial.prevailing_cell(self, day: Int) -> Text {
  winds = @winds_on(day) else return "-"
  sector = @longest_sectors(winds).first() else return "none"
  compass[sector]
}

// Returns what the summary should say of the month's prevailing wind, unless it's withheld.
fn Trial.prevailing_words(self) -> Text? {
  winds = try @monthly_winds()
  sector = @longest_sectors(winds).first()
    else return "none, as the days with complete winds had only calm or variable winds"
  share = rounded(1000 * @time_from(sector, winds), winds.sum(wind => wind.1))
  "{compass[sector]}, {Tenths.units(share)}% of the time"
}

fn text_after(text: Str, label: Str) -> Text {
  text.cut_text(label).1 else panic("a summary has that label")
}

test "the printed prevailing winds match the model" (seed: u64) {
  trial = Trial(seed)
  text = report.text(trial.station, trial.summary, trial.inputs.max_min is not none)
  daily_values = text_after(text, "DAILY VALUES\n")
  for day, row in daily_values.lines()[1..=days_in(trial.month)] {
    expect row.words().list().reversed()[1] == trial.prevailing_cell(day)
  }

  expected = trial.prevailing_words()
    else "withheld, as {text_after(text, "The share of time is withheld: ").cut('.').0}"
  expect text_after(text, "Prevailing wind: ").cut('\n').0 == expected
}

test "the random days have sectors that tie, and variable winds that outlast every sector" {
  var tied = 0, outlasted = 0
  for seed in 0..60 {
    trial = Trial(u64(seed))
    for winds in trial.daily_winds().filter_map(day => day) {
      longest = trial.longest_sectors(winds)
      if longest.size > 1 { tied += 1 }
      if longest.first() is some(sector)
          and trial.time_from(17, winds) > trial.time_from(sector, winds) {
        outlasted += 1
      }
    }
  }

  expect tied > 10 and outlasted > 10
}

// Names how a day's lost readings stand against those that were kept, if they could matter.
fn Trial.balance(self, all: [Logged], kept: [Logged], lost: [Logged]) -> Text {
  if lost.is_empty() or not @covers_day(all) { return "no matter" }
  "{["fewer", "equal", "more"][1 + (lost.size - kept.size).sign()]} {@covers_day(kept)}"
}

test "the random days lose fewer, as many and more winds and speeds than they keep" {
  var winds = Map<Text, Int>(), speeds = Map<Text, Int>()
  for seed in 0..100 {
    trial = Trial(u64(seed))
    for day in 0..days_in(trial.month) {
      known = trial.on_day(day, row => trial.heading(row) != 18)
      winds.increment(trial.balance(known, trial.from_sector_on(day), trial.half_read_on(day)))
      measured = trial.on_day(day, row => row.speed is not none)
      speeds.increment(trial.balance(measured, trial.moving_on(day), trial.speedless_on(day)))
    }
  }

  for seen in [winds, speeds] { expect seen.size == 7 and seen.all((_, count) => count >= 3) }
}

fn Trial.expect_vector_mean(self, actual: Resultant?, expected: List<(Logged, Int)>?) {
  expect (actual is none) == (expected is none)
  (some(resultant), some(winds)) = (actual, expected) else return
  whole = F64(10 * winds.sum(wind => wind.1))
  var east = 0.0, north = 0.0
  for (row, count) in winds {
    if @heading(row) < 16
        and row.speed is some(speed)
        and row.direction is some(:degrees(direction)) {
      east += F64(count * speed) / whole * F64(direction).to_radians().sin()
      north += F64(count * speed) / whole * F64(direction).to_radians().cos()
    }
  }

  // Each is rounded, by at most half of its last place.
  expect (F64(resultant.speed) - east.hypot(north)).abs() < 0.050001
  expect (resultant.direction is none) == (resultant.speed < @station.calm_below_kt)
  if resultant.direction is some(degrees) {
    turn = (F64(degrees) - east.atan2(north).to_degrees()).abs()
    expect min(turn, (turn - 360.0).abs()) < 0.500001
  }
}

test "the vector means match the model" (seed: u64) {
  trial = Trial(seed)
  for day, winds in trial.daily_winds() {
    trial.expect_vector_mean(trial.summary.days[day].resultant, winds)
  }

  trial.expect_vector_mean(trial.summary.resultant.value(), trial.monthly_winds())
}

fn Logged.conditions(self, definition: Definition) -> [Bool?; 3] {
  [
    @speed.map(n => n >= definition.min_wind_kt.units),
    @visibility.map(n => n <= definition.max_visibility_m),
    if definition.max_temperature_c is some(limit) {
      @temperature.map(n => n <= limit.units)
    } else {
      true
    },
  ]
}

fn Trial.is_blizzard(self, row: Logged) -> Bool {
  row.conditions(@station.blizzard).all(holds => holds == true)
}

fn Trial.is_fair(self, row: Logged) -> Bool {
  row.conditions(@station.blizzard).any(holds => holds == false)
}

fn Trial.verdict(self, day: Int) -> Verdict {
  definition = @station.blizzard
  for start, first in @log {
    if not @is_blizzard(first) or first.minute >= (day + 1) * 1440 { continue }
    var last = first.minute
    for row in @log[start..] {
      if @is_fair(row) or row.minute - last > definition.max_gap_minutes { break }
      if @is_blizzard(row) { last = row.minute }
    }

    if last >= day * 1440 and last - first.minute >= definition.min_minutes { return :yes }
  }

  for at, row in @log {
    if @is_fair(row) or not row.conditions(definition)[..2].has(true) { continue }
    before = @log[..at].last_where(other => @is_fair(other))?.minute
    after = @log[at..].first_where(other => @is_fair(other))?.minute
    if before is some(from) and after is some(to) and to - from <= definition.min_minutes {
      continue
    }

    // The day's first and last minutes that lie strictly between those two.
    first = max(day * 1440, before.map(minute => minute + 1) else Int.min_value())
    last = min(day * 1440 + 1439, after.map(minute => minute - 1) else Int.max_value())
    if first <= last { return :unknown }
  }

  if @covers_day(@on_day(day, row => @is_fair(row))) { :no } else { :unknown }
}

test "blizzard days match the model" (seed: u64) {
  trial = Trial(seed)
  expect trial.summary.days.map(day => day.blizzard)
    == List.filled_by(days_in(trial.month), day => trial.verdict(day))
}

test "the random months reach every outcome" {
  trials = List.filled_by(30, seed => Trial(u64(seed)))
  summaries = trials.map(trial => trial.summary)
  figures = summaries.map(summary => summary.means[0].figure)
  expect figures.any(figure => figure is :given(_))
  expect figures.has(:withheld(:too_many_missing)) and figures.has(:withheld(:too_many_in_a_row))
  for verdict in Verdict.all {
    expect summaries.sum(summary => summary.days.count(day => day.blizzard == verdict)) > 50
  }

  expect summaries.count(summary => summary.resultant is :given(_)) > 5

  // The highest gust may be a logged one, or a wind, or there may be none.
  gusts = summaries.map(summary => summary.extremes[5])
  expect gusts.any(row => row.extreme?.source == :ordinary)
  expect gusts.any(row => row.extreme?.source == :wind_as_gust)
    and gusts.any(row => row.extreme is none)
  for length in 28..=31 { expect summaries.any(summary => summary.days.size == length) }

  // There are readings at 23:58, 23:59, 00:00 and 00:01, even where a month begins.
  for minute in -2..=1 {
    expect trials.sum(trial => trial.log.count(row => (row.minute - minute) % 1440 == 0)) > 50
    expect trials.any(trial => trial.log.any(row => row.minute == minute))
  }
}
