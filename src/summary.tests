// Compares random months with a slow model. In model/, drawing.tests draws them, files.tests writes
// their files, and model.tests is the model.
import random
import ./model/drawing { random_inputs, random_outages_at_edges, random_records }
import ./model/files { log_file, max_min_file, outages_file, records_file }
import ./model/inputs { Inputs, Logged, extreme_names, record_names, time_text }
import ./model/model { LastingWind, Model, missing_days, most_missing_in_a_row }
import ./report
import ./tests/printed { Printed, single_spaced }

// Reads the files as main does.
fn run_program(inputs: Inputs) -> Summary {
  station = inputs.station
  outages = outages.parse(outages_file(inputs))
  log = observations.parse(log_file(inputs), outages, station.calm_below_kt)
  max_min = max_min_file(inputs).map(file => max_min.parse(file, outages)) else MaxMin {}
  summarize(inputs.month, station, log, max_min, outages, records.parse(records_file(inputs)))
}

// The model and the program, given the same inputs.
data Trial { has_max_min: Bool, model: Model, summary: Summary, printed: Printed }

fn trial_of(inputs: Inputs) -> Trial {
  has_max_min = inputs.max_min is not none
  summary = run_program(inputs)
  printed = Printed { text: report.text(inputs.station, summary, has_max_min) }
  Trial { has_max_min, model: Model(inputs), summary, printed }
}

fn random_trial(seed: u64) -> Trial { trial_of(random_inputs(seed)) }

test "the printed outages match the model" (seed: u64) {
  inputs = random_inputs(seed)
  var rng = random.new(seed +% 1)
  outages = random_outages_at_edges(edit rng, inputs)
  Trial { model, printed, .. } = trial_of(Inputs { ..inputs, log: [], outages })
  expect printed.section("OUTAGES").map(line => single_spaced(line)) == model.outage_lines()
}

test "daily and monthly means match the model" (seed: u64) {
  Trial { model, summary, .. } = random_trial(seed)
  expect summary.observation_count == model.in_month().size
  expect summary.days.map(day => "{day.date}")
    == model.days().map(day => "{model.month}-{(day + 1).zero_pad(2)}")

  expect summary.means.map(row => row.mean) == Mean.all
  for row in summary.means {
    days = model.daily_values(row.mean)
    expect summary.days.map(day => day.value(row.mean)?.units) == days
    expect row.figure.value()?.units == model.monthly_mean(days)
    expect row.gaps.missing_days == missing_days(days)
    expect row.gaps.longest_run == most_missing_in_a_row(days)
  }
}

test "the extremes match the model" (seed: u64) {
  Trial { model, summary, .. } = random_trial(seed)
  expect summary.extremes.map(row => row.kind.name) == extreme_names
  for row in summary.extremes {
    name = row.kind.name
    expect row.extreme.map(extreme => (clock.format(extreme.time), extreme.value.units))
      == model.extreme(name).map(found => (time_text(model.month, found.minute), found.value))

    expect (row.extreme?.source == :wind_as_gust)
      == (name == "highest_gust" and model.has_wind_as_gust())
    expect row.missing_days == model.missing_days_for(name)
  }
}

test "the printed lines about the maximum and minimum thermometers match the model" (seed: u64) {
  Trial { has_max_min, model, printed, .. } = random_trial(seed)
  lines =
    printed.text.lines().filter(line => line.contains("Days covered") or line.contains("between"))
  expect lines.join("\n") == if has_max_min { model.thermometer_lines().join("\n") } else { "" }
}

test "the wind table matches the model" (seed: u64) {
  Trial { model, summary, .. } = random_trial(seed)
  winds = summary.wind_table
  expect winds.counts == model.wind_counts()
  expect winds.counts_by_band == model.wind_counts_by_band()
  expect winds.time.value().map(shares => shares.percents.map(percent => percent.units))
    == model.shares_of_time()
}

fn expect_vector_mean(model: Model, actual: Resultant?, expected: List<LastingWind>?) {
  expect (actual is none) == (expected is none)
  (some(resultant), some(winds)) = (actual, expected) else return
  mean = model.vector_mean(winds)

  // Each is rounded, by at most half of its last place.
  expect (F64(resultant.speed) - mean.east.hypot(mean.north)).abs() < 0.050001
  expect (resultant.direction is none) == (resultant.speed < model.station.calm_below_kt)
  if resultant.direction is some(degrees) {
    turn = (F64(degrees) - mean.east.atan2(mean.north).to_degrees()).abs()
    expect min(turn, (turn - 360.0).abs()) < 0.500001
  }
}

test "the vector means match the model" (seed: u64) {
  Trial { model, summary, .. } = random_trial(seed)
  for day in model.days() {
    expect_vector_mean(model, summary.days[day].resultant, model.winds_on(day))
  }

  expect_vector_mean(model, summary.resultant.value(), model.monthly_winds())
}

fn text_after(text: Str, label: Str) -> Text {
  text.cut_text(label).1 else panic("a summary has that label")
}

test "the printed prevailing winds match the model" (seed: u64) {
  Trial { model, printed, .. } = random_trial(seed)
  expect printed.daily(model.days().map(day => day + 1), ["Prevailing"])
    == model.days().map(day => model.prevailing_cell(day))

  expected = model.prevailing_words()
    else "withheld, as {text_after(printed.text, "The share of time is withheld: ").cut('.').0}"
  expect printed.line("Prevailing wind:") == expected
}

test "blizzard days match the model" (seed: u64) {
  Trial { model, summary, .. } = random_trial(seed)
  expect summary.days.map(day => day.blizzard) == model.days().map(day => model.verdict(day))
}

test "the printed records match the model" (seed: u64) {
  inputs = random_inputs(seed)
  var rng = random.new(seed +% 1)
  past_records = random_records(edit rng, Model(inputs))
  Trial { model, printed, .. } = trial_of(Inputs { ..inputs, records: past_records })
  lines = record_names.filter_map(name => {
    figure = try model.figure(name)
    "{Tenths.units(figure)} {model.standing(name, figure, past_records)}"
  })

  has_none = lines.all(line => line.ends_with("was given"))
  without_titles = printed.section("RECORDS").map(line => single_spaced(line.cut(')').1 else line))
  expect without_titles == if has_none { [Text("Nothing to compare.")] } else { lines }
}

// Returns the date that the observer would copy into her records file for an extreme.
fn date_to_file(text: Str, kind: Kind) -> Text {
  name = kind.name.replace("_", " ")
  line = text.lines().first_where(line => line.contains("gave the {name}")) else ""
  if line.cut_text("its date is ").1 is some(date) { return date.trim_suffix(".") }
  text_after(text, kind.title).words().list()[1]
}

test "an extreme that's filed by the date that the summary gives is a record of its own month" (
  seed: u64,
) {
  Trial { model, summary, printed, .. } = random_trial(seed)
  for row in summary.extremes {
    value = row.extreme?.value else continue
    date = date_to_file(printed.text, row.kind)
    expect records.parse("record,value,date\n{row.kind.name},{value},{date}\n")
      == [Record { category: :extreme(row.kind), value, month: model.month }]
  }
}

// ---- The tests above are only as good as the months that are drawn.

fn Summary.row_for(self, kind: Kind) -> ExtremeRow {
  @extremes.first_where(row => row.kind == kind) else panic("a summary has each extreme")
}

test "the random months reach every outcome" {
  trials = List.filled_by(30, seed => random_trial(u64(seed)))
  summaries = trials.map(trial => trial.summary)
  figures = summaries.map(summary => summary.means[Int(Mean.temperature)].figure)
  expect figures.any(figure => figure is :given(_))
  expect figures.has(:withheld(:too_many_missing)) and figures.has(:withheld(:too_many_in_a_row))
  for verdict in Verdict.all {
    expect summaries.sum(summary => summary.days.count(day => day.blizzard == verdict)) > 50
  }

  expect summaries.count(summary => summary.resultant is :given(_)) > 5

  // The highest gust may be a logged one, or a wind, or there may be none.
  gusts = summaries.map(summary => summary.row_for(:highest_gust))
  expect gusts.any(row => row.extreme?.source == :ordinary)
  expect gusts.any(row => row.extreme?.source == :wind_as_gust)
    and gusts.any(row => row.extreme is none)
  for length in 28..=31 { expect summaries.any(summary => summary.days.size == length) }

  // There are readings at 23:58, 23:59, 00:00 and 00:01, even where a month begins.
  for minute in -2..=1 {
    expect trials.sum(trial => trial.model.log.count(row => (row.minute - minute) % 1440 == 0)) > 50
    expect trials.any(trial => trial.model.log.any(row => row.minute == minute))
  }
}

test "the random periods reach every outcome" {
  trials = List.filled_by(60, seed => random_trial(u64(seed)))
  expect trials.any(trial => not trial.has_max_min)
  with_file = trials.filter(trial => trial.has_max_min).map(trial => trial.summary)
  for kind in [Kind.highest_temperature, :lowest_temperature] {
    rows = with_file.map(summary => summary.row_for(kind))
    expect rows.any(row => row.extreme?.source is not some(:period(_)))
      and rows.any(row => row.extreme?.source is some(:period(_)))
    expect rows.any(row => not row.uncounted.is_empty())
  }

  // An extreme may be read after its month has ended.
  late = with_file.filter(summary => summary.extremes.any(row => {
    row.extreme?.source is some(:period(period))
      and clock.date_of(period.to).year_month() != summary.month
  }))

  expect late.size > 3

  // A day may be covered, complete, both or neither.
  days = with_file.flat_map(summary => summary.days)
  for is_covered in [false, true] {
    own = days.filter(day => day.maximum.is_covered == is_covered)
    expect own.count(day => day.temperature is none) > 50
      and own.count(day => day.temperature is not none) > 50
  }
}

test "the random days have sectors that tie, and variable winds that outlast every sector" {
  var tied = 0, outlasted = 0
  for seed in 0..60 {
    model = Model(random_inputs(u64(seed)))
    for winds in model.days().filter_map(day => model.winds_on(day)) {
      longest = model.longest_sectors(winds)
      if longest.size > 1 { tied += 1 }
      if longest.first() is some(sector)
          and model.time_from(:variable, winds) > model.time_from(:sector(sector), winds) {
        outlasted += 1
      }
    }
  }

  expect tied > 10 and outlasted > 10
}

// Names how a day's lost readings stand against those that were kept, if they could matter.
fn balance(model: Model, all: [Logged], kept: [Logged], lost: [Logged]) -> Text {
  if lost.is_empty() or not model.is_complete(all) { return "no matter" }
  "{["fewer", "equal", "more"][1 + (lost.size - kept.size).sign()]} {model.is_complete(kept)}"
}

test "the random days lose fewer, as many and more winds and speeds than they keep" {
  var winds = Map<Text, Int>(), speeds = Map<Text, Int>()
  for seed in 0..100 {
    model = Model(random_inputs(u64(seed)))
    for day in model.days() {
      known = model.on_day(day, row => model.heading(row) != :missing)
      winds.increment(balance(model, known, model.from_sector_on(day), model.half_read_on(day)))
      measured = model.on_day(day, row => row.speed is not none)
      speeds.increment(balance(model, measured, model.moving_on(day), model.speedless_on(day)))
    }
  }

  for seen in [winds, speeds] { expect seen.size == 7 and seen.all((_, count) => count >= 3) }
}

test "the random records are beaten, tied and left standing, in every category" {
  var rng = random.new(0), seen = Set<Text>()
  for seed in 0..100 {
    model = Model(random_inputs(u64(seed)))
    past_records = random_records(edit rng, model)
    for name in record_names {
      figure = model.figure(name) else continue
      seen.add("{name} {model.standing(name, figure, past_records).cut(' ').0}")
    }
  }

  expect seen.size == 4 * record_names.size
}
