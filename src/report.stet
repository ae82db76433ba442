// Lays out a summary as plain text.
import printf
import time
import unicode { Align }
import ./clock
import ./extremes { End }
import ./measures { Value }
import ./monthly { Figure, Shortfall }
import ./outages { Outage }
import ./periods { Period }
import ./records { Category, Standing }
import ./station { Station }
import ./summary { Day, ExtremeRow, MeanRow, RecordRow, Summary }
import ./vector_mean { Resultant }
import ./wind_table { Band, Heading, Prevailing, TimeShares, WindTable }

fn or_dash(value: Value?) -> Text {
  if value is some(number) { "{number}" } else { "-" }
}

// The first column holds labels, and the header's others hold numbers.
fn number_table(header: List<Text>, rows: List<List<Text>>) -> Text {
  unicode.format_table([header] + rows, [Align.left] + List.filled(header.size - 1, Align.right))
}

fn describe_resultant(resultant: Resultant) -> Text {
  degrees = resultant.direction else return "{resultant.speed} kt, no direction"
  "{resultant.speed} kt from {degrees.zero_pad(3)}"
}

fn heading_title(heading: Heading) -> Text {
  if Int(heading) < wind_table.sector_count { heading.name.upper_ascii() } else { heading.name }
}

fn describe_prevailing(prevailing: Prevailing) -> Text {
  if prevailing is :sector(sector) { heading_title(sector) } else { "none" }
}

fn day_cells(day: Day) -> List<Text> {
  [
    "{day.date.day}",
    or_dash(day.temperature),
    or_dash(day.minimum.value),
    or_dash(day.maximum.value),
    or_dash(day.pressure),
    or_dash(day.speed),
    day.resultant.map(resultant => describe_resultant(resultant)) else "-",
    day.prevailing.map(prevailing => describe_prevailing(prevailing)) else "-",
    day.blizzard.name,
  ]
}

fn daily_section(days: [Day]) -> Text {
  header: List<Text> = [
    "Day", "Mean C", "Min C", "Max C", "hPa", "Wind kt", "Vector mean", "Prevailing", "Blizzard",
  ]
  "DAILY VALUES\n"
    + unicode.format_table([header] + days.map(day_cells), List.filled(header.size, Align.right))
    + "A dash marks a value that too few readings, or too long a gap, would make unreliable.\n"
}

table explain(reason: Shortfall) -> Str {
  :no_days           => "no day is complete"
  :too_many_missing  => "too many days are missing"
  :too_many_in_a_row => "too many days in a row are missing"
}

fn mean_cells(row: MeanRow) -> List<Text> {
  (value, remark): (Text, Text) = match row.figure {
    :given(value) => ("{value}", "")
    :withheld(reason) => ("withheld", explain(reason))
  }

  departure = row.departure().map(amount => if amount > 0 { "+{amount}" } else { "{amount}" })
  [
    row.mean.title,
    value,
    or_dash(row.normal),
    departure else "-",
    "{row.gaps.missing_days}",
    "{row.gaps.longest_run}",
    remark,
  ]
}

fn means_section(station: Station, means: [MeanRow]) -> Text {
  header: List<Text> = ["", "Mean", "Normal", "Departure", "Days missing", "In a row"]
  rule = station.complete_month
  "MONTHLY MEANS\n"
    + number_table(header, means.map(mean_cells))
    + "A mean allows {rule.max_missing_days.with_noun("missing day")}, "
    + "and {rule.max_missing_in_a_row} in a row.\n"
}

fn coverage_line(days: [Day]) -> Text {
  by_maximum = days.count(day => day.maximum.is_covered)
  by_minimum = days.count(day => day.minimum.is_covered)
  "Days covered by the maximum thermometer: {by_maximum}, and by the minimum: {by_minimum}.\n"
}

fn extreme_cells(row: ExtremeRow) -> List<Text> {
  extreme = row.extreme else return [row.kind.title, "-", "no readings", "{row.missing_days}"]
  [row.kind.title, "{extreme.value}", clock.format(extreme.time), "{row.missing_days}"]
}

table thermometer_for(end: End) -> Str {
  :highest => "maximum"
  :lowest  => "minimum"
}

fn between(period: Period) -> Text {
  "between {clock.format(period.from)} and {clock.format(period.to)}"
}

// A record that's filed by the date on which it was read could go to the next month.
fn record_date(period: Period, month: time.YearMonth) -> Text {
  is_late = clock.date_of(period.to) > month.last_day()
  if is_late { " As a record, its date is {month}." } else { "" }
}

fn thermometer_lines(row: ExtremeRow, month: time.YearMonth) -> Text {
  end = row.kind.end
  name = thermometer_for(end)
  var lines = ""
  if row.extreme?.source is some(:period(period)) {
    lines.add("The {name} thermometer gave the {end.name} temperature, {between(period)}.")
    lines.add("{record_date(period, month)}\n")
  }

  for stray in row.uncounted {
    lines.add(
      "A {name} of {stray.value}, {between(stray.period)}, may be another month's and isn't counted.\n"
    )
  }

  lines
}

fn extremes_section(month: time.YearMonth, rows: [ExtremeRow]) -> Text {
  header: List<Text> = ["", "Value", "First read", "Days missing"]
  stand_in = if rows.any(row => row.extreme?.source == :wind_as_gust) {
    "No gust was logged with the highest wind, so that wind stands as the highest gust.\n"
  } else {
    ""
  }

  caution = if rows.any(row => row.missing_days > 0) {
    "Where days are missing, a greater extreme may have gone unseen.\n"
  } else {
    ""
  }

  "EXTREMES\n"
    + unicode.format_table([header] + rows.map(extreme_cells), [:left, :right, :left, :right])
    + stand_in
    + rows.map(row => thermometer_lines(row, month)).join("")
    + caution
}

table category_title(category: Category) -> Str {
  :extreme(kind) => kind.title
  :warmest_month => "Warmest month (C)"
  :coldest_month => "Coldest month (C)"
}

fn describe_standing(standing: Standing) -> Text {
  match standing {
    :beaten(record) => "NEW RECORD: beats {record.value} in {record.month.year}"
    :tied(record) => "TIE: equals {record.value} in {record.month.year}"
    :stands(record) => "the record is {record.value} in {record.month.year}"
    :no_record => "no earlier record was given"
  }
}

fn record_cells(row: RecordRow) -> List<Text> {
  [category_title(row.category), "{row.value}", describe_standing(row.standing)]
}

fn records_section(month: time.YearMonth, rows: [RecordRow]) -> Text {
  title = "RECORDS FOR {time.month_names[month.month - 1].upper_ascii()}\n"
  if rows.all(row => row.standing is :no_record) { return title + "Nothing to compare.\n" }
  title + unicode.format_table(rows.map(record_cells), [:left, :right])
}

fn wind_cells(heading: Heading, winds: WindTable) -> List<Text> {
  at = Int(heading)
  by_band = winds.counts_by_band.map(counts => if heading is :calm | :missing {
    ""
  } else {
    "{counts[at]}"
  })

  percent = match winds.time {
    _ if heading is :missing => ""
    :given(shares) => "{shares.percents[at]}"
    :withheld(_) => "-"
  }

  [heading_title(heading)] + by_band + ["{winds.counts[at]}", percent]
}

fn wind_section(winds: WindTable) -> Text {
  header = [Text("From")] + Band.all.map(band => "{band.title} kt") + ["Total", "% of time"]
  rows = Heading.all.map(heading => wind_cells(heading, winds))
  remark = match winds.time {
    :given(_) => "is taken over the days with complete winds"
    :withheld(reason) => "is withheld: {explain(reason)}"
  }

  "WIND BY SECTOR\n"
    + number_table(header, rows)
    + "Counts are of observations. The share of time {remark}.\n"
}

fn resultant_line(figure: Figure<Resultant>) -> Text {
  match figure {
    :given(resultant) => "Vector mean wind: {describe_resultant(resultant)}\n"
    :withheld(reason) => "Vector mean wind: withheld, as {explain(reason)}\n"
  }
}

fn prevailing_line(figure: Figure<TimeShares>) -> Text {
  said: Text = match figure {
    :given(shares) => match shares.prevailing {
      :sector(sector) => "{heading_title(sector)}, {shares.percents[Int(sector)]}% of the time"
      :no_sector => "none, as the days with complete winds had only calm or variable winds"
    }
    :withheld(reason) => "withheld, as {explain(reason)}"
  }

  "Prevailing wind: {said}\n"
}

fn blizzard_section(days: [Day]) -> Text {
  certain = days.count(day => day.blizzard == :yes).with_noun("day")
  unknown = days.count(day => day.blizzard == :unknown)
  if unknown == 0 { return "BLIZZARDS\n{certain}.\n" }
  "BLIZZARDS\nAt least {certain}. The readings leave {unknown.with_noun("other day")} unknown.\n"
}

fn outage_cells(outage: Outage) -> List<Text> {
  end = if outage.to is some(to) { "to {clock.format(to)}" } else { "and still out" }
  [outage.instrument.name, "from {clock.format(outage.from)} {end}"]
}

fn outages_section(outages: [Outage]) -> Text {
  if outages.is_empty() { return "OUTAGES\nNone reported.\n" }
  "OUTAGES\n" + unicode.format_table(outages.map(outage_cells), [])
}

fn heading(station: Station, figures: Summary) -> Text {
  month = "{time.month_names[figures.month.month - 1]} {figures.month.year}"
  "{printf.replace_control_chars(station.name)}: climate summary for {month}\n"
    + "{figures.observation_count.with_noun("observation")}\n"
}

// `has_max_min` is whether a max-min file was given, even one with no periods.
pub fn text(station: Station, figures: Summary, has_max_min: Bool) -> Text {
  coverage = if has_max_min { coverage_line(figures.days) } else { "" }
  [
    heading(station, figures),
    means_section(station, figures.means) + coverage,
    extremes_section(figures.month, figures.extremes),
    records_section(figures.month, figures.records),
    wind_section(figures.wind_table)
      + resultant_line(figures.resultant)
      + prevailing_line(figures.wind_table.time),
    blizzard_section(figures.days),
    daily_section(figures.days),
    outages_section(figures.outages),
  ].join("\n")
}
