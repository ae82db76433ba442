// Lays out a summary as plain text.
import printf
import time
import unicode { Align }
import ./clock
import ./measures { Value }
import ./monthly { Figure, Shortfall }
import ./outages { Outage }
import ./station { Station }
import ./summary { Day, MeanRow, Summary }

fn or_dash(value: Value?) -> Text {
  if value is some(number) { "{number}" } else { "-" }
}

fn day_cells(day: Day) -> List<Text> {
  [
    "{day.date.day}",
    or_dash(day.temperature?.mean),
    or_dash(day.temperature?.lowest),
    or_dash(day.temperature?.highest),
    or_dash(day.pressure?.mean),
    or_dash(day.speed?.mean),
  ]
}

fn daily_section(days: [Day]) -> Text {
  header: List<Text> = ["Day", "Mean C", "Min C", "Max C", "hPa", "Wind kt"]
  "DAILY VALUES\n"
    + unicode.format_table([header] + days.map(day_cells), List.filled(header.size, Align.right))
    + "A dash marks a value that too few readings, or too long a gap, would make unreliable.\n"
}

table explain(reason: Shortfall) -> Str {
  :no_days           => "no day is complete"
  :too_many_missing  => "too many days are missing"
  :too_many_in_a_row => "too many days in a row are missing"
}

fn mean_cells(row: MeanRow) -> List<Text> {
  (value, remark): (Text, Text) = match row.figure {
    :given(value) => ("{value}", "")
    :withheld(reason) => ("withheld", explain(reason))
  }

  [row.mean.title, value, "{row.gaps.missing_days}", "{row.gaps.longest_run}", remark]
}

fn means_section(station: Station, means: [MeanRow]) -> Text {
  header: List<Text> = ["", "Mean", "Days missing", "In a row"]
  rule = station.complete_month
  "MONTHLY MEANS\n"
    + unicode.format_table([header] + means.map(mean_cells), [:left, :right, :right, :right])
    + "A mean allows {rule.max_missing_days.with_noun("missing day")}, "
    + "and {rule.max_missing_in_a_row} in a row.\n"
}

fn outage_cells(outage: Outage) -> List<Text> {
  end = if outage.to is some(to) { "to {clock.format(to)}" } else { "and still out" }
  [outage.instrument.name, "from {clock.format(outage.from)} {end}"]
}

fn outages_section(outages: [Outage]) -> Text {
  if outages.is_empty() { return "OUTAGES\nNone reported.\n" }
  "OUTAGES\n" + unicode.format_table(outages.map(outage_cells), [])
}

fn heading(station: Station, figures: Summary) -> Text {
  month = "{time.month_names[figures.month.month - 1]} {figures.month.year}"
  "{printf.replace_control_chars(station.name)}: climate summary for {month}\n"
    + "{figures.observation_count.with_noun("observation")}\n"
}

pub fn text(station: Station, figures: Summary) -> Text {
  [
    heading(station, figures),
    means_section(station, figures.means),
    daily_section(figures.days),
    outages_section(figures.outages),
  ].join("\n")
}
