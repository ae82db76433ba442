// How the month's figures stand against the past records.
part of summary

pub data RecordRow { category: Category, value: Value, standing: Standing }

// Returns this month's figure for a category, or none if there's none to set a record with.
fn contender(
  category: Category,
  in_month: [Observation],
  month: Interval,
  max_min: MaxMin,
  slack: Slack,
  days: [Day],
  rule: MonthRule,
) -> Value? {
  claim is_figure_for(category, result, in_month, month, max_min, slack, days, rule)

  match category {
    :extreme(kind) => extreme_row(kind, in_month, month, max_min, slack, days).extreme?.value
    :warmest_month | :coldest_month =>
      monthly.mean(days.map(day => day.value(:temperature)), rule).value()
  }
}
