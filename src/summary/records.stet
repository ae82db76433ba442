// How the month's figures stand against the past records.
part of summary

pub data RecordRow { category: Category, value: Value, standing: Standing }

// Returns this month's figure for a category, or none if there's none to set a record with.
fn contender(category: Category, means: [MeanRow], month_extremes: [ExtremeRow]) -> Value? {
  proved require has_each_mean(means), has_each_kind(month_extremes)
  claim is_figure_for(category, result, means, month_extremes)

  match category {
    :extreme(kind) => month_extremes[Int(kind)].extreme?.value
    :warmest_month | :coldest_month => means[Int(Mean.temperature)].figure.value()
  }
}

fn record_rows(
  month: time.YearMonth,
  means: [MeanRow],
  month_extremes: [ExtremeRow],
  past_records: [Record],
) -> List<RecordRow> {
  proved require has_each_mean(means), has_each_kind(month_extremes)
  claim are_record_rows_of(result, month, means, month_extremes, past_records)

  rows = Category.all().filter_map(category => {
    value = try contender(category, means, month_extremes)
    RecordRow { category, value, standing: records.compare(past_records, category, month, value) }
  })

  // A category is left out only if it has no figure.
  prove every category in Category.all() {
    (any row in rows { row.category == category })
      or is_figure_for(category, none, means, month_extremes)
  }

  rows
}
