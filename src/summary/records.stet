// How the month's figures stand against the past records.
part of summary

pub data RecordRow { category: Category, value: Value, standing: Standing }

// Returns this month's figure for a category, or none if there's none to set a record with.
fn contender(category: Category, means: [MeanRow], extreme_rows: [ExtremeRow]) -> Value? {
  proved require has_each_mean(means), has_each_kind(extreme_rows)
  claim is_figure_for(category, result, means, extreme_rows)

  match category {
    :extreme(kind) => extreme_rows[Int(kind)].extreme?.value
    :warmest_month | :coldest_month => means[Int(Mean.temperature)].figure.value()
  }
}

fn record_rows(
  month: time.YearMonth,
  means: [MeanRow],
  extreme_rows: [ExtremeRow],
  past_records: [Record],
) -> List<RecordRow> {
  proved require has_each_mean(means), has_each_kind(extreme_rows)
  claim are_record_rows_of(result, month, means, extreme_rows, past_records)

  Category.all().filter_map(category => {
    value = try contender(category, means, extreme_rows)
    RecordRow { category, value, standing: records.compare(past_records, category, month, value) }
  })
}
