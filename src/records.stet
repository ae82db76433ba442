// Past records, and how this month's figures stand against them.
import time
import ./extremes { End, Kind }
import ./measures { Element, Value }
import ./sheet { Row }

// What a record can be set for.
pub type Category = extreme(Kind) | warmest_month | coldest_month

pub fn Category.all() -> List<Category> {
  claim every category: Category { result.has(category) }

  Kind.all.map(kind => Category.extreme(kind)) + [Category.warmest_month, Category.coldest_month]
}

table Category.name(self) -> Str {
  :extreme(kind) => kind.name
  :warmest_month => "warmest_month"
  :coldest_month => "coldest_month"
}

table Category.element(self) -> Element {
  :extreme(kind)                   => kind.element
  :warmest_month or :coldest_month => :temperature
}

pub table Category.end(self) -> End {
  :extreme(kind) => kind.end
  :warmest_month => :highest
  :coldest_month => :lowest
}

pub data Record { category: Category, value: Value, month: time.YearMonth }

// Only earlier years count, so a summary stays the same once its own records are added to the file.
fn Record.applies(self, category: Category, month: time.YearMonth) -> Bool {
  claim result
    == (@category == category and @month.month == month.month and @month.year < month.year)

  @category == category and @month.month == month.month and @month < month
}

// Each case holds the record that stood before this month.
pub type Standing = beaten(Record) | tied(Record) | stands(Record) | no_record

// Whether `value` would take a record from `other`. This doesn't read the tables' `end`, so that a
// slip there can't change the claims along with the code.
pub spec fn is_beyond(category: Category, value: Value, other: Value) -> Bool {
  match category {
    :extreme(:highest_temperature | :highest_pressure | :highest_wind | :highest_gust) =>
      value > other
    :extreme(:lowest_temperature | :lowest_pressure) => value < other
    :warmest_month => value > other
    :coldest_month => value < other
  }
}

// Whether no earlier record goes beyond `best`, or equaled it first.
spec fn is_best(
  best: Record,
  records: [Record],
  category: Category,
  month: time.YearMonth,
) -> Bool {
  records.has(best) and best.applies(category, month) and every record in records {
    if record.applies(category, month) {
      is_beyond(category, best.value, record.value)
        or (record.value == best.value and best.month.year <= record.month.year)
    }
  }
}

pub spec fn is_standing(
  standing: Standing,
  records: [Record],
  category: Category,
  month: time.YearMonth,
  value: Value,
) -> Bool {
  match standing {
    :beaten(best) =>
      is_best(best, records, category, month) and is_beyond(category, value, best.value)
    :tied(best) => is_best(best, records, category, month) and value == best.value
    :stands(best) =>
      is_best(best, records, category, month) and is_beyond(category, best.value, value)
    :no_record => every record in records { not record.applies(category, month) }
  }
}

// The file may keep records that were later beaten. Of equal ones, the earliest is the record.
fn find_best(records: [Record], category: Category, month: time.YearMonth) -> Record? {
  claim (result is none) == every record in records { not record.applies(category, month) }
  claim if result is some(best) { is_best(best, records, category, month) }

  records
    .filter(record => record.applies(category, month))
    .min_by(
      record => (
        if category.end() == :highest { -record.value.units } else { record.value.units },
        record.month.year,
      )
    )
}

pub fn compare(
  records: [Record],
  category: Category,
  month: time.YearMonth,
  value: Value,
) -> Standing {
  claim is_standing(result, records, category, month, value)

  best = find_best(records, category, month) else return :no_record
  if value == best.value { return :tied(best) }
  if category.end().beats(value, best.value) { :beaten(best) } else { :stands(best) }
}

// A new record has beaten every earlier one. A figure that only equals the record is a tie.
pub proof fn only_a_better_figure_is_a_new_record(
  records: [Record],
  category: Category,
  month: time.YearMonth,
  value: Value,
) {
  claim if compare(records, category, month, value) is :beaten(_) {
    every record in records {
      if record.applies(category, month) { is_beyond(category, value, record.value) }
    }
  }

  claim every best in records {
    if is_best(best, records, category, month) and best.value == value {
      compare(records, category, month, value) is :tied(_)
    }
  }
}

fn read_record(row: Row) -> Record {
  known = Category.all()
  category = known.first_where(each => row.cell("record").equals_no_case_ascii(each.name()))
    else fail row.mistake("record", "one of {known.map(each => each.name()).join(", ")}")
  value = row.number("value", category.element())
  date = row.cell("date")
  month = time.YearMonth.parse(date)
    else time.Date.parse(date)?.year_month()
    else fail row.mistake("date", "a date such as 1997-07-21, or a month such as 1997-07")
  Record { category, value, month }
}

pub fn parse(text: Str) -> List<Record> {
  var records = List<Record>()
  sheet.each_row(text, ["record", "value", "date"], row => records.push(read_record(row)))
  records
}
