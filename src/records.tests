import ./sheet { Mistake }

const july = time.YearMonth { year: 2026, month: 7 }
const coldest = Category.extreme(:lowest_temperature)

fn parse_rows(rows: Str) -> List<Record> { parse("record,value,date\n{rows}") }

test "a tenth either way decides between a new record, a tie and neither" {
  past = parse_rows("lowest_temperature,-50,1997-07-21\nwarmest_month,-20.3,2001-07")
  expect compare(past, coldest, july, -50.1) == :beaten(past[0])
  expect compare(past, coldest, july, -50.0) == :tied(past[0])
  expect compare(past, coldest, july, -49.9) == :stands(past[0])
  expect compare(past, :warmest_month, july, -20.2) == :beaten(past[1])
  expect compare(past, :warmest_month, july, -20.3) == :tied(past[1])
  expect compare(past, :warmest_month, july, -20.4) == :stands(past[1])
}

test "the record is the best of the earlier ones, and the earliest of equals" {
  rows = ["-45,1960-07", "-50,2010-07", "-50,1997-07", "-48,2020-07"]
  past = parse_rows(rows.map(row => "lowest_temperature,{row}").join("\n"))
  expect compare(past, coldest, july, -48) == :stands(past[2])
  expect compare(past, coldest, july, -50) == :tied(past[2])
}

test "records of other months, of this month itself and of later years don't count" {
  past = parse_rows("lowest_temperature,-50,{each("1997-08", "2026-07-03", "2027-07", "9999-07")}")
  expect compare(past, coldest, july, -50) == :no_record
}

test "a record that can't be right is refused" {
  row = each(
    "coldest,-50,1997-07",
    "highest_gust,-5,1997-07",
    "highest_gust,,1997-07",
    "highest_gust,90,1997",
  )
  expect parse_rows(row) fails Mistake { .. }
}
