// Reads the CSV files that the observer keeps, and says where a mistake is.
import csv
import time
import ./clock { Minute }
import ./measures { Element, Tenths, Value }

// What's wrong with a file's contents, in words for the observer.
pub data Mistake { message: Text }

pub data Row { line: Int, names: [Text], cells: [Text] }

// Returns a cell without the spaces around it. `column` has to be one that `each_row` was given.
pub fn Row.cell(self, column: Str) -> Str {
  at = @names.find_where(name => name == column) else panic("the header was checked")
  @cells[at].trim()
}

pub fn Row.mistake(self, column: Str, expected: Str) -> Mistake {
  Mistake { message: "line {@line}: {column} is \"{@cell(column)}\", but should be {expected}" }
}

pub fn Row.time(self, column: Str) -> Minute {
  clock.parse(@cell(column)) else fail @mistake(column, "a time such as 2026-07-01 06:00")
}

pub fn Row.number(self, column: Str, element: Element) -> Value {
  claim if succeeds { Tenths(element.low) <= result <= Tenths(element.high) }

  if Tenths.read(@cell(column)) is some(number)
      and Tenths(element.low) <= number <= Tenths(element.high) {
    return number
  }

  fail @mistake(column, "from {element.low} to {element.high}, with at most one decimal place")
}

// Returns none for an empty cell.
pub fn Row.optional_number(self, column: Str, element: Element) -> Value? {
  if @cell(column).is_empty() { none } else { @number(column, element) }
}

// Each of `columns` has to be there, so that a misspelled one isn't taken for missing readings.
fn check_header(names: [Text], columns: [Str]) fails Mistake {
  for column in columns {
    match names.count(name => name == column) {
      0 => fail Mistake { message: "the first line has no column called {column}" }
      1 => {}
      else => fail Mistake { message: "the first line has more than one column called {column}" }
    }
  }
}

const separators = ascii_set(",\n")

// A date may be only a month. But if more digits follow, as in 0900-1200, it's no month at all.
fn begins_with_date(text: Str) -> Bool {
  time.YearMonth.parse(text.first_bytes(7)) is not none and text.get(7) is not some('0'..='9')
}

// Two stray quotes, such as ditto marks, make one valid cell of the rows between them. Unlike a
// remark of several lines, that cell has a whole row's commas, and the date that every row has.
fn holds_a_row(cell: Str, width: Int) -> Bool {
  cell.has('\n')
    and cell.count(",") >= width - 1
    and cell.split_in(separators).any(part => begins_with_date(part.trim()))
}

// Returns false at the end of the file.
fn next_row(edit reader: csv.Reader) -> Bool {
  if not reader.next() { return false }
  if reader.row.any(cell => holds_a_row(cell, reader.row.size)) {
    fail Mistake { message: "line {reader.line}: a quote that's left open takes in the next row" }
  }

  true
}

// The file may have other columns too, whatever they're called.
pub fn each_row(text: Str, columns: [Str], handle: fn(Row) fails Mistake) fails Mistake {
  {
    var reader = csv.reader(text, ',')
    names = if next_row(edit reader) {
      reader.row.map(name => name.trim().lower_ascii())
    } else {
      []
    }

    check_header(names, columns)
    while next_row(edit reader) {
      if reader.row.size != names.size {
        fail csv.ParseError { line: reader.line, kind: :wrong_cell_count }
      }

      // A spreadsheet saves an empty row as a line of commas.
      if reader.row.all(cell => cell.is_blank()) { continue }
      handle(Row { line: reader.line, names, cells: reader.row })
    }
  } catch csv.ParseError(e) {
    fail Mistake { message: "line {e.line}: {e.kind.message()}" }
  }
}
