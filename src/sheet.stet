// Reads the CSV files that the observer keeps, and says where a mistake is.
import csv
import ./clock { Minute }
import ./measures { Element, Tenths, Value }

// What's wrong with a file's contents, in words for the observer.
pub data Mistake { message: Text }

pub data Row { line: Int, names: [Text], cells: [Text] }

// Returns a cell without the spaces around it. `column` has to be one that `each_row` was given.
pub fn Row.cell(self, column: Str) -> Str {
  at = @names.find_where(name => name == column) else panic("the header was checked")
  @cells[at].trim()
}

pub fn Row.mistake(self, column: Str, expected: Str) -> Mistake {
  Mistake { message: "line {@line}: {column} is \"{@cell(column)}\", but should be {expected}" }
}

pub fn Row.time(self, column: Str) -> Minute {
  clock.parse(@cell(column)) else fail @mistake(column, "a time such as 2026-07-01 06:00")
}

pub fn Row.number(self, column: Str, element: Element) -> Value {
  claim if succeeds { Tenths(element.low) <= result <= Tenths(element.high) }

  if Tenths.read(@cell(column)) is some(number)
      and Tenths(element.low) <= number <= Tenths(element.high) {
    return number
  }

  fail @mistake(column, "from {element.low} to {element.high}, with at most one decimal place")
}

// Returns none for an empty cell.
pub fn Row.optional_number(self, column: Str, element: Element) -> Value? {
  if @cell(column).is_empty() { none } else { @number(column, element) }
}

// The file needs all of `columns`, so that a misspelled one isn't taken for missing readings. It
// may have others too.
pub fn each_row(text: Str, columns: [Str], handle: fn(Row) fails Mistake) fails Mistake {
  {
    var reader = csv.named_reader(text, ',')
    reader.rename_columns(name => name.trim().lower_ascii())
    for column in columns {
      if not reader.names.any(name => name == column) {
        fail Mistake { message: "the first line has no column called {column}" }
      }
    }

    while reader.next() {
      // A spreadsheet saves an empty row as a line of commas.
      if reader.row.all(cell => cell.is_blank()) { continue }
      handle(Row { line: reader.line, names: reader.names, cells: reader.row })
    }
  } catch csv.ParseError(e) {
    fail Mistake { message: "line {e.line}: {e.kind.message()}" }
  }
}
