// Reads a printed summary.

pub data Printed { text: Text }

pub const wind_as_gust_line =
  "No gust was logged with the highest wind, so that wind stands as the highest gust."

pub const days_missing_line = "Where days are missing, a greater extreme may have gone unseen."

pub fn single_spaced(line: Str) -> Text { line.words().list().join(" ") }

// Returns the rest of the first line that begins with `label`, with single spaces.
pub fn Printed.line(self, label: Str) -> Text {
  for line in @text.lines() {
    if single_spaced(line).strip_prefix("{label} ") is some(rest) { return rest }
  }

  "no such line"
}

// Returns the lines below the heading that begins with `title`, as they're printed.
pub fn Printed.section(self, title: Str) -> List<Text> {
  found = @text.split_text("\n\n").first_where(section => section.starts_with(title))
    else panic("a summary has that section")
  found.lines()[1..].map(line => Text(line))
}

// Returns all the lines below the table of extremes, which has a header and six rows.
pub fn Printed.extremes_remarks(self) -> List<Text> { copy @section("EXTREMES")[7..] }

// A table's cells are at least two spaces apart, and may have single spaces inside them.
fn cells_of(line: Str) -> List<Text> {
  line.split_text("  ").map(cell => Text(cell.trim())).filter(cell => not cell.is_empty())
}

// Returns what the daily values have in the `columns`, for each of the `days`.
pub fn Printed.daily(self, days: [Int], columns: [Str]) -> List<Text> {
  lines = @section("DAILY VALUES")
  titles = cells_of(lines[0])
  days.map(day => {
    cells = cells_of(lines[day])
    expect cells.size == titles.size and cells[0] == "{day}"
    columns.map(title => cells[titles.find(title) else panic("it has that column")]).join(" ")
  })
}
