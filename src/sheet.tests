// Returns each row's time and value, with a space between them.
fn read(text: Str) -> List<Text> {
  var rows = List<Text>()
  each_row(text, ["time", "value"], row => rows.push("{row.cell("time")} {row.cell("value")}"))
  rows
}

test "columns that aren't read may share a name" {
  expect read("time,flag,value,{each("flag", "Flag")}\n2026-07-01 06:00,ok,-20,ok\n")
    == ["2026-07-01 06:00 -20"]
}

// Few names and cells, so that they often repeat, or look like the columns that are read.
const other_names: [Str] = ["", " ", "flag", "Flag", " flag", "time zone", "values"]
const other_cells: [Str] = ["", "ok", "-999", "1999-01-01 00:00", `"cold, clear"`]

data OtherColumn { place: u8, name: u8, cell: u8 }

test "other columns change nothing, wherever they are and whatever they're called" (
  others: [OtherColumn],
) {
  var names: List<Text> = ["time", "value"], cells: List<Text> = ["2026-07-01 06:00", "-20"]
  for other in others {
    at = Int(other.place) % (names.size + 1)
    names.insert(at, other_names[Int(other.name) % other_names.size])
    cells.insert(at, other_cells[Int(other.cell) % other_cells.size])
  }

  expect read("{names.join(",")}\n{cells.join(",")}\n") == ["2026-07-01 06:00 -20"]
}

test "a column that's read may be there only once" {
  expect read("time,value,{each("value", " Value")}\n2026-07-01 06:00,-20,-5\n") fails Mistake {
    message: "the first line has more than one column called value",
  }
}

test "a row needs just as many cells as the header" {
  expect read("time,value\n\n2026-07-01 06:00{each("", ",-20,", ",-20,5")}\n") fails Mistake {
    message: "line 3: a row has a different number of cells than the header",
  }
}

type Remark = empty | plain | quoted | two_lines | prose | dated | ditto | opens | closes

table written(remark: Remark) -> Str {
  :empty     => ""
  :plain     => "drift"
  :quoted    => `"cold, clear, 2"" of snow"`
  :two_lines => "\"drift\r\nlater clear\""
  :prose     => "\"cold, clear, still,\nthen drift, fog, rime, snow, and a halo\""
  :dated     => "\"mast fell\n2026-07-01 05:30\""
  :ditto     => `"`
  :opens     => `"whiteout`
  :closes    => `snow 2"`
}

// The remarks stand before, between or after the other cells, and the first is in the header.
fn expect_no_lost_row(remarks: [Remark], place: Int) {
  var text = "", rows = List<Text>()
  for at, remark in remarks {
    var cells: List<Text> = if at == 0 { ["time", "value"] } else { ["2026-07-01 06:00", "{at}"] }
    if at > 0 { rows.push(cells.join(" ")) }
    cells.insert(place, written(remark))
    text.add("{cells.join(",")}\n")
  }

  found = read(text) catch _ {
    expect remarks.any(remark => remark is :ditto | :opens | :closes)
    return
  }

  expect found == rows
}

test "remarks never lose a row, and only a stray quote gets a file refused" (
  heading: Remark,
  remarks: [Remark],
) {
  for place in 0..=2 { expect_no_lost_row([heading] + remarks, place) }
}

test "no three remarks lose a row" {
  for a in Remark.all {
    for b in Remark.all {
      for c in Remark.all {
        for place in 0..=2 { expect_no_lost_row([a, b, c], place) }
      }
    }
  }
}

type Hour = Int where 0 <= it <= 24
type MinuteOfHour = Int where 0 <= it <= 59

test "a remark with any span of hours is read" (
  from: (Hour, MinuteOfHour),
  to: (Hour, MinuteOfHour),
) {
  hours = [from, to].map(((hour, minute)) => "{hour.zero_pad(2)}{minute.zero_pad(2)}").join("-")
  for remark in ["iced,\n{hours}", "{hours} stiff,\nfreed", "iced, {hours}Z,\r\n{hours}, freed"] {
    expect read("time,value\n2026-07-01 06:00,\"{remark}\"\n") == ["2026-07-01 06:00 {remark}"]
  }
}

test "rows that ditto marks have joined are refused, whichever way their date is written" (
  day: time.Date,
) {
  month = "{day.year_month()}"
  for date in [month, " {month} ", "{day}", "{day} 06:00", "{day}T06:00"] {
    for row in ["\",{date},1\n", "{date},\",1\r\n", "1,{date},\"\n", "\",1,{date}\r\n"] {
      expect read("time,value,note\n{row}{row}") fails Mistake {
        message: "line 2: a quote that's left open takes in the next row",
      }
    }
  }
}
