// Returns each row's time and value, with a space between them.
fn read(text: Str) -> List<Text> {
  var rows = List<Text>()
  each_row(text, ["time", "value"], row => rows.push("{row.cell("time")} {row.cell("value")}"))
  rows
}

test "columns that aren't read may share a name" {
  expect read("time,flag,value,{each("flag", "Flag")}\n2026-07-01 06:00,ok,-20,ok\n")
    == ["2026-07-01 06:00 -20"]
}
