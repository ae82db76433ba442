// Writes a month's inputs as the files that the program reads.
import ../measures { Tenths }
import ./inputs { Direction, Inputs, time_text }

// The other tests mostly write a time with a space, so these use a T.
fn time_cell(inputs: Inputs, minute: Int?) -> Text {
  minute.map(known => time_text(inputs.month, known, separator: "T")) else ""
}

fn tenths_cell(number: Int?) -> Text { number.map(known => "{Tenths.units(known)}") else "" }

fn direction_cell(direction: Direction?) -> Text {
  match direction {
    some(:degrees(degrees)) => "{degrees}"
    some(:variable) => "VRB"
    none => ""
  }
}

fn csv_text(header: Str, rows: List<List<Text>>) -> Text {
  "{header}\n" + rows.map(cells => "{cells.join(",")}\n").join("")
}

// The latest row comes first.
pub fn log_file(inputs: Inputs) -> Text {
  header = "time,temperature_c,pressure_hpa,wind_dir,wind_kt,gust_kt,visibility_m"
  csv_text(header, inputs.log.reversed().map(row => [
    time_cell(inputs, row.minute),
    tenths_cell(row.temperature),
    tenths_cell(row.pressure),
    direction_cell(row.direction),
    tenths_cell(row.speed),
    tenths_cell(row.gust),
    row.visibility.map(meters => "{meters}") else "",
  ]))
}

pub fn max_min_file(inputs: Inputs) -> Text? {
  rows = try inputs.max_min
  csv_text("from,to,max_c,min_c", rows.map(row => [
    time_cell(inputs, row.from),
    time_cell(inputs, row.to),
    tenths_cell(row.maximum),
    tenths_cell(row.minimum),
  ]))
}

pub fn outages_file(inputs: Inputs) -> Text {
  csv_text("instrument,from,to", inputs.outages.map(outage => [
    Text(outage.instrument.name),
    time_cell(inputs, outage.from),
    time_cell(inputs, outage.to),
  ]))
}

pub fn records_file(inputs: Inputs) -> Text {
  csv_text("record,value,date", inputs.records.map(record => [
    record.name,
    tenths_cell(record.value),
    "{record.year}-{record.month.zero_pad(2)}",
  ]))
}
