// Writes the files that the command reads, on the simulated machine.
import server/scenarios { write_file }

pub const july = "2026-07"
pub const february = "2026-02"

// Each field is one of the station's rules, as JSON. A test names just those that it changes.
pub data StationRules {
  complete_day: Text = `{ "min_readings": 4, "max_gap_minutes": 360 }`,
  complete_month: Text = `{ "max_missing_days": 5, "max_missing_in_a_row": 3 }`,
  calm_below_kt: Int = 1,
  blizzard: Text =
    `{ "min_wind_kt": 34, "max_visibility_m": 100, "min_minutes": 60, "max_gap_minutes": 60 }`,
  max_min_slack_minutes: Int? = none,
  normals: Text = usual_normals,
}

const usual_normals = """
  [
    \{ "month": 6, "temperature_c": -5 },
    \{ "month": 7, "temperature_c": -23, "daily_maximum_c": -19.9, "daily_minimum_c": -23, "pressure_hpa": 985 }
  ]
  """

// A `complete_day` that lets the observer sleep.
pub const eight_hour_gaps = `{ "min_readings": 4, "max_gap_minutes": 480 }`

// This station also follows a blizzard across three hours, as the one in example/ does.
pub const petrel_point = StationRules {
  complete_day: eight_hour_gaps,
  blizzard: `{ "min_wind_kt": 34, "max_visibility_m": 100, "min_minutes": 60, "max_gap_minutes": 180 }`,
}

pub fn write_station(rules: StationRules) {
  slack = rules.max_min_slack_minutes.map(minutes => "\"max_min_slack_minutes\": {minutes},")
  write_file(
    "station.json",
    """
      \{
        "name": "Test Base",
        "complete_day": {rules.complete_day},
        "complete_month": {rules.complete_month},
        "calm_below_kt": {rules.calm_below_kt},
        "blizzard": {rules.blizzard},
        {slack else ""}
        "normals": {rules.normals}
      }
      """,
  )
}

pub fn days_from(first: Int, last: Int) -> List<Int> {
  List.filled_by(last - first + 1, at => first + at)
}

fn times_apart(hours: Int) -> Text {
  List.filled_by(24 / hours, at => "{(at * hours).zero_pad(2)}:00").join(" ")
}

pub const hourly = times_apart(1)
pub const three_hourly = times_apart(3)
pub const six_hourly = times_apart(6)

// Returns a row of the log for each of the `times`, on each of the `days`. Unless a test says
// otherwise, the weather is fair. A wind is written as "wind_dir,wind_kt".
//
// The times, and each kind of reading, have spaces between them. The readings go to the times in
// turn, and start again when they run out, so a single one lasts all day. "" leaves the cell empty.
pub fn rows(
  month: Str,
  days: [Int],
  times: Str,
  temperature: Str = "-20",
  pressure: Str = "990",
  wind: Str = "90,10",
  gust: Str = "",
  visibility: Str = "9000",
) -> Text {
  columns = [temperature, pressure, wind, gust, visibility].map(column => column.split(' ').list())
  all_times = times.words().list()
  expect columns.all(readings => all_times.size % readings.size == 0)
  var lines = List<Text>()
  for day in days {
    for at, time_of_day in all_times {
      cells = columns.map(readings => readings[at % readings.size])
      lines.push("{month}-{day.zero_pad(2)} {time_of_day},{cells.join(",")}")
    }
  }

  lines.join("\n")
}

// A July of the same readings every six hours, apart from the days that were spent indoors.
pub fn steady_july(indoors: [Int] = []) -> Text {
  days = days_from(1, 31).filter(day => not indoors.has(day))
  rows(july, days, six_hourly, temperature: "-20 -21 -22 -23", wind: "90,12")
}

// The steady July beats the first and the last of these, ties the second, and misses the third.
pub const july_records: List<Text> = [
  "highest_temperature,-20.1,1990-07-02",
  "lowest_temperature,-23.0,1991-07-30",
  "highest_wind,80,1992-07-11",
  "coldest_month,-21.4,1993-07",
]

// Each of `lines` is a row as the observer would write it, or several.
fn write_csv(name: Str, header: Str, lines: [Text]) {
  write_file(name, "{header}\n" + lines.map(line => "{line}\n").join(""))
}

pub fn write_log(lines: [Text]) {
  write_csv(
    "log.csv",
    "time,temperature_c,pressure_hpa,wind_dir,wind_kt,gust_kt,visibility_m",
    lines,
  )
}

pub fn write_max_min(lines: [Text]) { write_csv("max-min.csv", "from,to,max_c,min_c", lines) }
pub fn write_outages(lines: [Text]) { write_csv("outages.csv", "instrument,from,to", lines) }
pub fn write_records(lines: [Text]) { write_csv("records.csv", "record,value,date", lines) }
