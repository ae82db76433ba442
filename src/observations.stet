// Reads the observer's log.
import ./clock { Minute }
import ./measures { Celsius, Element, Hectopascals, Knots, Tenths, Value }
import ./outages { Downtime, Outage, is_out }
import ./sheet { Mistake, Row }
import ./wind { CalmLimit, Degrees, Direction }

// What was read at one time. Anything that wasn't is none.
pub data Observation {
  time: Minute,
  temperature: Celsius? = none,
  pressure: Hectopascals? = none,
  direction: Direction? = none,
  speed: Knots? = none,
  gust: Knots? = none,
  visibility: Size? = none,  // in meters
}

pub fn Observation.value(self, element: Element) -> Value? {
  match element {
    :temperature => @temperature
    :pressure => @pressure
    :speed => @speed
    :gust => @gust
  }
}

const columns: [Str] = [
  "time", "temperature_c", "pressure_hpa", "wind_dir", "wind_kt", "gust_kt", "visibility_m",
]

// A calm has no direction. `speed` is none if it wasn't read.
fn read_direction(row: Row, speed: Knots?, calm_below: CalmLimit) -> Direction? {
  text = row.cell("wind_dir")
  if text.is_empty() { return none }
  if text.equals_no_case_ascii("VRB") { return :variable }
  number = text.parse_digits(10)
  if says_calm(row) or number == 0 {
    if speed is some(knots) and knots >= calm_below {
      fail row.mistake(
        "wind_dir",
        "a direction for a wind of {knots} kt (0 is calm, and north is 360)",
      )
    }

    return none
  }

  if number is some(whole) and Degrees.of(whole) is some(degrees) { return :degrees(degrees) }
  fail row.mistake("wind_dir", "empty, CALM, VRB or whole degrees from 0 to 360")
}

fn says_calm(row: Row) -> Bool { row.cell("wind_dir").equals_no_case_ascii("CALM") }

// The word CALM needs no speed beside it. A lone 0 does, as loggers also write it for no data.
fn read_speed(row: Row, has_vane: Bool) -> Knots? {
  if row.optional_number("wind_kt", :speed) is some(knots) { return knots }
  if has_vane and says_calm(row) { 0 } else { none }
}

fn read_gust(row: Row, speed: Knots?) -> Knots? {
  gust = try row.optional_number("gust_kt", :gust)
  if speed is some(knots) and gust < knots {
    fail row.mistake("gust_kt", "empty, or at least wind_kt")
  }

  gust
}

fn read_visibility(row: Row) -> Size? {
  text = row.cell("visibility_m")
  if text.is_empty() { return none }
  if text.parse_digits(10) is some(number) and Size.of(number) is some(meters) { return meters }
  fail row.mistake("visibility_m", "empty, or whole meters")
}

pub spec fn respects(observation: Observation, outages: [Outage]) -> Bool {
  time = observation.time
  (if is_out(outages, :thermometer, time) { observation.temperature is none })
    and (if is_out(outages, :barometer, time) { observation.pressure is none })
    and (if is_out(outages, :anemometer, time) {
      observation.speed is none and observation.gust is none
    })
    and (if is_out(outages, :vane, time) { observation.direction is none })
    and (if is_out(outages, :visibility, time) { observation.visibility is none })
}

spec fn is_read(cell: Str, value: Value?) -> Bool {
  if value is some(number) { Tenths.read(cell) == number } else { cell.is_empty() }
}

// A wind has a direction only if one is written, so nothing else can be taken for north.
spec fn is_direction_read(cell: Str, direction: Direction?) -> Bool {
  match direction {
    some(:degrees(degrees)) => cell.parse_digits(10) == degrees
    some(:variable) => cell.equals_no_case_ascii("VRB")
    none => cell.is_empty() or cell.equals_no_case_ascii("CALM") or cell.parse_digits(10) == 0
  }
}

// The cell of an instrument that's out isn't even read, since a broken one may log anything.
fn read_observation(row: Row, downtime: Downtime, calm_below: CalmLimit) -> Observation {
  claim if succeeds { respects(result, downtime.outages) }

  // An instrument that's working loses nothing.
  claim if succeeds {
    (downtime.is_out(:thermometer, result.time)
        or is_read(row.cell("temperature_c"), result.temperature))
      and (downtime.is_out(:barometer, result.time)
        or is_read(row.cell("pressure_hpa"), result.pressure))
      and (downtime.is_out(:anemometer, result.time)
        or (is_read(row.cell("gust_kt"), result.gust)
          and (row.cell("wind_kt").is_empty() or is_read(row.cell("wind_kt"), result.speed))))
      and (downtime.is_out(:visibility, result.time)
        or (result.visibility is none) == row.cell("visibility_m").is_empty())
  }

  claim if succeeds and not downtime.is_out(:vane, result.time) {
    is_direction_read(row.cell("wind_dir"), result.direction)
  }

  // A speed that's left empty is missing, and is never taken for a calm unless the vane says so.
  claim if succeeds and row.cell("wind_kt").is_empty() and result.speed is some(knots) {
    knots == 0 and row.cell("wind_dir").equals_no_case_ascii("CALM")
  }

  claim if succeeds and result.visibility is some(meters) {
    row.cell("visibility_m").parse_digits(10) == meters
  }

  time = row.time("time")
  var observation = Observation { time }
  if not downtime.is_out(:thermometer, time) {
    observation.temperature = row.optional_number("temperature_c", :temperature)
  }

  if not downtime.is_out(:barometer, time) {
    observation.pressure = row.optional_number("pressure_hpa", :pressure)
  }

  has_vane = not downtime.is_out(:vane, time)
  if not downtime.is_out(:anemometer, time) {
    observation.speed = read_speed(row, has_vane)
    observation.gust = read_gust(row, observation.speed)
  }

  if has_vane {
    observation.direction = read_direction(row, observation.speed, calm_below)
  }

  if not downtime.is_out(:visibility, time) { observation.visibility = read_visibility(row) }

  observation
}

// Rows that differ only in what a broken instrument showed give the same observation. That goes
// further than `respects`, since a vane's CALM could otherwise stand in for a speed.
pub proof fn broken_instruments_are_ignored(
  a: Row,
  b: Row,
  downtime: Downtime,
  calm_below: CalmLimit,
) {
  claim if read_observation(a, downtime, calm_below) returns first
      and read_observation(b, downtime, calm_below) returns second
      and first.time == second.time
      and (downtime.is_out(:thermometer, first.time)
        or a.cell("temperature_c") == b.cell("temperature_c"))
      and (downtime.is_out(:barometer, first.time)
        or a.cell("pressure_hpa") == b.cell("pressure_hpa"))
      and (downtime.is_out(:vane, first.time) or a.cell("wind_dir") == b.cell("wind_dir"))
      and (downtime.is_out(:anemometer, first.time)
        or (a.cell("wind_kt") == b.cell("wind_kt") and a.cell("gust_kt") == b.cell("gust_kt")))
      and (downtime.is_out(:visibility, first.time)
        or a.cell("visibility_m") == b.cell("visibility_m")) {
    first == second
  }
}

data Entry { line: Int, observation: Observation }

// Returns the observations in order of time, with one for each time.
pub fn parse(text: Str, outages: [Outage], calm_below: CalmLimit) -> List<Observation> {
  claim if succeeds {
    every observation in result { respects(observation, outages) }
  }

  claim if succeeds {
    every i in 1..result.size { result[i - 1].time < result[i].time }
  }

  downtime = Downtime(outages)
  var entries = List<Entry>()
  sheet.each_row(text, columns, row => {
    invariant every entry in entries { respects(entry.observation, outages) }

    entries.push(Entry { line: row.line, observation: read_observation(row, downtime, calm_below) })
  })

  entries.sort_by_int(entry => entry.observation.time)
  var log = List<Observation>()
  for at, entry in entries {
    invariant log.last()?.time == entries[..at].last()?.observation.time

    if at == 0 or entries[at - 1].observation.time != entry.observation.time {
      log.push(entry.observation)
    } else if entries[at - 1].observation != entry.observation {
      lines = "lines {entries[at - 1].line} and {entry.line}"
      fail Mistake { message: "{lines} give different readings for the same time" }
    }
  }

  log
}
