// Reads the observer's log.
import ./clock { Minute }
import ./measures { Celsius, Hectopascals, Tenths, Value }
import ./outages { Outage, is_out }
import ./sheet { Mistake, Row }

// What was read at one time. Anything that wasn't is none.
pub data Observation { time: Minute, temperature: Celsius? = none, pressure: Hectopascals? = none }

pub type Element = temperature | pressure

pub fn Observation.value(self, element: Element) -> Value? {
  match element {
    :temperature => @temperature
    :pressure => @pressure
  }
}

const columns: [Str] = ["time", "temperature_c", "pressure_hpa"]

// Returns none for an empty cell.
fn read_number(row: Row, column: Str, low: Int, high: Int) -> Tenths? {
  text = row.cell(column)
  if text.is_empty() { return none }
  if Tenths.read(text) is some(number) and Tenths(low) <= number <= Tenths(high) { return number }
  fail row.mistake(column, "empty, or from {low} to {high} with at most one decimal place")
}

spec fn respects(observation: Observation, outages: [Outage]) -> Bool {
  time = observation.time
  (if is_out(outages, :thermometer, time) { observation.temperature is none })
    and (if is_out(outages, :barometer, time) { observation.pressure is none })
}

// The cell of an instrument that's out isn't even read, since a broken one may log anything.
fn read_observation(row: Row, outages: [Outage]) -> Observation {
  claim if succeeds { respects(result, outages) }

  time = row.time("time")
  var observation = Observation { time }
  if not is_out(outages, :thermometer, time) {
    observation.temperature = read_number(row, "temperature_c", -100, 60)
  }

  if not is_out(outages, :barometer, time) {
    observation.pressure = read_number(row, "pressure_hpa", 300, 1100)
  }

  observation
}

data Entry { line: Int, observation: Observation }

// Returns the observations in order of time, with one for each time.
pub fn parse(text: Str, outages: [Outage]) -> List<Observation> {
  claim if succeeds {
    every observation in result { respects(observation, outages) }
  }

  claim if succeeds {
    every i in 1..result.size { result[i - 1].time < result[i].time }
  }

  var entries = List<Entry>()
  sheet.each_row(text, columns, row => {
    invariant every entry in entries { respects(entry.observation, outages) }

    entries.push(Entry { line: row.line, observation: read_observation(row, outages) })
  })

  entries.sort_by_int(entry => entry.observation.time)
  var log = List<Observation>()
  for at, entry in entries {
    invariant every i in 1..log.size { log[i - 1].time < log[i].time }
    invariant log.last()?.time == entries[..at].last()?.observation.time

    if at == 0 or entries[at - 1].observation.time != entry.observation.time {
      log.push(entry.observation)
    } else if entries[at - 1].observation != entry.observation {
      lines = "lines {entries[at - 1].line} and {entry.line}"
      fail Mistake { message: "{lines} give different readings for the same time" }
    }
  }

  log
}
