// Reads the file of the maximum and minimum thermometers.
import ./clock
import ./measures { Tenths }
import ./outages { Downtime, Instrument, Outage, is_out_during }
import ./periods { Period, PeriodReading, are_in_order }
import ./sheet { Mistake, Row }

// What the file holds. The two thermometers are kept apart, since they needn't be reset at the same
// times. `periods` has every row's period, even if its cells are empty or void, so they may
// overlap.
pub data MaxMin {
  maxima: List<PeriodReading> = [],
  minima: List<PeriodReading> = [],
  periods: List<Period> = [],
}

spec fn respects(reading: PeriodReading, instrument: Instrument, outages: [Outage]) -> Bool {
  not is_out_during(outages, instrument, reading.period.from, reading.period.to)
}

// Whether each thermometer's periods are in order, and no outage of it touches any of them.
pub spec fn MaxMin.is_sound(self, outages: [Outage]) -> Bool {
  are_in_order(@maxima)
    and are_in_order(@minima)
    and (every reading in @maxima { respects(reading, :max_thermometer, outages) })
    and (every reading in @minima { respects(reading, :min_thermometer, outages) })
}

// Whether `found` is what the row has in that column, or is none if the thermometer was out.
spec fn is_read(
  found: PeriodReading?,
  row: Row,
  column: Str,
  instrument: Instrument,
  outages: [Outage],
) -> Bool {
  from = clock.parse(row.cell("from")) else return false
  to = clock.parse(row.cell("to")) else return false
  if is_out_during(outages, instrument, from, to) or row.cell(column).is_empty() {
    return found is none
  }

  found is some(reading)
    and reading.period.from == from
    and reading.period.to == to
    and Tenths.read(row.cell(column)) == reading.value
}

data MaxMinRow { period: Period, maximum: PeriodReading?, minimum: PeriodReading? }

// The cell of a thermometer that was out isn't even read.
fn read_row(row: Row, downtime: Downtime) -> MaxMinRow {
  claim if succeeds {
    clock.parse(row.cell("from")) == result.period.from
      and clock.parse(row.cell("to")) == result.period.to
      and is_read(result.maximum, row, "max_c", :max_thermometer, downtime.outages)
      and is_read(result.minimum, row, "min_c", :min_thermometer, downtime.outages)
  }

  from = row.time("from")
  to = row.time("to")
  if to <= from { fail row.mistake("to", "later than from") }
  period = Period { from, to }
  maximum = if downtime.is_out_during(:max_thermometer, from, to) {
    none
  } else {
    read_cell(row, "max_c", period)
  }

  minimum = if downtime.is_out_during(:min_thermometer, from, to) {
    none
  } else {
    read_cell(row, "min_c", period)
  }

  if maximum is some(high) and minimum is some(low) and low.value > high.value {
    fail row.mistake("min_c", "empty, or at most max_c")
  }

  MaxMinRow { period, maximum, minimum }
}

fn read_cell(row: Row, column: Str, period: Period) -> PeriodReading? {
  PeriodReading { period, value: try row.optional_number(column, :temperature) }
}

data Entry { line: Int, reading: PeriodReading }

// Returns one thermometer's readings in order of time, without their repeats.
fn put_in_order(take entries: List<Entry>, column: Str) -> List<PeriodReading> {
  claim if succeeds { are_in_order(result) }
  claim if succeeds {
    (every reading in result {
      any entry in old entries { entry.reading == reading }
    }) and (every entry in old entries { result.has(entry.reading) })
  }

  entries.sort_by_int(entry => entry.reading.period.from)
  var period_readings = List<PeriodReading>()
  for at, entry in entries {
    invariant are_in_order(period_readings)
      and period_readings.last() == entries[..at].last()?.reading

    if at == 0 or entries[at - 1].reading.period.to <= entry.reading.period.from {
      period_readings.push(entry.reading)
    } else if entries[at - 1].reading != entry.reading {
      lines = "lines {entries[at - 1].line} and {entry.line}"
      fail Mistake { message: "{lines} give {column} for periods that overlap" }
    }
  }

  period_readings
}

pub fn parse(text: Str, outages: [Outage]) -> MaxMin {
  claim if succeeds { result.is_sound(outages) }

  downtime = Downtime(outages)
  var maxima = List<Entry>(), minima = List<Entry>(), periods = List<Period>()
  sheet.each_row(text, ["from", "to", "max_c", "min_c"], row => {
    invariant every entry in maxima { respects(entry.reading, :max_thermometer, outages) }
    invariant every entry in minima { respects(entry.reading, :min_thermometer, outages) }

    MaxMinRow { period, maximum, minimum } = read_row(row, downtime)
    periods.push(period)
    if maximum is some(reading) { maxima.push(Entry { line: row.line, reading }) }
    if minimum is some(reading) { minima.push(Entry { line: row.line, reading }) }
  })

  MaxMin { maxima: put_in_order(maxima, "max_c"), minima: put_in_order(minima, "min_c"), periods }
}
