// The times when an instrument couldn't be trusted.
import ./clock { Minute }
import ./sheet { Row }

pub type Instrument = thermometer | barometer | anemometer | vane | visibility

// Both ends are included. `to` is none if the instrument is still out.
pub data Outage { instrument: Instrument, from: Minute, to: Minute? }

pub fn Outage.overlaps(self, first: Int, last: Int) -> Bool {
  @from <= last and first <= (@to else first)
}

pub fn is_out(outages: [Outage], instrument: Instrument, time: Minute) -> Bool {
  claim result == any outage in outages {
    outage.instrument == instrument
      and outage.from <= time
      and not (outage.to is some(end) and end < time)
  }

  outages.any(outage => outage.instrument == instrument and outage.overlaps(time, time))
}

fn read_outage(row: Row) -> Outage {
  instrument = Instrument.from_name(row.cell("instrument").lower_ascii()) else fail row.mistake(
    "instrument",
    "one of {Instrument.all.map(known => Text(known.name)).join(", ")}",
  )
  from = row.time("from")
  if row.cell("to").is_empty() { return Outage { instrument, from, to: none } }
  to = row.time("to")
  if to < from { fail row.mistake("to", "no earlier than from") }
  Outage { instrument, from, to }
}

pub fn parse(text: Str) -> List<Outage> {
  var outages = List<Outage>()
  sheet.each_row(text, ["instrument", "from", "to"], row => outages.push(read_outage(row)))
  outages
}
