// The times when an instrument couldn't be trusted.
import ./clock { Minute }
import ./sheet { Row }

pub type Instrument =
  | thermometer
  | barometer
  | anemometer
  | vane
  | visibility
  | max_thermometer
  | min_thermometer

// Both ends are included. `to` is none if the instrument is still out.
pub data Outage { instrument: Instrument, from: Minute, to: Minute? } where from <= (to else from)

pub fn Outage.overlaps(self, first: Int, last: Int) -> Bool {
  @from <= last and first <= (@to else first)
}

pub spec fn is_out(outages: [Outage], instrument: Instrument, time: Minute) -> Bool {
  any outage in outages {
    outage.instrument == instrument
      and outage.from <= time
      and not (outage.to is some(end) and end < time)
  }
}

// Whether an outage touches the time from `first` to `last`, even at an end.
pub spec fn is_out_during(
  outages: [Outage],
  instrument: Instrument,
  first: Minute,
  last: Minute,
) -> Bool {
  any outage in outages {
    outage.instrument == instrument
      and outage.from <= last
      and not (outage.to is some(end) and end < first)
  }
}

fn Outage.last_minute(self) -> Int { @to else Int.max_value() }

// Whether each outage begins no earlier than those before it, and ends later.
spec fn is_staggered(outages: [Outage]) -> Bool {
  every j in 0..outages.size {
    every i in 0..j {
      outages[i].from <= outages[j].from and outages[i].last_minute() < outages[j].last_minute()
    }
  }
}

spec fn is_index_of(kept: [Outage], outages: [Outage], instrument: Instrument) -> Bool {
  is_staggered(kept)
    and (every outage in kept { outage.instrument == instrument and outages.has(outage) })
    and (every outage in outages {
      if outage.instrument == instrument {
        any outer in kept {
          outer.from <= outage.from and outage.last_minute() <= outer.last_minute()
        }
      }
    })
}

// Returns an instrument's outages in order, without those that lie inside an earlier one.
fn index_of(outages: [Outage], instrument: Instrument) -> List<Outage> {
  claim is_index_of(result, outages, instrument)

  var own = outages.filter(outage => outage.instrument == instrument), kept = List<Outage>()
  own.sort_by_int(outage => outage.from)
  for at, outage in own {
    invariant is_index_of(kept, own[..at], instrument)

    if kept.last() is some(last) and outage.last_minute() <= last.last_minute() { continue }
    kept.push(outage)
  }

  kept
}

// The outages, arranged for a binary search, since each row of a long log has to consult them.
pub type Downtime {
  pub readonly outages: ProofOnly<List<Outage>>,
  by_instrument: List<List<Outage>>,
}
  claim @by_instrument.size == Instrument.all.size
  claim every instrument: Instrument {
    is_index_of(@by_instrument[Int(instrument)], @outages, instrument)
  }

pub fn Downtime.new(outages: [Outage]) -> Downtime {
  claim result.outages == outages

  Downtime {
    outages: proof_only(outages),
    by_instrument: Instrument.all.map(instrument => index_of(outages, instrument)),
  }
}

pub fn Downtime.is_out(self, instrument: Instrument, time: Minute) -> Bool {
  claim result == is_out(@outages, instrument, time)

  @is_out_during(instrument, time, time)
}

pub fn Downtime.is_out_during(self, instrument: Instrument, first: Minute, last: Minute) -> Bool {
  claim result == is_out_during(@outages, instrument, first, last)

  own = @by_instrument[Int(instrument)]
  at = own.partition_point(outage => outage.last_minute() < first)
  at < own.size and own[at].from <= last
}

fn read_outage(row: Row) -> Outage {
  instrument = Instrument.from_name(row.cell("instrument").lower_ascii()) else fail row.mistake(
    "instrument",
    "one of {Instrument.all.map(known => Text(known.name)).join(", ")}",
  )
  from = row.time("from")
  if row.cell("to").is_empty() { return Outage { instrument, from, to: none } }
  to = row.time("to")
  if to < from { fail row.mistake("to", "no earlier than from") }
  Outage { instrument, from, to }
}

pub fn parse(text: Str) -> List<Outage> {
  var outages = List<Outage>()
  sheet.each_row(text, ["instrument", "from", "to"], row => outages.push(read_outage(row)))
  outages
}
