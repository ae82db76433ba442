// Ties what's found among the sightings to the log that they came from.
part of blizzard

// Whether `judged` has just the observations that met the definition or were fair, in order.
spec fn is_judged(judged: [Sighting], log: [Observation], definition: Definition) -> Bool {
  is_ascending(judged)
    and (every sighting in judged {
      sighting.sign is :met | :fair and any seen in log {
        seen.time == sighting.time and sign_of(seen, definition) == sighting.sign
      }
    })
    and (every seen in log {
      if sign_of(seen, definition) is :met | :fair {
        any sighting in judged {
          seen.time == sighting.time and sign_of(seen, definition) == sighting.sign
        }
      }
    })
}

spec fn judged_in(log: [Observation], definition: Definition) -> [Sighting] {
  log
    .map(seen => Sighting { time: seen.time, sign: sign_of(seen, definition) })
    .filter(sighting => sighting.sign is :met | :fair)
}

proof fn spells_match_the_log(
  judged: [Sighting],
  spell: Spell,
  log: [Observation],
  definition: Definition,
) {
  require is_judged(judged, log, definition), spell.first < judged.size, spell.last < judged.size
  claim is_blizzard(judged, spell, definition)
    == shows_blizzard(judged[spell.first].time, judged[spell.last].time, log, definition)
}

proof fn shown_blizzard_is_found(evidence: Evidence, from: Minute, to: Minute, day: Interval) {
  require shows_blizzard(from, to, evidence.log, evidence.definition)
  require from < day.end, day.start <= to
  claim any spell in evidence.blizzards { evidence.touches(spell, day) }

  first = evidence.judged.find_where(sighting => sighting.time == from)
  last = evidence.judged.find_where(sighting => sighting.time == to)
  spell = Spell { first: first else 0, last: last else 0 }
  spells_match_the_log(evidence.judged, spell, evidence.log, evidence.definition)
}

proof fn blizzards_match_the_log(evidence: Evidence, day: Interval) {
  claim (any spell in evidence.blizzards { evidence.touches(spell, day) })
    == had_blizzard(day, evidence.log, evidence.definition)

  prove every from: Minute, to: Minute {
    if shows_blizzard(from, to, evidence.log, evidence.definition)
        and from < day.end
        and day.start <= to {
      any spell in evidence.blizzards { evidence.touches(spell, day) }
    }
  } by {
    shown_blizzard_is_found(evidence, from, to, day)
  }
}

proof fn fair_times_match_the_log(day: Interval, log: [Observation], definition: Definition) {
  claim fair_times(day, log, definition)
    == judged_in(log, definition)
      .filter(sighting => sighting.sign == :fair and day.has(sighting.time))
      .map(sighting => sighting.time)
}
