// Classifies days by the station's definition of a blizzard.
part proofs/blizzard

import ./clock { Interval, Minute }
import ./daily { AtLeastOne, DayRule }
import ./measures { Celsius, Knots }
import ./observations { Observation }

pub data Definition {
  min_wind_kt: Knots,
  max_visibility_m: Size,
  max_temperature_c: Celsius? = none,
  min_minutes: Size,
  // How far apart two readings can be, and still show that it went on between them.
  max_gap_minutes: AtLeastOne,
}

// What one observation shows. It's `fair` if it rules a blizzard out. It's `suspected` if the wind
// or the visibility is bad enough, and a missing reading is all that keeps it from being `met`.
type Sign = met | suspected | fair | unobserved

fn sign_of(observation: Observation, definition: Definition) -> Sign {
  claim (result == :met)
    == ((observation.speed is some(speed) and speed >= definition.min_wind_kt)
      and (observation.visibility is some(meters) and meters <= definition.max_visibility_m)
      and (if definition.max_temperature_c is some(limit) {
        observation.temperature is some(temperature) and temperature <= limit
      }))

  claim (result == :fair)
    == ((observation.speed is some(speed) and speed < definition.min_wind_kt)
      or (observation.visibility is some(meters) and meters > definition.max_visibility_m)
      or (definition.max_temperature_c is some(limit)
        and observation.temperature is some(temperature)
        and temperature > limit))

  claim (result == :unobserved)
    == (result != :fair and observation.speed is none and observation.visibility is none)

  is_windy = observation.speed.map(speed => speed >= definition.min_wind_kt)
  is_thick = observation.visibility.map(meters => meters <= definition.max_visibility_m)
  is_cold: Bool? = if definition.max_temperature_c is some(limit) {
    observation.temperature.map(temperature => temperature <= limit)
  } else {
    true
  }

  if is_windy == false or is_thick == false or is_cold == false { return :fair }
  if is_windy == true and is_thick == true and is_cold == true { return :met }
  if is_windy == true or is_thick == true { :suspected } else { :unobserved }
}

data Sighting { time: Minute, sign: Sign }

// The positions of a blizzard's first and last sightings.
data Spell { first: Size, last: Size }

spec fn Spell.holds(self, other: Spell) -> Bool { @first <= other.first and other.last <= @last }

spec fn is_ascending(judged: [Sighting]) -> Bool {
  every j in 0..judged.size {
    every i in 0..j { judged[i].time < judged[j].time }
  }
}

spec fn is_unbroken(judged: [Sighting], first: Int, last: Int, max_gap: Int) -> Bool {
  0 <= first <= last < judged.size
    and (every i in first..=last { judged[i].sign == :met })
    and (every i in first..last { judged[i + 1].time - judged[i].time <= max_gap })
}

spec fn is_blizzard(judged: [Sighting], spell: Spell, definition: Definition) -> Bool {
  is_unbroken(judged, spell.first, spell.last, definition.max_gap_minutes)
    and judged[spell.last].time - judged[spell.first].time >= definition.min_minutes
}

// `judged` has the sightings that either met the definition or were fair.
fn find_blizzards(judged: [Sighting], definition: Definition) -> List<Spell> {
  proved require is_ascending(judged)
  claim every spell in result { is_blizzard(judged, spell, definition) }
  claim every spell: Spell {
    if is_blizzard(judged, spell, definition) {
      any found in result { found.holds(spell) }
    }
  }

  var spells = List<Spell>(), first = 0
  for at, sighting in judged {
    invariant first == at
      or (at < judged.size and is_unbroken(judged, first, at, definition.max_gap_minutes))

    // A blizzard that began before this run has ended, and was found.
    invariant every spell: Spell {
      if is_blizzard(judged, spell, definition) and spell.first < first {
        any found in spells { found.holds(spell) }
      }
    }

    goes_on = sighting.sign == :met
      and judged.get(at + 1) is some(next)
      and next.sign == :met
      and next.time - sighting.time <= definition.max_gap_minutes
    if goes_on { continue }
    if sighting.sign == :met and sighting.time - judged[first].time >= definition.min_minutes {
      spells.push(Spell { first, last: at })
    }

    first = at + 1
  }

  spells
}

// The minutes strictly between two fair sightings. Where the log has no such sighting, the doubt
// has no end on that side.
data Doubt { after: Minute?, before: Minute? }

fn Doubt.reaches(self, day: Interval) -> Bool {
  not (@after is some(time) and time >= day.end - 1)
    and not (@before is some(time) and time <= day.start)
}

spec fn Doubt.covers(self, storm: Interval) -> Bool {
  (if @after is some(time) { time < storm.start })
    and (if @before is some(time) { storm.end <= time })
}

spec fn Doubt.interval(self) -> Interval {
  Interval {
    start: if @after is some(time) { time + 1 } else { Int.min_value() },
    end: if @before is some(time) { time } else { Int.max_value() },
  }
}

pub spec fn is_in_order(log: [Observation]) -> Bool {
  every i in 1..log.size { log[i - 1].time < log[i].time }
}

// Whether a blizzard may have lasted all through `storm`, for all that the log shows: it's long
// enough, bad weather was read in it, and no reading in it is fair.
spec fn may_have_raged(storm: Interval, log: [Observation], definition: Definition) -> Bool {
  storm.end - storm.start >= definition.min_minutes
    and (any seen in log {
      storm.has(seen.time) and sign_of(seen, definition) is :met | :suspected
    })
    and (every seen in log {
      if storm.has(seen.time) { sign_of(seen, definition) != :fair }
    })
}

// Returns how far bad weather may have spread, wherever it may have lasted long enough.
fn find_doubts(log: [Observation], definition: Definition) -> List<Doubt> {
  claim every storm: Interval {
    if is_in_order(log) and may_have_raged(storm, log, definition) {
      any doubt in result { doubt.covers(storm) }
    }
  }

  // No doubt is groundless: a blizzard may have lasted all through it.
  claim if is_in_order(log) {
    every doubt in result { may_have_raged(doubt.interval(), log, definition) }
  }

  var doubts = List<Doubt>(), last_fair: Minute? = none, was_bad = false
  for at, observation in log {
    invariant if last_fair is some(time) {
      any i in 0..at { log[i].time == time and sign_of(log[i], definition) == :fair }
    }

    // Nothing has been fair since `last_fair`.
    invariant if is_in_order(log) {
      every i in 0..at {
        if sign_of(log[i], definition) == :fair { last_fair is some(time) and log[i].time <= time }
      }
    }

    invariant if is_in_order(log) and was_bad {
      any i in 0..at {
        sign_of(log[i], definition) is :met | :suspected
          and (if last_fair is some(time) { time < log[i].time })
      }
    }

    // A storm that's been sighted is covered, or will be by the doubt that's still open.
    invariant every storm: Interval {
      if is_in_order(log)
          and may_have_raged(storm, log, definition)
          and (any i in 0..at {
            storm.has(log[i].time) and sign_of(log[i], definition) is :met | :suspected
          }) {
        (any doubt in doubts { doubt.covers(storm) })
          or (was_bad and (if last_fair is some(time) { time < storm.start }))
      }
    }

    match sign_of(observation, definition) {
      :met | :suspected => was_bad = true
      :fair => {
        was_brief = last_fair is some(start) and observation.time - start <= definition.min_minutes
        if was_bad and not was_brief {
          doubts.push(Doubt { after: last_fair, before: observation.time })
        }

        was_bad = false
        last_fair = observation.time
      }
      :unobserved => {}
    }
  }

  if was_bad { doubts.push(Doubt { after: last_fair, before: none }) }
  doubts
}

spec fn is_met_at(time: Int, log: [Observation], definition: Definition) -> Bool {
  any seen in log { seen.time == time and sign_of(seen, definition) == :met }
}

// Whether the log shows a blizzard from one reading to another: both meet the definition, they're
// far enough apart, none between them is fair, and it was seen again often enough.
spec fn shows_blizzard(from: Int, to: Int, log: [Observation], definition: Definition) -> Bool {
  to - from >= definition.min_minutes
    and is_met_at(from, log, definition)
    and is_met_at(to, log, definition)
    and (every seen in log {
      if from <= seen.time <= to { sign_of(seen, definition) != :fair }
    })
    and (every seen in log {
      if from <= seen.time < to and sign_of(seen, definition) == :met {
        any next in log {
          0 < next.time - seen.time <= definition.max_gap_minutes
            and sign_of(next, definition) == :met
        }
      }
    })
}

spec fn had_blizzard(day: Interval, log: [Observation], definition: Definition) -> Bool {
  any from: Minute, to: Minute {
    shows_blizzard(from, to, log, definition) and from < day.end and day.start <= to
  }
}

spec fn may_have_had_blizzard(day: Interval, log: [Observation], definition: Definition) -> Bool {
  any storm: Interval {
    may_have_raged(storm, log, definition) and storm.start < day.end and day.start < storm.end
  }
}

spec fn fair_times(day: Interval, log: [Observation], definition: Definition) -> [Minute] {
  log
    .filter(seen => sign_of(seen, definition) == :fair and day.start <= seen.time < day.end)
    .map(seen => seen.time)
}

pub type Verdict = yes | no | unknown

// The rules in README.md, in terms of the log alone.
pub spec fn verdict_by_rules(
  day: Interval,
  log: [Observation],
  definition: Definition,
  rule: DayRule,
) -> Verdict {
  if had_blizzard(day, log, definition) { return :yes }
  if may_have_had_blizzard(day, log, definition) { return :unknown }
  if daily.meets_rule(fair_times(day, log, definition), rule) { :no } else { :unknown }
}

// All that a log shows about blizzards. One may run on from another month.
pub type Evidence {
  pub readonly log: ProofOnly<List<Observation>>,
  pub readonly definition: Definition,
  judged: List<Sighting>,
  blizzards: List<Spell>,
  doubts: List<Doubt>,
}
  claim @judged == judged_in(@log, @definition)
  claim is_judged(@judged, @log, @definition)
  // Each of `blizzards` is one, and none is overlooked.
  claim every spell in @blizzards { is_blizzard(@judged, spell, @definition) }
  claim every spell: Spell {
    if is_blizzard(@judged, spell, @definition) {
      any found in @blizzards { found.holds(spell) }
    }
  }
  // The doubts cover the storms that may have raged, and nothing else.
  claim every doubt in @doubts { may_have_raged(doubt.interval(), @log, @definition) }
  claim every storm: Interval {
    if may_have_raged(storm, @log, @definition) {
      any doubt in @doubts { doubt.covers(storm) }
    }
  }

pub fn Evidence.new(log: [Observation], definition: Definition) -> Evidence {
  proved require is_in_order(log)
  claim result.log == log and result.definition == definition

  sightings = log.map(observation => Sighting {
    time: observation.time,
    sign: sign_of(observation, definition),
  })

  judged = sightings.filter(sighting => sighting.sign is :met | :fair)
  blizzards = find_blizzards(judged, definition)
  Evidence {
    log: proof_only(log),
    definition,
    judged,
    blizzards,
    doubts: find_doubts(log, definition),
  }
}

fn Evidence.touches(self, spell: Spell, day: Interval) -> Bool {
  @judged[spell.first].time < day.end and day.start <= @judged[spell.last].time
}

fn Evidence.fair_times(self, day: Interval) -> List<Minute> {
  claim result == fair_times(day, @log, @definition) by {
    fair_times_match_the_log(day, @log, @definition)
  }

  @judged
    .filter(sighting => sighting.sign == :fair and day.has(sighting.time))
    .map(sighting => sighting.time)
}

pub fn Evidence.verdict(self, day: Interval, rule: DayRule) -> Verdict {
  claim if day.start < day.end { result == verdict_by_rules(day, @log, @definition, rule) }

  proof blizzards_match_the_log(self, day)
  if @blizzards.any(spell => @touches(spell, day)) { return :yes }
  if @doubts.any(doubt => doubt.reaches(day)) { return :unknown }
  if daily.is_complete(@fair_times(day), rule) { :no } else { :unknown }
}

// A day is called a blizzard day just when the readings show that the definition was met, and one
// that couldn't be observed is never called free of blizzard.
pub proof fn a_verdict_rests_on_readings(evidence: Evidence, day: Interval, rule: DayRule) {
  claim (evidence.verdict(day, rule) == :yes)
    == had_blizzard(day, evidence.log, evidence.definition)
  claim if evidence.verdict(day, rule) == :no {
    daily.meets_rule(fair_times(day, evidence.log, evidence.definition), rule)
  }

  blizzards_match_the_log(evidence, day)
}

// A day is never called free of blizzard if one may have reached into it, from whatever day.
pub proof fn no_storm_is_denied(
  log: [Observation],
  definition: Definition,
  rule: DayRule,
  day: Interval,
  storm: Interval,
) {
  require is_in_order(log)
  require may_have_raged(storm, log, definition), storm.start < day.end, day.start < storm.end
  claim Evidence(log, definition).verdict(day, rule) != :no
}
