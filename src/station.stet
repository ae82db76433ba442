// Reads the station's own rules.
import json { Json }
import time
import ./blizzard
import ./daily { DayRule }
import ./measures { Celsius, Hectopascals, Knots }
import ./monthly { MonthRule }
import ./periods { Slack }
import ./sheet { Mistake }
import ./wind { CalmLimit }

// The long-term means for one calendar month.
pub data Normals {
  month: time.Month,
  temperature_c: Celsius? = none,
  daily_maximum_c: Celsius? = none,
  daily_minimum_c: Celsius? = none,
  pressure_hpa: Hectopascals? = none,
  wind_kt: Knots? = none,
}

fn has_each_month_once(normals: [Normals]) -> Bool {
  Set.of(normals.map(each => each.month)).size == normals.size
}

type NormalsByMonth = List<Normals> where has_each_month_once(it), "can't list a month twice"

pub data Station {
  name: Text,
  complete_day: DayRule,
  complete_month: MonthRule,
  calm_below_kt: CalmLimit,
  blizzard: blizzard.Definition,
  max_min_slack_minutes: Slack = 0,
  normals: NormalsByMonth = [],
}

Station is Json

// A month that the station doesn't list has no normals at all.
pub spec fn Station.has_normals(self, normals: Normals, month: time.Month) -> Bool {
  if any listed in @normals { listed.month == month } {
    @normals.has(normals) and normals.month == month
  } else {
    normals == Normals { month }
  }
}

pub fn Station.normals_for(self, month: time.Month) -> Normals {
  claim @has_normals(result, month)

  @normals.first_where(each => each.month == month) else Normals { month }
}

// Unknown names are refused, so a misspelled rule can't go unnoticed.
pub fn parse(text: Str) -> Station {
  json.decode_strict<Station>(text) catch e { fail Mistake { message: "{e}" } }
}
