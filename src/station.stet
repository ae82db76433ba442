// Reads the station's own rules.
import json { Json }
import ./blizzard
import ./daily { DayRule }
import ./monthly { MonthRule }
import ./sheet { Mistake }
import ./wind { CalmLimit }

pub data Station {
  name: Text,
  complete_day: DayRule,
  complete_month: MonthRule,
  calm_below_kt: CalmLimit,
  blizzard: blizzard.Definition,
}

Station is Json

// The rules have no defaults and unknown names are refused, so a misspelled rule can't go
// unnoticed.
pub fn parse(text: Str) -> Station {
  json.decode_strict<Station>(text) catch e { fail Mistake { message: "{e}" } }
}
