// Averages winds as vectors, so that 350 and 10 degrees make north, and not south.
import ./daily { whole_day }
import ./measures { Tenths }
import ./monthly { Figure, MonthRule }
import ./wind { CalmLimit, Degrees, Share }

// In knots, pointing to where the wind comes from.
pub type Vector { east: F64 = 0.0, north: F64 = 0.0 }

fn Vector.add(edit self, other: Vector, fraction: F64) {
  @east += other.east * fraction
  @north += other.north * fraction
}

// Calm and variable winds take up their part of the day, but pull in no direction.
pub fn of_day(shares: [Share]) -> Vector {
  var mean = Vector {}
  for share in shares {
    :from(degrees, speed) = share.wind else continue
    angle = F64(degrees).to_radians()
    vector = Vector { east: F64(speed) * angle.sin(), north: F64(speed) * angle.cos() }
    mean.add(vector, F64(share.weight) / F64(whole_day))
  }

  mean
}

pub data Resultant { speed: Tenths, direction: Degrees? }

// A half is rounded up. Sines and sums can leave one a hair short, so this allows for far more than
// their error, and far less than a minute of a month can add.
fn nearest(number: F64) -> Int {
  (number + 0.5 + 1e-7).floor().to_int() else panic("speeds and angles are bounded")
}

// Winds that cancel out leave less than a calm, which has no direction.
pub fn Vector.resultant(self, calm_below: CalmLimit) -> Resultant {
  claim (result.direction is none) == (result.speed < calm_below)

  speed = Tenths.units(nearest(10.0 * @east.hypot(@north)))
  if speed < calm_below { return Resultant { speed, direction: none } }
  degrees = nearest(@east.atan2(@north).to_degrees())
  Resultant { speed, direction: if degrees > 0 { degrees } else { degrees + 360 } }
}

pub fn of_month(days: [Vector?], rule: MonthRule, calm_below: CalmLimit) -> Figure<Resultant> {
  claim (result is :withheld(_)) == monthly.falls_short(days.map(day => day is none), rule)

  if monthly.shortfall(monthly.missing_days(days), rule) is some(reason) {
    return :withheld(reason)
  }

  complete = days.filter_map(day => day)
  var mean = Vector {}
  for day in complete { mean.add(day, 1.0 / F64(complete.size)) }
  :given(mean.resultant(calm_below))
}
