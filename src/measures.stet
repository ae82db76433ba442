// The things that are measured. They're exact decimals, so that a tie is never lost to rounding.

pub type Tenths = Decimal(1)

// Any reading, or a mean of readings.
pub type Value = Tenths where -100 <= it <= 1100

// These ranges hold any weather at the Earth's surface, and catch a logger's -999 or 9999.
pub type Celsius = Tenths where -100 <= it <= 60
pub type Hectopascals = Tenths where 300 <= it <= 1100
pub type Knots = Tenths where 0 <= it <= 250

// An element's limits are those of its unit, above.
pub table Element | low: Int | high: Int {
  temperature     | -100     | 60
  pressure        | 300      | 1100
  speed           | 0        | 250
  gust            | 0        | 250
}

// Whether `rounded` is the nearest whole number to `total / count`, with a half going away from 0.
pub spec fn is_rounded(rounded: Int, total: Int, count: Int) -> Bool {
  excess = 2 * (rounded * count - total)
  if total >= 0 { -count < excess <= count } else { -count <= excess < count }
}
