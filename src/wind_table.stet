// The month's winds by compass sector.
import ./daily { whole_day }
import ./measures { Knots, Tenths }
import ./monthly { Figure, MonthRule }
import ./wind { Degrees, Share, Wind }

// The table's rows. The sectors come first, clockwise from north.
pub type Heading =
  | n
  | nne
  | ne
  | ene
  | e
  | ese
  | se
  | sse
  | s
  | ssw
  | sw
  | wsw
  | w
  | wnw
  | nw
  | nnw
  | calm
  | variable
  | missing

pub const sector_count = 16

// The sectors are 22.5 degrees wide, so no whole degree lies on an edge.
pub fn sector_of(degrees: Degrees) -> Heading {
  // In quarter degrees, the direction is less than half a sector from its sector's center.
  claim Int(result) < 16
  claim (4 * degrees - 90 * Int(result)).abs() < 45 or (result == :n and 4 * (360 - degrees) < 45)

  Heading.all[(4 * degrees + 45) / 90 % sector_count]
}

pub fn heading_of(wind: Wind) -> Heading {
  claim (result == :n) == (wind is :from(degrees, _) and (degrees <= 11 or degrees >= 349))
  claim (result == :calm) == (wind is :calm)
  claim (result == :variable) == (wind is :variable(_))
  claim (result == :missing) == (wind is :missing)

  match wind {
    :from(degrees, _) => sector_of(degrees)
    :variable(_) => :variable
    :calm => :calm
    :missing => :missing
  }
}

// Returns a count for each heading, in order.
fn tally(winds: [Wind]) -> List<Int> {
  claim result.size == Heading.all.size and result.sum() == winds.size
  claim every heading: Heading {
    result[Int(heading)] == winds.count(wind => heading_of(wind) == heading)
  }

  var counts = List.filled(Heading.all.size, 0)
  for wind in winds { counts[Int(heading_of(wind))] += 1 }
  counts
}

// Beaufort forces up to 3, 4 and 5, 6 and 7, and gales.
pub table Band | title: Str {
  light        | "<11"
  moderate     | "11-<22"
  strong       | "22-<34"
  gale         | "34+"
}

fn band_of(speed: Knots) -> Band {
  if speed < 11 {
    :light
  } else if speed < 22 {
    :moderate
  } else if speed < 34 {
    :strong
  } else {
    :gale
  }
}

fn is_in_band(wind: Wind, band: Band) -> Bool {
  wind is :from(_, speed) | :variable(speed) and band_of(speed) == band
}

// A sector takes in the whole degrees that are within 11.25 of its center, either way around.
pub spec fn belongs_in(wind: Wind, heading: Heading) -> Bool {
  match wind {
    :from(degrees, _) =>
      Int(heading) < 16 and (4 * degrees - 90 * Int(heading) + 45).floor_mod(1440) < 90
    :variable(_) => heading == :variable
    :calm => heading == :calm
    :missing => heading == :missing
  }
}

pub spec fn time_from(heading: Heading, shares: [Share]) -> Int {
  shares.sum(share => if belongs_in(share.wind, heading) { share.weight } else { 0 })
}

// Returns the half minutes of each heading, in order.
fn time_by_heading(shares: [Share]) -> List<Int> {
  claim result.size == Heading.all.size
  claim every heading: Heading { result[Int(heading)] == time_from(heading, shares) }

  var times = List.filled(Heading.all.size, 0)
  for share in shares { times[Int(heading_of(share.wind))] += share.weight }
  times
}

// Winds that were all calm or variable have no sector, and mustn't be taken for north.
pub type Prevailing = sector(Heading) | no_sector

pub spec fn is_prevailing(found: Prevailing, shares: [Share]) -> Bool {
  opaque
  :sector(sector) = found else return every share in shares { share.wind is not :from(_, _) }

  // The wind really blew from there, so a calm or a variable wind is never given as north.
  (any share in shares { share.wind is :from(_, _) and belongs_in(share.wind, sector) })
    and (every other: Heading {
      if Int(other) < 16 { time_from(other, shares) <= time_from(sector, shares) }
    })
    and (every other: Heading {
      if Int(other) < Int(sector) { time_from(other, shares) < time_from(sector, shares) }
    })
}

// Returns the sector that had the wind for longest, or the first in the table among equals.
pub fn prevailing(shares: [Share]) -> Prevailing {
  claim is_prevailing(result, shares)

  times = time_by_heading(shares)
  var longest = 0
  for at in 1..sector_count {
    if times[at] > times[longest] { longest = at }
  }

  if times[longest] > 0 { :sector(Heading.all[longest]) } else { :no_sector }
}

// How the time in the complete days was spent. `percents` has one for each heading, in order.
pub data TimeShares { percents: List<Tenths>, prevailing: Prevailing }

// Each list has an item for each heading, in order.
pub data WindTable {
  counts: List<Int>,
  counts_by_band: List<List<Int>>,
  // Counts lean toward the weather in which most readings were taken, and these don't.
  time: Figure<TimeShares>,
}

pub spec fn all_winds(days: [List<Share>?]) -> [Share] {
  days.filter_map(day => day).flat_map(day => day)
}

fn time_shares(days: [List<Share>?], rule: MonthRule) -> Figure<TimeShares> {
  claim (result is :withheld(_)) == monthly.falls_short(days.map(day => day is none), rule)
  claim if result is :given(found) { is_prevailing(found.prevailing, all_winds(days)) }

  if monthly.shortfall(monthly.missing_days(days), rule) is some(reason) {
    return :withheld(reason)
  }

  complete = days.filter_map(day => day)
  shares = complete.flat_map(day => day)
  percents =
    time_by_heading(shares).map(time => Tenths(100 * time).div(complete.size * whole_day, :half_up))
  :given(TimeShares { percents, prevailing: prevailing(shares) })
}

// `winds` has one for each of the month's observations, and `days` is none for an incomplete day.
pub fn build(winds: [Wind], days: [List<Share>?], rule: MonthRule) -> WindTable {
  claim result.counts.size == Heading.all.size and result.counts.sum() == winds.size
  claim every heading: Heading {
    result.counts[Int(heading)] == winds.count(wind => heading_of(wind) == heading)
  }

  claim (result.time is :withheld(_)) == monthly.falls_short(days.map(day => day is none), rule)

  claim if result.time is :given(found) { is_prevailing(found.prevailing, all_winds(days)) }

  WindTable {
    counts: tally(winds),
    counts_by_band: Band.all.map(band => tally(winds.filter(wind => is_in_band(wind, band)))),
    time: time_shares(days, rule),
  }
}
