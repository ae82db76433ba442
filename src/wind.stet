// What an observation says about the wind.
import ./clock { Minute }
import ./daily { DayRule, Weight }
import ./measures { Knots }

// Where a wind comes from, clockwise from true north. North is 360, and 0 isn't a direction.
pub type Degrees = Int where 1 <= it <= 360

pub type Direction = degrees(Degrees) | variable

// The speed below which the station calls it calm. A speed of 0 is always calm.
pub type CalmLimit = Knots where it > 0

// Only `from` has a direction, so none of the others can be taken for north.
pub type Wind = from(Degrees, Knots) | variable(Knots) | calm | missing

pub fn classify(direction: Direction?, speed: Knots?, calm_below: CalmLimit) -> Wind {
  claim (result is :calm) == (speed is some(knots) and knots < calm_below)
  claim (result is :missing) == (speed is none or (direction is none and result is not :calm))
  claim if result is :variable(knots) { direction == :variable and speed == knots }
  claim if result is :from(degrees, knots) { direction == :degrees(degrees) and speed == knots }

  knots = speed else return :missing

  // A vane stays where it last pointed, so its direction means nothing in a calm.
  if knots < calm_below { return :calm }
  known = direction else return :missing
  match known {
    :degrees(degrees) => :from(degrees, knots)
    :variable => :variable(knots)
  }
}

pub data TimedWind { time: Minute, wind: Wind }

// A wind, and how much of its day it stands for.
pub data Share { wind: Wind, weight: Weight }

pub spec fn are_shares_of(found: List<Share>?, winds: [TimedWind], rule: DayRule) -> Bool {
  known = winds.filter(timed => timed.wind is not :missing)
  times = known.map(timed => timed.time)
  shares = found else return not daily.meets_rule(times, rule)
  daily.meets_rule(times, rule) and shares.size == known.size and every at, share in shares {
    share.wind == known[at].wind and share.weight == daily.stands_for(times, at)
  }
}

// Returns none if the winds that aren't missing leave the day incomplete.
pub fn share_out_day(winds: [TimedWind], rule: DayRule) -> List<Share>? {
  claim are_shares_of(result, winds, rule)

  known = winds.filter(timed => timed.wind is not :missing)
  weights = try daily.weights(known.map(timed => timed.time), rule)
  List.filled_by(known.size, at => Share { wind: known[at].wind, weight: weights[at] })
}

expect classify(:degrees(360), 0.9, 1) == :calm
expect classify(:degrees(360), 1, 1) == :from(360, 1)
expect classify(none, 0, 1) == :calm
expect classify(none, 20, 1) == :missing
expect classify(:degrees(360), none, 1) == :missing
expect classify(:variable, 3, 1) == :variable(3)
