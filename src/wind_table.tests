const lax = MonthRule { max_missing_days: 1, max_missing_in_a_row: 1 }

test "the edges of the sectors" {
  directions: List<Degrees> = [348, 349, 360, 1, 11, 12, 33, 34, 90, 180, 270]
  expect directions.map(sector_of) == [:nnw, :n, :n, :n, :n, :nne, :nne, :ne, :e, :s, :w]
}

test "calm, variable and missing winds have their own rows, and north stays empty" {
  counts = build([:calm, :variable(3), :missing, :missing, :from(90, 5)], [], lax).counts
  headings: List<Heading> = [:n, :e, :calm, :variable, :missing]
  expect headings.map(heading => counts[Int(heading)]) == [0, 1, 1, 1, 2]
}

test "the edges of the speed bands" {
  speeds: List<Knots> = [10.9, 11, 21.9, 22, 33.9, 34, 80, 250]
  by_band = build(speeds.map(speed => Wind.from(180, speed)), [], lax).counts_by_band
  expect by_band.map(counts => counts[Int(Heading.s)]) == [1, 2, 2, 3]
}

test "time is shared out over the complete days" {
  day: List<Share> = [
    Share { wind: :calm, weight: 960 },
    Share { wind: :from(90, 5), weight: 1920 },
  ]
  :given(shares) = time_shares([day, none], lax) else panic("one day may be missing")
  expect (shares.percents[Int(Heading.calm)], shares.percents[Int(Heading.e)]) == (33.3, 66.7)
  expect time_shares([none, day, none], lax) == :withheld(:too_many_missing)
}
