const synoptic = DayRule { min_readings: 4, max_gap_minutes: 360 }

fn at(hour: Int, value: Value) -> Reading { Reading { time: hour * 60, value } }

test "evenly spaced readings give their ordinary mean, whenever they start" {
  first = each(0, 3, 5)
  readings = [at(first, -20), at(first + 6, -24), at(first + 12, -10), at(first + 18, -18)]
  expect mean(readings, synoptic) == -18
}

test "a burst of readings doesn't outweigh the rest of the day" {
  burst = List.filled_by(7, i => at(12 + i, -10))
  readings = [at(0, -30), at(6, -30)] + burst
  expect mean(readings, synoptic) == -20
}

test "a gap may reach the limit but not pass it, even through midnight" {
  expect weights([0, 360, 720, 1080], synoptic) == [720, 720, 720, 720]
  expect weights([0, 361, 720, 1080], synoptic) is none
  expect weights([0, 360, 720, 1079], synoptic) is none
  expect weights([360, 540, 720, 900, 1080], synoptic) is none
}

test "too few readings leave a day without values" {
  expect mean([], synoptic) is none
  expect weights([0, 720], DayRule { min_readings: 3, max_gap_minutes: 720 }) is none
  expect weights([700], DayRule { min_readings: 1, max_gap_minutes: 1440 }) == [whole_day]
}

test "a half is rounded away from zero" {
  rule = DayRule { min_readings: 2, max_gap_minutes: 720 }
  expect mean([at(0, -0.2), at(12, -0.3)], rule) == -0.3
  expect mean([at(0, 0.2), at(12, 0.3)], rule) == 0.3
}
