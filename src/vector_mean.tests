import ./measures { Knots }
import ./wind { Wind }

fn even_day(winds: [Wind]) -> Vector {
  of_day(winds.map(wind => Share { wind, weight: whole_day / winds.size }))
}

fn mean_of(winds: [Wind]) -> (Tenths, Degrees?) {
  resultant = even_day(winds).resultant(1)
  (resultant.speed, resultant.direction)
}

expect mean_of([:from(350, 10), :from(10, 10)]) == (9.8, 360)
expect mean_of([:from(360, 6), :from(270, 8)]) == (5, 307)

test "calm and variable winds weaken the resultant, and don't turn it north" {
  expect mean_of([:from(90, 10), each(Wind.calm, Wind.variable(20))]) == (5, 90)
}

test "a day with no net wind has no direction" {
  expect mean_of([:calm, :calm]) == (0, none)
  expect mean_of([:variable(9), :calm]) == (0, none)
  expect mean_of([:from(90, 30), :from(270, 30)]) == (0, none)
}

test "a steady wind is its own mean" (degrees: Degrees, speed: Knots) {
  if speed >= 1 {
    expect mean_of(List.filled(3, Wind.from(degrees, speed))) == (speed, degrees)
  }
}

test "a month's resultant is over its complete days" {
  rule = MonthRule { max_missing_days: 1, max_missing_in_a_row: 1 }
  south = even_day([:from(180, 10)])
  expect of_month([south, none, even_day([:from(90, 10)])], rule, 1)
    == :given(Resultant { speed: 7.1, direction: 135 })
  expect of_month([none, south, none], rule, 1) == :withheld(:too_many_missing)
}

test "a speed that ends in a half is rounded up" {
  expect mean_of([:from(100, 10), :from(100, 10), :from(100, 10), :from(100, 11)]) == (10.3, 100)
}

test "a direction that ends in a half is rounded up, in the west as in the east" {
  (degrees, next): (Degrees, Degrees) = each((90, 91), (270, 271), (359, 360), (360, 1))
  expect mean_of([:from(degrees, 10), :from(next, 10)]) == (10, next)
}

const any_gaps = MonthRule { max_missing_days: 31, max_missing_in_a_row: 31 }

test "a speed that's the least bit short of a half is rounded down" {
  (slow, fast) = (Wind.from(100, 10), Wind.from(100, 10.1))
  dip = of_day([Share { wind: slow, weight: 1 }, Share { wind: fast, weight: whole_day - 1 }])
  days = List.filled_by(30, day => if day == 0 {
    some(dip)
  } else {
    even_day([if day < 15 { fast } else { slow }])
  })

  expect of_month(days, any_gaps, 1) == :given(Resultant { speed: 10, direction: 100 })
}

type Breeze = Knots where it >= 1

// With four readings, one mean in four ends in a half.
test "winds from one direction average to their mean speed, over a day or a month" (
  degrees: Degrees,
  speeds: [Breeze; 4],
) {
  winds = speeds.map(speed => Wind.from(degrees, speed))
  speed = Tenths.units((speeds.sum(knots => knots.units) + 2) / 4)
  expect mean_of(winds) == (speed, degrees)
  expect of_month(winds.map(wind => even_day([wind])), any_gaps, 1)
    == :given(Resultant { speed, direction: degrees })
}

fn turned(degrees: Degrees, turn: Int) -> Degrees { (degrees + turn - 1) % 360 + 1 }

// Two equal winds that are an odd number of degrees apart have a mean that ends in a half.
test "turning all the winds turns their mean, and leaves its speed alone" (
  winds: [(Degrees, Breeze); 2],
) {
  [(first, speed), (second, other_speed)] = winds
  for second_speed in [speed, other_speed] {
    (mean_speed, direction) = mean_of([:from(first, speed), :from(second, second_speed)])
    for turn in 1..360 {
      expect mean_of([:from(turned(first, turn), speed), :from(turned(second, turn), second_speed)])
        == (mean_speed, direction.map(degrees => turned(degrees, turn)))
    }
  }
}
