const three_and_five = MonthRule { max_missing_days: 5, max_missing_in_a_row: 3 }

// An x is a missing day, and any other has a value of -20.
fn month(pattern: Str) -> List<Value?> {
  pattern.bytes.map(day => if day == 'x' { none } else { Value(-20) })
}

test "a month that's just within both limits has a mean" {
  expect mean(month("xxx..........x...............x"), three_and_five) == :given(-20)
}

test "one missing day too many withholds it" {
  expect mean(month("xxx..........x......x........x"), three_and_five)
    == :withheld(:too_many_missing)
}

test "one day too many in a row withholds it, wherever the run is" {
  pattern = each("xxxx......", "...xxxx...", "......xxxx")
  expect mean(month(pattern), three_and_five) == :withheld(:too_many_in_a_row)
}

test "a month with no values has no mean, however lax the rule" {
  lax = MonthRule { max_missing_days: 31, max_missing_in_a_row: 31 }
  expect mean(month("xxxx"), lax) == :withheld(:no_days)
}

test "the mean is of the days that have values" {
  expect mean([-10, none, -20.1, none], three_and_five) == :given(-15.1)
}

expect gaps([true, true, false, true]) == Gaps { missing_days: 3, longest_run: 2 }
