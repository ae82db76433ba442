// Forms a month's mean from its days' values, unless too many of them are missing.
import ./measures { Tenths, Value, is_rounded }

// What the station asks of a month.
pub data MonthRule { max_missing_days: Size, max_missing_in_a_row: Size }

pub data Gaps { missing_days: Size, longest_run: Size }

pub type Shortfall = no_days | too_many_missing | too_many_in_a_row

spec fn is_run(is_missing: [Bool], start: Int, end: Int) -> Bool {
  0 <= start <= end <= is_missing.size and every day in start..end { is_missing[day] }
}

spec fn has_run(is_missing: [Bool], length: Int) -> Bool {
  any start in 0..=is_missing.size { is_run(is_missing, start, start + length) }
}

pub spec fn are_gaps_of(found: Gaps, is_missing: [Bool]) -> Bool {
  found.missing_days == is_missing.count(day => day)
    and has_run(is_missing, found.longest_run)
    and every start: Int, end: Int {
      if is_run(is_missing, start, end) { end - start <= found.longest_run }
    }
}

pub fn gaps(is_missing: [Bool]) -> Gaps {
  claim are_gaps_of(result, is_missing)

  var run = 0, longest_run = 0
  for at, day in is_missing {
    invariant is_run(is_missing, at - run, at) and (run == at or not is_missing[at - run - 1])

    run = if day { run + 1 } else { 0 }
    longest_run = max(longest_run, run)
  }

  Gaps { missing_days: is_missing.count(day => day), longest_run }
}

pub spec fn falls_short(is_missing: [Bool], rule: MonthRule) -> Bool {
  is_missing.all(day => day)
    or is_missing.count(day => day) > rule.max_missing_days
    or has_run(is_missing, rule.max_missing_in_a_row + 1)
}

// Says why a month's figure has to be withheld, or returns none if it can be given.
pub fn shortfall(is_missing: [Bool], rule: MonthRule) -> Shortfall? {
  claim (result is not none) == falls_short(is_missing, rule)

  found = gaps(is_missing)
  if is_missing.all(day => day) { return :no_days }
  if found.missing_days > rule.max_missing_days { return :too_many_missing }
  if found.longest_run > rule.max_missing_in_a_row { return :too_many_in_a_row }
  none
}

// A withheld figure has no value, so nothing else can be worked out from it.
pub type Figure<T> = given(T) | withheld(Shortfall)

pub fn Figure.value<T: Copy>(self) -> T? {
  if self is :given(value) { value } else { none }
}

pub fn missing_days<T>(days: [T?]) -> List<Bool> {
  claim result.size == days.size
  claim every at, day in days { result[at] == (day is none) }

  days.map(day => day is none)
}

fn mean_of(values: [Value]) -> Value {
  require values.size > 0
  claim any value in values { value <= result }
  claim any value in values { result <= value }
  claim is_rounded(result.units, values.sum(value => value.units), values.size)

  Tenths.units(values.sum(value => value.units)).div(values.size, :half_up)
}

pub spec fn is_mean_of(figure: Figure<Value>, days: [Value?], rule: MonthRule) -> Bool {
  present = days.filter_map(day => day)
  (figure is :withheld(_)) == falls_short(days.map(day => day is none), rule)
    and if figure is :given(value) {
      // A missing day doesn't drag the mean toward zero, or anywhere else.
      (any day in days { day is some(low) and low <= value })
        and (any day in days { day is some(high) and value <= high })
        and is_rounded(value.units, present.sum(day => day.units), present.size)
    }
}

pub fn mean(days: [Value?], rule: MonthRule) -> Figure<Value> {
  claim is_mean_of(result, days, rule)

  if shortfall(missing_days(days), rule) is some(reason) { return :withheld(reason) }
  present = days.filter_map(day => day)
  :given(mean_of(present))
}
