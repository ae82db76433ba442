// A period is written as "MM-DD HH:MM MM-DD HH:MM", in 2026.
fn period_of(text: Str) -> Period {
  from = clock.parse("2026-{text[..11]}") else panic("it's a time")
  to = clock.parse("2026-{text[12..]}") else panic("it's a time")
  Period { from, to }
}

fn reading_for(text: Str) -> PeriodReading { PeriodReading { period: period_of(text), value: -20 } }

fn july(first: time.Day, last: time.Day) -> Interval {
  Interval(
    time.Date { year: 2026, month: 7, day: first },
    time.Date { year: 2026, month: 7, day: last },
  )
}

test "a period belongs to the day that holds most of it, if no more than the slack is outside" {
  (text, slack, days): (Str, Slack, List<Int>) = each(
    ("07-10 00:00 07-11 00:00", 0, [10]),
    ("07-10 23:59 07-11 00:00", 0, [10]),
    ("07-10 00:00 07-11 00:01", 0, []),
    ("07-10 09:00 07-11 09:00", 540, [10]),
    ("07-10 09:00 07-11 09:00", 539, []),
    ("07-10 21:00 07-11 21:00", 540, [11]),
    ("07-10 12:00 07-11 12:00", 720, [10]),
    ("07-10 23:00 07-11 01:00", 720, [10]),
    ("07-10 23:00 07-11 01:01", 720, [11]),
    ("07-10 23:30 07-12 00:30", 60, [11]),
    ("07-10 23:30 07-12 00:31", 60, []),
    ("07-10 09:00 07-13 09:00", 720, []),
  )
  expect [9, 10, 11, 12, 13].filter(day => period_of(text).belongs_to(july(day, day), slack))
    == days
}

test "the same rule gives a period's month" {
  (text, is_in_july, has_month) = each(
    ("07-10 09:00 07-13 09:00", true, true),
    ("07-29 09:00 08-01 09:00", true, true),
    ("07-29 09:00 08-01 09:01", false, false),
    ("06-30 09:00 07-01 09:00", false, true),
    ("06-30 23:00 07-01 01:00", false, true),
    ("06-30 23:00 07-01 01:01", true, true),
    ("07-31 23:00 08-01 01:01", false, true),
    ("06-30 20:00 08-01 05:00", true, true),
    ("06-30 20:00 08-01 05:01", false, false),
  )
  expect period_of(text).belongs_to(july(1, 31), 540) == is_in_july
  expect period_of(text).has_month(540) == has_month
}

test "a day is covered if its own periods leave no more of it than the slack" {
  halves = [reading_for("07-10 00:10 07-10 12:00"), reading_for("07-10 12:20 07-11 00:25")]
  expect covers(halves, july(10, 10), 30) and not covers(halves, july(10, 10), 29)
  expect not covers([], july(10, 10), 720)
}

test "a neighbor's period covers none of a day" {
  period_readings = [reading_for("07-09 09:00 07-10 09:00"), reading_for("07-10 09:00 07-10 23:59")]
  expect not covers(period_readings, july(10, 10), 540)
}
