// Lemmas for the claims on `summarize`.
part of summary

proof fn narrowing(log: [Observation], outer: Period, inner: Period) {
  require outer.start <= inner.start, inner.end <= outer.end
  claim taken_in(taken_in(log, outer), inner) == taken_in(log, inner)
}

proof fn dates_fill_the_month(month: time.YearMonth) {
  claim month.first_day().through(month.last_day()).size == month.last_day().day
  claim every at, date in month.first_day().through(month.last_day()) {
    date.year == month.year and date.month == month.month and date.day == at + 1
  }
}

proof fn headings_are_right(taken: [Observation], calm_below: CalmLimit) {
  claim every heading: Heading {
    winds_in(taken, calm_below)
        .map(timed => timed.wind)
        .count(wind => wind_table.heading_of(wind) == heading)
      == taken.count(seen => belongs_in(wind_in(seen, calm_below), heading))
  }

  prove every wind: Wind, heading: Heading {
    (wind_table.heading_of(wind) == heading) == belongs_in(wind, heading)
  }
}
