// Which outages the summary lists.
part of summary

fn listed_outages(
  outages: [Outage],
  month: Interval,
  periods: [Period],
  slack: Slack,
) -> List<Outage> {
  require month.start < month.end
  claim are_listed(result, outages, month, periods, slack)
  claim lists_voiding(result, outages, month, periods, slack)

  // Each of the month's own periods overlaps it, so together with it they make one stretch of time.
  var first = month.start, last = month.end - 1
  for at, period in periods {
    invariant first <= month.start and month.end - 1 <= last
    invariant every done in periods[..at] {
      if belongs(done, month, slack) { first <= done.from and done.to <= last }
    }

    invariant first == month.start
      or any own in periods { belongs(own, month, slack) and own.from == first }
    invariant last == month.end - 1
      or any own in periods { belongs(own, month, slack) and own.to == last }

    if not period.belongs_to(month, slack) { continue }
    first = min(first, period.from)
    last = max(last, period.to)
  }

  outages.filter(outage => match outage.instrument {
    :max_thermometer | :min_thermometer => outage.overlaps(first, last)
    else => outage.overlaps(month.start, month.end - 1)
  })
}
