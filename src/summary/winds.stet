// The winds of each day and of the month, and the rules for half-read winds.
part of summary

fn winds_of(log: [Observation], station: Station) -> List<TimedWind> {
  claim result == winds_in(log, station.calm_below_kt)

  log.map(observation => TimedWind {
    time: observation.time,
    wind: wind.classify(observation.direction, observation.speed, station.calm_below_kt),
  })
}

// Such a wind is missing, but unlike one that wasn't read at all, it's a sign that the air moved.
fn is_half_read(observation: Observation, calm_below: CalmLimit) -> Bool {
  speed = observation.speed else return observation.direction is not none
  speed >= calm_below and observation.direction is none
}

// A calm needs only one instrument, and any other wind needs both. So when one fails, the calms are
// kept and the winds are lost, and a windy day could be complete by its calms alone.
//
// The log can't say what was lost, so the counts decide. If no more winds were `lost` than `kept`,
// the kept ones are at least half of the day's moving air, and are trusted to speak for it. If more
// were lost, the kept ones have to make a complete day with no help from the calms.
fn makes_up_for(kept: [Minute], lost: Int, rule: DayRule) -> Bool {
  lost <= kept.size or daily.is_complete(kept, rule)
}

// Returns none if the day's winds aren't complete.
fn day_winds(in_day: [Observation], station: Station) -> List<Share>? {
  claim are_winds_of(result, in_day, station)

  winds = winds_of(in_day, station)
  from_sector = winds.filter(timed => timed.wind is :from(_, _)).map(timed => timed.time)
  half_read = in_day.count(observation => is_half_read(observation, station.calm_below_kt))
  if not makes_up_for(from_sector, half_read, station.complete_day) { return none }
  wind.share_out_day(winds, station.complete_day)
}

// The mean speed needs no direction, so it loses only the half-read winds that have no speed.
fn day_speed(in_day: [Observation], station: Station) -> Value? {
  claim is_speed_of(result, in_day, station)

  speeds = readings_of(in_day, :speed)
  moving = speeds.filter(speed => speed.value >= station.calm_below_kt).map(speed => speed.time)
  unmeasured = in_day.count(observation => {
    is_half_read(observation, station.calm_below_kt) and observation.speed is none
  })

  if not makes_up_for(moving, unmeasured, station.complete_day) { return none }
  daily.mean(speeds, station.complete_day)
}

fn tabulate_winds(in_month: [Observation], days: [Day], station: Station) -> WindTable {
  claim counts_each_wind(result.counts, in_month, station.calm_below_kt)
  claim are_time_shares_of(result.time, days, station.complete_month)

  proof headings_are_right(in_month, station.calm_below_kt)
  winds = winds_of(in_month, station).map(timed => timed.wind)
  wind_table.build(winds, days.map(day => day.winds), station.complete_month)
}

fn month_resultant(days: [Day], station: Station) -> Figure<Resultant> {
  claim (result is :withheld(_)) == lacks_winds(days, station.complete_month)

  vectors = days.map(day => day.winds.map(shares => vector_mean.of_day(shares)))
  vector_mean.of_month(vectors, station.complete_month, station.calm_below_kt)
}
