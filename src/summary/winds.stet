// A day's winds and mean speed, and when half-read winds leave it without them.
part of summary

fn winds_of(log: [Observation], station: Station) -> List<TimedWind> {
  claim result == winds_in(log, station.calm_below_kt)

  log.map(observation => TimedWind {
    time: observation.time,
    wind: wind.classify(observation.direction, observation.speed, station.calm_below_kt),
  })
}

// A calm needs only one instrument. So if the other fails, calms could fill a windy day.
fn day_winds(in_day: [Observation], station: Station) -> List<Share>? {
  claim are_winds_of(result, in_day, station)

  winds = winds_of(in_day, station)
  from_sector = winds.filter(timed => timed.wind is :from(_, _)).map(timed => timed.time)
  half_read =
    in_day.count(seen => wind.is_half_read(seen.direction, seen.speed, station.calm_below_kt))
  if not daily.makes_up_for(from_sector, half_read, station.complete_day) { return none }
  wind.share_out_day(winds, station.complete_day)
}

// The word CALM needs no speed. So if the anemometer gives none, calms could fill a windy day.
fn day_speed(in_day: [Observation], station: Station) -> Value? {
  claim is_speed_of(result, in_day, station)

  speeds = readings_of(in_day, :speed)
  moving = speeds.filter(speed => speed.value >= station.calm_below_kt).map(speed => speed.time)
  unmeasured = in_day.count(seen => seen.direction is not none and seen.speed is none)
  if not daily.makes_up_for(moving, unmeasured, station.complete_day) { return none }
  daily.mean(speeds, station.complete_day)
}
