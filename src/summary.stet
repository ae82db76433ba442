// Works out all of a month's figures. Each subject has a part in summary/.
part summary/readings, summary/days, summary/winds, summary/means, summary/extremes
part summary/records, summary/outages, summary_rules, proofs/summary

import time
import ./blizzard { Evidence, Verdict }
import ./clock { Interval, Minute }
import ./daily { DayRule, Reading }
import ./extremes { End, Kind }
import ./periods { Period, PeriodReading, Slack, belongs }
import ./max_min { MaxMin }
import ./measures { Element, Tenths, Value }
import ./monthly { Figure, Gaps, MonthRule }
import ./observations { Observation }
import ./outages { Outage, is_out_during }
import ./records { Category, Record, Standing }
import ./station { Normals, Station }
import ./vector_mean { Resultant }
import ./wind { CalmLimit, Share, TimedWind, Wind }
import ./wind_table { Heading, Prevailing, WindTable, belongs_in }

pub data Summary {
  month: time.YearMonth,
  observation_count: Size,
  days: List<Day>,
  means: List<MeanRow>,
  extremes: List<ExtremeRow>,
  records: List<RecordRow>,
  resultant: Figure<Resultant>,
  wind_table: WindTable,
  outages: List<Outage>,
}

// `log` is in order of time, with one observation for each time, and may cover other months too.
pub fn summarize(
  month: time.YearMonth,
  station: Station,
  log: [Observation],
  max_min: MaxMin,
  outages: [Outage],
  past_records: [Record],
) -> Summary {
  proved require blizzard.is_in_order(log)
  proved require every seen in log { observations.respects(seen, outages) }
  proved require max_min.is_sound(outages)
  spec taken = taken_in(log, month_interval(month))
  claim result.month == month and has_each_day(result.days, month)
  claim result.observation_count == taken.size
  claim every day in result.days { is_day_of(day, log, max_min, station) }
  claim has_each_mean(result.means)
  claim any normals: Normals {
    station.has_normals(normals, month.month) and every row in result.means {
      is_mean_row_of(row, result.days, station.complete_month, normals)
    }
  }

  claim has_each_kind(result.extremes)
  claim every row in result.extremes {
    is_extreme_row_of(
      row,
      taken,
      month_interval(month),
      max_min,
      station.max_min_slack_minutes,
      result.days,
    )
  }

  claim every row in result.extremes {
    lists_uncounted(row, month_interval(month), max_min, station.max_min_slack_minutes)
  }

  // No day's maximum or minimum goes beyond the month's, which the record is compared with.
  claim every row in result.extremes {
    every day in result.days { is_within_extreme(day, row) }
  }

  // Wherever a highest gust is given, nothing that the anemometer read that month is above it.
  claim every row in result.extremes {
    if row.kind == :highest_gust and row.extreme is some(gust) { tops_all_winds(gust.value, taken) }
  }

  claim every row in result.records {
    if row.category == :extreme(:highest_gust) { tops_all_winds(row.value, taken) }
  }

  claim are_record_rows_of(result.records, month, result.means, result.extremes, past_records)

  // A mean that's withheld sets no record.
  claim every row in result.records {
    if row.category is :warmest_month | :coldest_month {
      not monthly.falls_short(
        result.days.map(day => day.temperature is none),
        station.complete_month,
      )
    }
  }

  claim counts_each_wind(result.wind_table.counts, taken, station.calm_below_kt)
  spec lacks_winds =
    monthly.falls_short(result.days.map(day => day.winds is none), station.complete_month)
  claim (result.resultant is :withheld(_)) == lacks_winds
  claim (result.wind_table.time is :withheld(_)) == lacks_winds
  claim if result.wind_table.time is :given(shares) {
    wind_table.is_prevailing(
      shares.prevailing,
      wind_table.all_winds(result.days.map(day => day.winds)),
    )
  }

  // No day or month is said to have had only calm or variable winds if it had a half-read one.
  claim every day in result.days {
    if day.prevailing == :no_sector { not has_half_read_wind(day.date, log, station.calm_below_kt) }
  }

  claim if result.wind_table.time is :given(shares) and shares.prevailing == :no_sector {
    every day in result.days {
      day.winds is none or not has_half_read_wind(day.date, log, station.calm_below_kt)
    }
  }

  // A mean speed never rests on calms alone if the day had a direction without a speed.
  claim every day in result.days {
    if has_only_calms_for_wind(day.date, log, station.calm_below_kt) { day.speed is none }
  }

  claim result.outages == outages.filter(outage => {
    is_listed(outage, month_interval(month), max_min.periods, station.max_min_slack_minutes)
  })

  // No outage costs one of the month's own periods a reading without being listed.
  claim lists_voiding(
    result.outages,
    outages,
    month_interval(month),
    max_min.periods,
    station.max_min_slack_minutes,
  )

  whole_month = Interval(month.first_day(), month.last_day())
  in_month = observed_in(log, whole_month)
  dates = month.first_day().through(month.last_day())
  proof dates_fill_the_month(month)
  prove every date in dates {
    taken_in(in_month, day_interval(date)) == taken_in(log, day_interval(date))
  } by {
    narrowing(log, whole_month, day_interval(date))
  }

  slack = station.max_min_slack_minutes
  evidence = Evidence(log, station.blizzard)
  days = dates.map(date => summarize_day(date, in_month, max_min, evidence, station))
  normals = station.normals_for(month.month)
  means = Mean.all.map(mean => mean_row(mean, days, station.complete_month, normals))
  winds = winds_of(in_month, station).map(timed => timed.wind)
  vectors = days.map(day => day.winds.map(shares => vector_mean.of_day(shares)))
  proof headings_are_right(in_month, station.calm_below_kt)
  extreme_rows =
    Kind.all.map(kind => extreme_row(kind, in_month, whole_month, max_min, slack, days))
  prove every row in extreme_rows {
    every day in days { is_within_extreme(day, row) }
  } by {
    day_is_within_extreme(day, row, days, whole_month, log, max_min, station)
  }

  proof calm_month_has_no_half_read_day(days, log, max_min, station)
  prove every day in days {
    if day.prevailing == :no_sector { not has_half_read_wind(day.date, log, station.calm_below_kt) }
  } by {
    half_read_day_has_a_sector(day, log, max_min, station)
  }

  prove every day in days {
    if has_only_calms_for_wind(day.date, log, station.calm_below_kt) { day.speed is none }
  } by {
    calms_alone_give_no_speed(day, log, max_min, station)
  }

  Summary {
    month,
    observation_count: in_month.size,
    days,
    means,
    extremes: extreme_rows,
    records: record_rows(month, means, extreme_rows, past_records),
    resultant: vector_mean.of_month(vectors, station.complete_month, station.calm_below_kt),
    wind_table: wind_table.build(winds, days.map(day => day.winds), station.complete_month),
    outages: listed_outages(outages, whole_month, max_min.periods, slack),
  }
}
