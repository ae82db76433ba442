// Works out all of a month's figures. Each subject has a part in summary/.
part summary/readings, summary/days, summary/winds, summary/means, summary/extremes
part summary/records, summary/outages, summary_rules, proofs/summary

import time
import ./blizzard { Evidence, Verdict }
import ./clock { Interval, Minute }
import ./daily { DayRule, Reading }
import ./extremes { End, Kind }
import ./max_min { MaxMin }
import ./measures { Element, Tenths, Value }
import ./monthly { Figure, Gaps, MonthRule }
import ./observations { Observation }
import ./outages { Outage, is_out_during }
import ./periods { Period, PeriodReading, Slack, belongs }
import ./records { Category, Record, Standing }
import ./station { Normals, Station }
import ./vector_mean { Resultant }
import ./wind { CalmLimit, Share, TimedWind, Wind }
import ./wind_table { Heading, Prevailing, TimeShares, WindTable, belongs_in }

pub data Summary {
  month: time.YearMonth,
  observation_count: Size,
  days: List<Day>,
  means: List<MeanRow>,
  extremes: List<ExtremeRow>,
  records: List<RecordRow>,
  resultant: Figure<Resultant>,
  wind_table: WindTable,
  outages: List<Outage>,
}

// `log` is in order of time, with one observation for each time, and may cover other months too.
//
// Each subject's first claims give its rules, which summary_rules.stet spells out. Those marked
// "Must hold" follow from them. They state a rule of NOTES.md in its own words, so keep them.
pub fn summarize(
  month: time.YearMonth,
  station: Station,
  log: [Observation],
  max_min: MaxMin,
  outages: [Outage],
  past_records: [Record],
) -> Summary {
  proved require blizzard.is_in_order(log)
  proved require every seen in log { observations.respects(seen, outages) }
  proved require max_min.is_sound(outages)
  spec interval = month_interval(month)
  spec taken = taken_in(log, interval)
  spec slack = station.max_min_slack_minutes
  spec calm_below = station.calm_below_kt

  // Days
  claim result.month == month and result.observation_count == taken.size
  claim has_each_day(result.days, month)
  claim every day in result.days { is_day_of(day, log, max_min, station) }

  // Winds
  claim counts_each_wind(result.wind_table.counts, taken, calm_below)
  claim are_time_shares_of(result.wind_table.time, result.days, station.complete_month)
  claim (result.resultant is :withheld(_)) == lacks_winds(result.days, station.complete_month)

  // Must hold: the prevailing wind is never `none` if one of its days had a half-read wind.
  claim is_none_only_without_half_read(result.days, result.wind_table, log, calm_below) by {
    half_read_winds_leave_a_sector(result, log, max_min, station)
  }

  // Must hold: a mean speed never rests on calms alone if the day had a direction without a speed.
  claim every day in result.days {
    if has_only_calms_for_wind(day.date, log, calm_below) { day.speed is none }
  } by {
    calms_alone_give_no_speed(day, log, max_min, station)
  }

  // Monthly means
  claim has_each_mean(result.means) and are_mean_rows_of(result.means, month, result.days, station)

  // Extremes
  claim has_each_kind(result.extremes)
  claim are_extreme_rows_of(result.extremes, taken, interval, max_min, result.days, station)

  // Must hold: no day's maximum or minimum goes beyond the month's.
  claim are_within_extremes(result.days, result.extremes) by {
    days_are_within_extremes(result.days, result.extremes, month, log, max_min, station)
  }

  // Records
  claim are_record_rows_of(result.records, month, result.means, result.extremes, past_records)

  // Must hold: wherever a highest gust is given, none of the month's winds or gusts is above it.
  claim gust_tops_all_winds(result.extremes, result.records, taken) by {
    no_wind_is_above_the_gust(result, taken, interval, max_min, station, past_records)
  }

  // Must hold: a mean that's withheld sets no record.
  claim no_withheld_mean_competes(result.records, result.days, station.complete_month) by {
    withheld_mean_has_no_record_row(result, station, past_records)
  }

  // Outages
  claim are_listed(result.outages, outages, interval, max_min.periods, slack)

  // Must hold: no outage costs one of the month's own periods a reading without being listed.
  claim lists_voiding(result.outages, outages, interval, max_min.periods, slack)

  whole_month = Interval(month.first_day(), month.last_day())
  in_month = observed_in(log, whole_month)
  days = summarize_days(month, log, in_month, max_min, station)
  means = mean_rows(month, days, station)
  month_extremes = extreme_rows(in_month, whole_month, max_min, days, station)
  Summary {
    month,
    observation_count: in_month.size,
    days,
    wind_table: tabulate_winds(in_month, days, station),
    resultant: month_resultant(days, station),
    means,
    extremes: month_extremes,
    records: record_rows(month, means, month_extremes, past_records),
    outages: listed_outages(outages, whole_month, max_min.periods, station.max_min_slack_minutes),
  }
}
