// The monthly means, and their departures from normal.
part of summary

pub table Mean  | title: Str {
  temperature   | "Temperature (C)"
  daily_maximum | "Daily maximum (C)"
  daily_minimum | "Daily minimum (C)"
  pressure      | "Pressure (hPa)"
  wind_speed    | "Wind speed (kt)"
}

fn Day.value(self, mean: Mean) -> Value? {
  match mean {
    :temperature => @temperature
    :daily_maximum => @maximum.value
    :daily_minimum => @minimum.value
    :pressure => @pressure
    :wind_speed => @speed
  }
}

table normal_of(normals: Normals, mean: Mean) -> Value? {
  _ | :temperature   => normals.temperature_c
  _ | :daily_maximum => normals.daily_maximum_c
  _ | :daily_minimum => normals.daily_minimum_c
  _ | :pressure      => normals.pressure_hpa
  _ | :wind_speed    => normals.wind_kt
}

pub data MeanRow { mean: Mean, figure: Figure<Value>, gaps: Gaps, normal: Value? }

pub fn MeanRow.departure(self) -> Tenths? {
  claim (result is none) == (@figure is :withheld(_) or @normal is none)
  claim if result is some(departure) {
    @figure is :given(value) and @normal is some(normal) and normal + departure == value
  }

  value = try @figure.value()
  normal = try @normal
  value - normal
}

fn mean_row(mean: Mean, days: [Day], rule: MonthRule, normals: Normals) -> MeanRow {
  claim result.mean == mean and is_mean_row_of(result, days, rule, normals)

  values = days.map(day => day.value(mean))
  MeanRow {
    mean,
    figure: monthly.mean(values, rule),
    gaps: monthly.gaps(monthly.missing_days(values)),
    normal: normal_of(normals, mean),
  }
}

fn mean_rows(month: time.YearMonth, days: [Day], station: Station) -> List<MeanRow> {
  claim has_each_mean(result) and are_mean_rows_of(result, month, days, station)

  normals = station.normals_for(month.month)
  Mean.all.map(mean => mean_row(mean, days, station.complete_month, normals))
}
