{
  "name": "Petrel Point",
  "complete_day": { "min_readings": 4, "max_gap_minutes": 480 },
  "complete_month": { "max_missing_days": 5, "max_missing_in_a_row": 3 },
  "calm_below_kt": 1,
  "blizzard": {
    "min_wind_kt": 34,
    "max_visibility_m": 100,
    "max_temperature_c": 0,
    "min_minutes": 60,
    "max_gap_minutes": 180
  },
  "max_min_slack_minutes": 540,
  "normals": [
    {
      "month": 7,
      "temperature_c": -23.4,
      "daily_maximum_c": -21.0,
      "daily_minimum_c": -26.1,
      "pressure_hpa": 986.2,
      "wind_kt": 13.5
    }
  ]
}
