// How the month is compared with past records.
import server/scenarios
import ../main { summary_of, with_tool }
import ./inputs { july, july_records, steady_july, write_log, write_records }

test "new records and ties are told apart" with scenarios {
  with_tool(() => {
    write_records(july_records)
    expect summary_of(july).text.contains("""
      RECORDS FOR JULY
      Highest temperature (C)  -20.0  NEW RECORD: beats -20.1 in 1990
      Lowest temperature (C)   -23.0  TIE: equals -23.0 in 1991
      Highest pressure (hPa)   990.0  no earlier record was given
      Lowest pressure (hPa)    990.0  no earlier record was given
      Highest wind (kt)         12.0  the record is 80.0 in 1992
      Warmest month (C)        -21.5  no earlier record was given
      Coldest month (C)        -21.5  NEW RECORD: beats -21.4 in 1993
      """)
  })
}

test "a withheld mean sets no record, though a reading in that month can" with scenarios {
  with_tool(() => {
    write_records(july_records)
    write_log([steady_july(indoors: [10, 11, 12, 13])])
    text = summary_of(july).text
    expect text.contains("NEW RECORD: beats -20.1") and not text.contains("Coldest month")
  })
}
