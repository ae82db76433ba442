// The command: it reads the files, and prints the summary.
import cli
import io
import system
import time
import ./max_min { MaxMin }
import ./observations
import ./outages
import ./records
import ./report
import ./sheet { Mistake }
import ./station
import ./summary

// Prints a station's climate summary for one month, such as 2026-07.
data Options {
  month: time.YearMonth,
  station: cli.File,       // the station's rules (JSON)
  observations: cli.File,  // the timed readings (CSV)
  max_min: cli.File?,      // the maximum and minimum thermometers (CSV)
  outages: cli.File?,      // when instruments were out (CSV)
  records: cli.File?,      // past records (CSV)
}

Options is cli.Cli {
  month as "MONTH"
  station as "--station FILE"
  observations as "--observations FILE"
  max_min as "--max-min FILE"
  outages as "--outages FILE"
  records as "--records FILE"
}

type Failure = bad_input(Text) | read_failed(Text) | write_failed(Text)

fn load<T: Owned>(file: cli.File, parse: fn(Str) -> T fails Mistake) -> T {
  bytes = io.read(file.path()) catch e { fail Failure.read_failed("{e.unquoted()}") }
  text = bytes.utf8() else fail Failure.bad_input("{file}: the file isn't UTF-8 text")
  parse(text) catch e { fail Failure.bad_input("{file}: {e.message}") }
}

fn run(options: Options) {
  station = load(options.station, station.parse)
  outages = if options.outages is some(file) { load(file, outages.parse) } else { [] }
  log = load(options.observations, text => observations.parse(text, outages, station.calm_below_kt))
  max_min = if options.max_min is some(file) {
    load(file, text => max_min.parse(text, outages))
  } else {
    MaxMin {}
  }

  past_records = if options.records is some(file) { load(file, records.parse) } else { [] }
  figures = summary.summarize(options.month, station, log, max_min, outages, past_records)
  printed = report.text(station, figures, has_max_min: options.max_min is not none)
  io.with_stdout(add => add(printed)) catch e {
    fail Failure.write_failed("the summary is incomplete: {e}")
  }
}

fn report_error(exit_code: u8, message: Str) -> u8 {
  io.report(exit_code, "weather-summary: {system.unquoted_line(message)}")
}

fn main() -> u8 {
  options = cli.read<Options>("weather-summary", reject_repeats: true) catch e {
    return cli.report(e)
  }

  run(options) catch failure {
    return match failure {
      :bad_input(message) => report_error(1, message)
      :read_failed(message) => report_error(2, message)
      :write_failed(message) => report_error(3, message)
    }
  }

  0
}
