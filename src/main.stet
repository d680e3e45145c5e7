import cli
import io
import json
import scan
import system
import ./calendar { Season, whole_year }
import ./garden { BadObstacle, Garden }
import ./page
import ./report
import ./year

// Draws the sun's paths over one spot in a garden, as SVG.
data Options {
  garden: cli.FileOrDash,  // the garden, as JSON, or - for standard input
  out: cli.File?,          // where to save the result, instead of printing it
  days: Bool,              // list each day's minutes as CSV, instead of drawing
  season: Season?,         // the months that matter, such as Apr-Sep or "Jan, Jun-Aug"
  report: Bool,            // rate the light for growing as text, instead of drawing
  by_name: Bool,           // list obstacles that share a name as one, with their light combined
} where not (report and days), "--report can't be used with --days"

Options is cli.Cli {
  garden as "GARDEN", out as "-o --out", season as "--season MONTHS"
}

// Each holds the message for the user.
type Failure = bad_garden(Text) | read_failed(Text) | write_failed(Text)

fn read_source(file: cli.FileOrDash) -> List<u8> {
  io.reader_or_stdin(file.path()).read_all() catch e { fail Failure.read_failed("{e}") }
}

fn read_garden(source: [u8]) -> Garden {
  garden.read(source) catch e {
    fail Failure.bad_garden(match e {
      BadObstacle(bad) => "obstacle {bad.number} ({bad.name}): {bad.problem.message}"
      json.Error(error) => describe(error, source)
    })
  }
}

fn describe(error: json.Error, source: [u8]) -> Text {
  offset = error.offset else return "{error}"
  "line {scan.position(source.utf8_lossy(), offset).line}: {error}"
}

// A garden that's piped in has no path to compare, so its file is known by what it holds.
fn overwrites_garden(out: cli.File?, source: [u8]) -> Bool {
  out is some(file)
    and io.stat(file.path()) is some(stat)
    and stat.kind is :file
    and stat.size == source.size
    and io.read(file.path()) == source
}

fn run(options: Options) {
  source = read_source(options.garden)
  var plan = read_garden(source)
  if options.by_name { plan = plan.by_name() }
  if overwrites_garden(options.out, source) catch e { fail Failure.write_failed("{e}") } {
    fail Failure.write_failed("--out is the garden file itself, or a copy of it")
  }

  output = if options.report {
    report.write(plan, options.season else whole_year)
  } else if options.days {
    year.survey_year(plan).daily_table(options.season else whole_year)
  } else {
    page.draw(plan, year.survey_year(plan), options.season)
  }

  io.save_or_print(options.out?.path(), add => add(output)) catch e {
    fail Failure.write_failed("{e}")
  }
}

fn complain(exit_code: u8, message: Str) -> u8 {
  io.report(exit_code, "sunpaths: {system.unquoted_line(message)}")
}

fn main() -> u8 {
  options = cli.read<Options>("sunpaths") catch e { return cli.report(e) }
  run(options) catch failure {
    return match failure {
      :bad_garden(message) => complain(1, message)
      :read_failed(message) => complain(2, message)
      :write_failed(message) => complain(3, message)
    }
  }

  0
}
