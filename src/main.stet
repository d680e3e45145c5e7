import cli
import io
import json
import scan
import system
import ./garden { BadObstacle, Garden }
import ./page
import ./year

// Draws the sun's paths over one spot in a garden, as SVG.
data Options {
  garden: cli.FileOrDash,  // the garden, as JSON, or - for standard input
  out: cli.File?,          // where to save the result, instead of printing it
  days: Bool,              // list each day's minutes as CSV, instead of drawing
}

Options is cli.Cli { garden as "GARDEN", out as "-o --out" }

// Each holds the message for the user.
type Failure = bad_garden(Text) | read_failed(Text) | write_failed(Text)

fn read_garden(file: cli.FileOrDash) -> Garden {
  source = io.reader_or_stdin(file.path()).read_all() catch e { fail Failure.read_failed("{e}") }
  garden.read(source) catch e {
    fail Failure.bad_garden(match e {
      BadObstacle(bad) => "obstacle {bad.number} ({bad.name}): {bad.problem.message}"
      json.Error(error) => describe(error, source)
    })
  }
}

fn describe(error: json.Error, source: [u8]) -> Text {
  offset = error.offset else return "{error}"
  "line {scan.position(source.utf8_lossy(), offset).line}: {error}"
}

fn overwrites_garden(options: Options) -> Bool {
  options.garden.path() is some(input)
    and options.out is some(out)
    and io.is_same_file(input, out.path())
}

fn run(options: Options) {
  plan = read_garden(options.garden)
  if overwrites_garden(options) catch e { fail Failure.write_failed("{e}") } {
    fail Failure.write_failed("--out is the garden file itself")
  }

  found = year.survey_year(plan)
  output = if options.days { found.daily_table() } else { page.draw(plan, found) }
  io.save_or_print(options.out?.path(), add => add(output)) catch e {
    fail Failure.write_failed("{e}")
  }
}

fn report(exit_code: u8, message: Str) -> u8 {
  io.report(exit_code, "sunpaths: {system.unquoted_line(message)}")
}

fn main() -> u8 {
  options = cli.read<Options>("sunpaths") catch e { return cli.report(e) }
  run(options) catch failure {
    return match failure {
      :bad_garden(message) => report(1, message)
      :read_failed(message) => report(2, message)
      :write_failed(message) => report(3, message)
    }
  }

  0
}
