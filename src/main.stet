import cli
import io
import system
import ./calendar { Season, whole_year }
import ./encoding { byte_order_mark, max_char_bytes }
import ./garden { Garden }
import ./garden_file
import ./mistakes
import ./page
import ./report
import ./year

// A file is only replaced if the last look at it found no garden, and nothing else changes a file.
claim before io.save_or_print(out, _) {
  if out is some(path) { last looks_like_garden(path) returned false }
}

claim never uses files except [files.read, io.save_or_print]

// Draws the sun's paths over one spot in a garden, as SVG.
data Options {
  garden: cli.FileOrDash,  // the garden, as JSON, or - for standard input
  out: cli.File?,          // where to save the result, instead of printing it
  days: Bool,              // list each day's minutes as CSV, instead of drawing
  season: Season?,         // the months that matter, such as Apr-Sep or "Jan, Jun-Aug"
  report: Bool,            // rate the light for growing as text, instead of drawing
  by_name: Bool,           // list obstacles that share a name as one, with their light combined
} where not (report and days), "--report can't be used with --days"

Options is cli.Cli {
  garden as "GARDEN", out as "-o --out", season as "--season MONTHS"
}

// Each holds the message for the user.
type Failure = bad_garden(Text) | read_failed(Text) | write_failed(Text)

fn read_source(file: cli.FileOrDash) -> List<u8> {
  io.reader_or_stdin(file.path()).read_all() catch e { fail Failure.read_failed("{e}") }
}

fn read_garden(source: [u8]) -> Garden {
  garden_file.read(source) catch mistake {
    fail Failure.bad_garden(mistakes.describe(mistake, source))
  }
}

// Whether it's an ordinary file that begins with a brace, after any white space or byte-order mark.
// A garden in UTF-16 can't be read, but it's still somebody's survey.
fn looks_like_garden(path: Path) -> Bool {
  // Reading a pipe or a terminal would wait, and take what's meant for someone else.
  if not (io.stat(path) is some(stat) and stat.kind is :file and stat.size > 0) { return false }

  var file = io.reader(path)
  _ = file.fill(max_char_bytes)
  saved_as = encoding.detect(file.buffered())
  while saved_as.first_char(file.buffered()) is some((next, size)) {
    if not next.is_space() and next != byte_order_mark { return next == '{' }
    file.skip(size)
    _ = file.fill(max_char_bytes)
  }

  false
}

fn refuse_garden(out: Path) {
  if looks_like_garden(out) catch e { fail Failure.write_failed("{e}") } {
    fail Failure.write_failed("\"{out.display()}\" looks like a garden, so it wasn't replaced")
  }
}

fn run(options: Options) {
  var plan = read_garden(read_source(options.garden))
  if options.by_name { plan = plan.by_name() }
  out = options.out?.path()
  if out is some(path) { refuse_garden(path) }

  output = if options.report {
    report.write(plan, options.season else whole_year)
  } else if options.days {
    year.survey_year(plan).daily_table(options.season else whole_year)
  } else {
    page.draw(plan, year.survey_year(plan), options.season)
  }

  // The work can take minutes, and a garden may have been saved there meanwhile.
  if out is some(path) { refuse_garden(path) }
  io.save_or_print(out, add => add(output)) catch e { fail Failure.write_failed("{e}") }
}

fn complain(exit_code: u8, message: Str) -> u8 {
  io.report(exit_code, "sunpaths: {system.unquoted_line(message)}")
}

fn main() -> u8 {
  options = cli.read<Options>("sunpaths") catch e { return cli.report(e) }
  run(options) catch failure {
    return match failure {
      :bad_garden(message) => complain(1, message)
      :read_failed(message) => complain(2, message)
      :write_failed(message) => complain(3, message)
    }
  }

  0
}
