// The options and exit codes, and the helpers with which any test can run the real main on a
// simulated machine.
import server/scenarios { CommandResult, read_file, run_command, start_command }
import ./samples { equator }

// The machine starts with one file, equator.json.
pub fn with_tool(scene: fn()) {
  scenarios.run(main, autostart: false, files: [("equator.json", equator)], scene)
}

pub fn expect_printed(arguments: Str, input: [u8], stdout: Str) {
  with_tool(() => {
    expect run_command(arguments, input: input) == CommandResult { stdout }
  })
}

pub fn failure(exit_code: u8, message: Str) -> CommandResult {
  CommandResult { exit_code, stderr: "sunpaths: {message}\n" }
}

pub fn expect_refused(arguments: Str, input: [u8], message: Str) {
  with_tool(() => {
    expect run_command(arguments, input: input) == failure(1, message)
  })
}

test "a season that isn't months exits with 2, and names the option" with scenarios {
  season = each("evergreen", "never", "", "summer", "Apr-", "4-9", "Apr,,May")
  format = each("", "--days", "--report")
  with_tool(() => {
    result = run_command("equator.json {format} --season={season}")
    expect (result.exit_code, result.stdout) == (2, "")
    expect result.stderr.contains(`--season must be months such as "Oct-Mar" or "Jan, Jun-Aug"`)
  })
}

test "a report can't be asked for with --days" with scenarios {
  with_tool(() => {
    refused = run_command("equator.json --report --days -o result")
    expect (refused.exit_code, refused.stdout) == (2, "")
    expect refused.stderr.contains("--report can't be used with --days")
    expect read_file("result") is none
  })
}

test "a file that can't be read exits with 2" with scenarios {
  with_tool(() => {
    expect run_command("x") == failure(2, `"x": no such file or folder`)
  })
}

test "a bad garden exits with 1, says where it's wrong and saves nothing" with scenarios {
  with_tool(() => {
    expect run_command("- -o result", input: equator.replace("Dec-Feb", "wet season")) == failure(
      1,
      `obstacle 2 (Teak): leaves must be months such as "May-Oct", or "evergreen", or "never"`,
    )
    expect run_command("- -o result", input: equator.replace(`"height": 2`, `"height": -2`))
      == failure(1, "line 3: obstacle 2 (Teak): height must be from 0.001 m to 40,000 km")
    expect read_file("result") is none
  })
}

test "a reader that goes away ends the tool with 141" with scenarios {
  with_tool(() => {
    process = start_command("equator.json")
    process.close_output()
    expect process.wait_for_exit(1m) == 141
  })
}
