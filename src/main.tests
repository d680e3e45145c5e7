// These tests run the real main on a simulated machine.
import tasks
import server/scenarios { CommandResult, read_file, run_command, start_command }
import ./reading { words_in }

const london: [u8] = embed "../examples/london.json"

// A spot on the equator, with a wall that hides the east and a tree that hides the rest of the sky.
const equator = """
  \{"latitude": 0, "obstacles": [
    \{"type": "wall", "name": "Cliff", "from": [1, -1e6], "to": [1, 1e6], "height": 1e6},
    \{"type": "tree", "name": "Teak", "at": [0, 0], "height": 2, "spread": 1e6, "crown_base": 0,
     "leaves": "Dec-Feb"}]}
  """

fn with_tool(scene: fn()) {
  scenarios.run(main, autostart: false, files: [("equator.json", equator)], scene)
}

fn failure(exit_code: u8, message: Str) -> CommandResult {
  CommandResult { exit_code, stderr: "sunpaths: {message}\n" }
}

test "the table has a row for each day, and follows the leaves" with scenarios {
  with_tool(() => {
    rows = run_command("equator.json --days").stdout.lines()
    expect rows.size == 366
    expect rows[0] == "month,day,daylight,sunny,dappled,shaded"
    expect rows[59] == "Feb,28,720,0,0,720"
    expect rows[60] == "Mar,1,720,0,360,360"
    expect rows[334] == "Nov,30,720,0,360,360"
    expect rows[335] == "Dec,1,720,0,0,720"
  })
}

test "the picture totals each month, and names the biggest taker" with scenarios {
  with_tool(() => {
    words = words_in(run_command("equator.json").stdout).join("|")
    expect words.contains("|Feb|0:00|0:00|0:00|336:00|336:00|Mar|0:00|0:00|186:00|186:00|372:00|")
    expect words.contains(
      "|Year|0:00|0:00|1,650:00|2,730:00|4,380:00|Teak takes away the most light|"
    )

    // Teak alone hides every afternoon. Removing Cliff only turns bare months' mornings to dappled.
    expect words.contains("|2|Teak|1,365:00|2,190:00|540:00|1|Cliff|825:00|0:00|1,650:00|")
  })
}

test "it reads standard input, and saves what it would have printed" with scenarios {
  with_tool(() => {
    expect run_command("- -o result", input: equator) == CommandResult {}
    expect read_file("result") == run_command("equator.json").stdout
    expect (read_file("result") else "").starts_with("<svg ")
  })
}

test "a bad garden exits with 1, says where it's wrong and saves nothing" with scenarios {
  with_tool(() => {
    expect run_command("- -o result", input: equator.replace("Dec-Feb", "wet season")) == failure(
      1,
      `obstacle 2 (Teak): leaves must be months such as "May-Oct", or "evergreen", or "never"`,
    )
    expect run_command("- -o result", input: equator.replace(`"height": 2`, `"height": -2`))
      == failure(1, `line 3: "obstacles[1].height": must be from 0.001 m to 40,000 km`)
    expect read_file("result") is none
  })
}

test "a file that can't be read or written is reported, and the garden is never overwritten"
    with scenarios {
  with_tool(() => {
    expect run_command("x") == failure(2, `"x": no such file or folder`)
    expect run_command("equator.json -o x/y") == failure(3, `"x/y": no such file or folder`)
    expect run_command("equator.json -o ./equator.json")
      == failure(3, "--out is the garden file itself, or a copy of it")
    expect read_file("equator.json") == equator
  })
}

test "a garden that comes by standard input isn't overwritten either" with scenarios {
  with_tool(() => {
    result = run_command("- -o equator.json", input: equator)
    expect read_file("equator.json") == equator
    expect result.exit_code == 3
  })
}

// Changes one byte of a valid garden, or truncates it there.
test "a damaged garden is read or refused, with no panic or hang" (position: u16, new_byte: u8?) {
  var input = copy london
  index = Int(position) % input.size
  if new_byte is some(byte) { input[index] = byte } else { input.truncate(index) }
  _ = tasks.isolated(
    limits: tasks.Limits { cpu: :total(1s), memory: 1 << 28 },
    () => garden.read(input).obstacles.size catch _ { 0 },
  )
}

test "a reader that goes away ends the tool with 141" with scenarios {
  with_tool(() => {
    process = start_command("equator.json")
    process.close_output()
    expect process.wait_for_exit(1m) == 141
  })
}

test "the most extreme sizes still make a picture of real numbers" with scenarios {
  (height, base) = each(("0.001", "0.0009999999999999998"), ("4e7", "0"))
  spread = each("0.001", "4e7")
  input = """
    \{"latitude": -90, "spot": [4e7, 4e7], "obstacles": [
      \{"type": "wall", "name": "A", "from": [-4e7, 39999999.998], "to": [4e7, 39999999.998], "height": {height}},
      \{"type": "building", "name": "B", "corners": [[1, 1], [1, 1], [1, 1]], "height": {height}},
      \{"type": "tree", "name": "C", "at": {each("[4e7, 4e7]", "[-4e7, -4e7]")}, "height": {height},
       "crown_base": {base}, "spread": {spread}, "leaves": "never"}]}
    """

  with_tool(() => {
    picture = run_command("-", input: input).stdout.lower_ascii()
    expect picture.ends_with("</svg>\n")
    expect not picture.contains("nan") and not picture.contains("inf")
  })
}
