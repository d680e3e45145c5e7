// What -o saves, and that it never replaces a garden. encoding.tests has the files that count as
// gardens.
import server/scenarios { CommandResult, read_file, run_command, write_file }
import ./main { failure, with_tool }
import ./samples { equator }

test "it reads standard input, and saves what it would have printed" with scenarios {
  with_tool(() => {
    expect run_command("- -o result", input: equator) == CommandResult {}
    expect read_file("result") == run_command("equator.json").stdout
    expect (read_file("result") else "").starts_with("<svg ")
  })
}

test "a report can be saved" with scenarios {
  with_tool(() => {
    expect run_command("equator.json --report -o result") == CommandResult {}
    expect read_file("result") == run_command("equator.json --report --season Jan-Dec").stdout
  })
}

test "a report replaces an earlier one" with scenarios {
  with_tool(() => {
    write_file("lawn.json", "\{\"name\": \"Lawn\", \"latitude\": 40}\n")
    write_file("report.txt", "An earlier report\n")
    command = "lawn.json --report --season Jun"
    expect run_command("{command} -o report.txt") == CommandResult {}
    expect read_file("report.txt") == run_command(command).stdout
  })
}

test "a file that can't be written exits with 3" with scenarios {
  with_tool(() => {
    expect run_command("equator.json -o x/y") == failure(3, `"x/y": no such file or folder`)
  })
}

const conifer_bed = """

  \{
    "name": "Bed behind a conifer hedge",
    "latitude": 51.5,
    "obstacles": [
      \{"type": "building", "name": "Garage", "corners": [[4, -2], [8, -2], [8, 4], [4, 4]], "height": 3},
      \{"type": "tree", "name": "Hedge", "at": [-4, -4], "height": 8, "spread": 3, "crown_base": 0, "leaves": "evergreen"},
      \{"type": "tree", "name": "Hedge", "at": [-3, -4], "height": 8, "spread": 3, "crown_base": 0, "leaves": "evergreen"},
      \{"type": "tree", "name": "Hedge", "at": [-2, -4], "height": 8, "spread": 3, "crown_base": 0, "leaves": "evergreen"},
      \{"type": "tree", "name": "Hedge", "at": [-1, -4], "height": 8, "spread": 3, "crown_base": 0, "leaves": "evergreen"},
      \{"type": "tree", "name": "Hedge", "at": [0, -4], "height": 8, "spread": 3, "crown_base": 0, "leaves": "evergreen"},
      \{"type": "tree", "name": "Hedge", "at": [1, -4], "height": 8, "spread": 3, "crown_base": 0, "leaves": "evergreen"},
      \{"type": "tree", "name": "Hedge", "at": [2, -4], "height": 8, "spread": 3, "crown_base": 0, "leaves": "evergreen"},
      \{"type": "tree", "name": "Hedge", "at": [3, -4], "height": 8, "spread": 3, "crown_base": 0, "leaves": "evergreen"}
    ]
  }

  """

test "a garden is never overwritten, whichever garden was read, and can still be used"
    with scenarios {
  report = """
    Bed behind a conifer hedge
    Season: part sun, 4:32 a day, 3:20 after noon
    Apr: part shade, 3:17 a day, 2:36 after noon
      sunny 08:37-09:14 15:10-18:51
    May: part sun, 5:12 a day, 3:50 after noon
      sunny 08:17-09:39 14:42-19:42
    Jun: full sun, 6:29 a day, 4:34 after noon
      sunny 08:00-09:58 14:18-20:11
    Jul: part sun, 5:50 a day, 4:11 after noon
      sunny 08:08-09:49 14:30-19:59
    Aug: part shade, 3:53 a day, 3:03 after noon
      sunny 08:35-09:24 14:59-19:13
    Sep: part shade, 2:28 a day, 1:44 after noon
      sunny 08:18-09:01 15:24-18:15
    Without Hedge (2), 8 pieces: full sun, 9:52 a day, 6:11 after noon
    Without Garage (1): full sun, 7:02 a day, 3:20 after noon

    """

  (read_from, input, out) = each<(Text, Text, Text)>(
    ("g.json", "", "./g.json"),
    ("-", conifer_bed, "g.json"),
    ("other.json", "", "g.json"),
    ("-", conifer_bed.replace("51.5", "40"), "g.json"),
  )

  with_tool(() => {
    write_file("other.json", `{"name": "Lawn", "latitude": 40}`)
    write_file("g.json", conifer_bed)
    expect run_command("{read_from} -o {out}", input: input)
      == failure(3, "\"{out}\" looks like a garden, so it wasn't replaced")
    expect read_file("g.json") == conifer_bed
    expect run_command("g.json --report --by-name --season Apr-Sep")
      == CommandResult { stdout: report }
  })
}
