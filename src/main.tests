// These tests run the real main on a simulated machine.
import tasks
import server/scenarios { CommandResult, read_file, run_command, start_command }
import ./samples { equator, hobart, london }
import ./svg_words { words_in }

pub fn with_tool(scene: fn()) {
  scenarios.run(main, autostart: false, files: [("equator.json", equator)], scene)
}

pub fn expect_printed(arguments: Str, input: [u8], stdout: Str) {
  with_tool(() => {
    expect run_command(arguments, input: input) == CommandResult { stdout }
  })
}

pub fn failure(exit_code: u8, message: Str) -> CommandResult {
  CommandResult { exit_code, stderr: "sunpaths: {message}\n" }
}

pub fn expect_refused(arguments: Str, input: [u8], message: Str) {
  with_tool(() => {
    expect run_command(arguments, input: input) == failure(1, message)
  })
}

test "the table has a row for each day, and follows the leaves" with scenarios {
  with_tool(() => {
    rows = run_command("equator.json --days").stdout.lines()
    expect rows.size == 366
    expect rows[0] == "month,day,daylight,sunny,dappled,shaded"
    expect rows[59] == "Feb,28,720,0,0,720"
    expect rows[60] == "Mar,1,720,0,360,360"
    expect rows[334] == "Nov,30,720,0,360,360"
    expect rows[335] == "Dec,1,720,0,0,720"
  })
}

test "a season lists only its months, in the order written and once each" with scenarios {
  with_tool(() => {
    year = run_command("equator.json --days").stdout.lines()
    rows = run_command("equator.json --days --season Mar,Dec-Jan,Mar").stdout.lines()
    expect rows == year[..1] + year[60..91] + year[335..] + year[1..32]
  })
}

test "a season that isn't months exits with 2, and names the option" with scenarios {
  season = each("evergreen", "never", "", "summer", "Apr-", "4-9", "Apr,,May")
  format = each("", "--days", "--report")
  with_tool(() => {
    result = run_command("equator.json {format} --season={season}")
    expect (result.exit_code, result.stdout) == (2, "")
    expect result.stderr.contains(`--season must be months such as "Oct-Mar" or "Jan, Jun-Aug"`)
  })
}

test "the picture totals each month, and names the biggest taker" with scenarios {
  with_tool(() => {
    words = words_in(run_command("equator.json").stdout).join("|")
    expect words.contains("|Feb|0:00|0:00|0:00|336:00|336:00|Mar|0:00|0:00|186:00|186:00|372:00|")
    expect words.contains(
      "|Year|0:00|0:00|1,650:00|2,730:00|4,380:00|Teak takes away the most light|"
    )

    // Teak alone hides every afternoon. Removing Cliff only turns bare months' mornings to dappled.
    expect words.contains("|2|Teak|1,365:00|2,190:00|540:00|1|Cliff|825:00|0:00|1,650:00|")
  })
}

test "from April to September, London has full sun, and Brick wall takes the most" with scenarios {
  with_tool(() => {
    words = words_in(run_command("- --season Apr-Sep", input: london).stdout).join("|")
    expect words.contains(
      "|Season: Apr-Sep|Growing light, with the sun at least 10° high: full sun, 7:30 a day, 3:26 after noon|"
    )
    expect words.contains("|4,406:18|Brick wall takes away the most light in the season|")
    expect words.contains("|Less shade|4|Brick wall|359:26|359:26|359:26|3|West fence|283:41|")
  })
}

test "a report can't be asked for with --days" with scenarios {
  with_tool(() => {
    refused = run_command("equator.json --report --days -o result")
    expect (refused.exit_code, refused.stdout) == (2, "")
    expect refused.stderr.contains("--report can't be used with --days")
    expect read_file("result") is none
  })
}

test "a file that can't be read exits with 2" with scenarios {
  with_tool(() => {
    expect run_command("x") == failure(2, `"x": no such file or folder`)
  })
}

test "a bad garden exits with 1, says where it's wrong and saves nothing" with scenarios {
  with_tool(() => {
    expect run_command("- -o result", input: equator.replace("Dec-Feb", "wet season")) == failure(
      1,
      `obstacle 2 (Teak): leaves must be months such as "May-Oct", or "evergreen", or "never"`,
    )
    expect run_command("- -o result", input: equator.replace(`"height": 2`, `"height": -2`))
      == failure(1, "line 3: obstacle 2 (Teak): height must be from 0.001 m to 40,000 km")
    expect read_file("result") is none
  })
}

// Changes one byte of a valid garden, or truncates it there.
test "a damaged garden is read or refused, with no panic or hang" (position: u16, new_byte: u8?) {
  var input = copy london
  index = Int(position) % input.size
  if new_byte is some(byte) { input[index] = byte } else { input.truncate(index) }
  _ = tasks.isolated(
    limits: tasks.Limits { cpu: :total(1s), memory: 1 << 28 },
    () => read_garden(input).obstacles.size catch _ { 0 },
  )
}

test "a reader that goes away ends the tool with 141" with scenarios {
  with_tool(() => {
    process = start_command("equator.json")
    process.close_output()
    expect process.wait_for_exit(1m) == 141
  })
}

test "the most extreme sizes still make a picture of real numbers" with scenarios {
  (height, base) = each(("0.001", "0.0005"), ("4e7", "39999999.9995"), ("4e7", "0"))
  spread = each("0.001", "4e7")
  input = """
    \{"latitude": -90, "spot": [4e7, 4e7], "obstacles": [
      \{"type": "wall", "name": "A", "from": [-4e7, 39999999.998], "to": [4e7, 39999999.998], "height": {height}},
      \{"type": "building", "name": "B", "corners": [[1, 1], [1, 1], [1, 1]], "height": {height}},
      \{"type": "tree", "name": "C", "at": {each("[4e7, 4e7]", "[-4e7, -4e7]")}, "height": {height},
       "crown_base": {base}, "spread": {spread}, "leaves": "never"}]}
    """

  with_tool(() => {
    picture = run_command("-", input: input).stdout.lower_ascii()
    expect picture.ends_with("</svg>\n")
    expect not picture.contains("nan") and not picture.contains("inf")
  })
}

test "a southern summer's days run over the new year" with scenarios {
  table = """
    month,day,daylight,sunny,dappled,shaded
    Dec,1,894,286,0,608
    Dec,2,896,288,0,608
    Dec,3,898,289,0,609
    Dec,4,898,289,0,609
    Dec,5,900,291,0,609
    Dec,6,902,292,0,610
    Dec,7,902,292,0,610
    Dec,8,904,292,0,612
    Dec,9,904,293,0,611
    Dec,10,906,294,0,612
    Dec,11,906,294,0,612
    Dec,12,906,294,0,612
    Dec,13,908,295,0,613
    Dec,14,908,296,0,612
    Dec,15,908,296,0,612
    Dec,16,908,296,0,612
    Dec,17,910,297,0,613
    Dec,18,910,297,0,613
    Dec,19,910,297,0,613
    Dec,20,910,297,0,613
    Dec,21,910,297,0,613
    Dec,22,910,297,0,613
    Dec,23,910,297,0,613
    Dec,24,910,297,0,613
    Dec,25,910,297,0,613
    Dec,26,910,297,0,613
    Dec,27,908,296,0,612
    Dec,28,908,296,0,612
    Dec,29,908,296,0,612
    Dec,30,908,295,0,613
    Dec,31,906,294,0,612
    Jan,1,906,294,0,612
    Jan,2,904,293,0,611
    Jan,3,904,293,0,611
    Jan,4,902,292,0,610
    Jan,5,902,292,0,610
    Jan,6,900,291,0,609
    Jan,7,900,291,0,609
    Jan,8,898,289,0,609
    Jan,9,896,288,0,608
    Jan,10,896,288,0,608
    Jan,11,894,286,0,608
    Jan,12,892,285,0,607
    Jan,13,892,284,0,608
    Jan,14,890,283,0,607
    Jan,15,888,282,0,606
    Jan,16,886,280,0,606
    Jan,17,884,280,0,604
    Jan,18,882,279,0,603
    Jan,19,880,278,0,602
    Jan,20,878,276,0,602
    Jan,21,876,275,0,601
    Jan,22,874,273,0,601
    Jan,23,872,272,0,600
    Jan,24,870,271,0,599
    Jan,25,868,270,0,598
    Jan,26,866,269,0,597
    Jan,27,864,268,0,596
    Jan,28,862,266,0,596
    Jan,29,860,265,0,595
    Jan,30,856,263,0,593
    Jan,31,854,262,0,592

    """

  expect_printed("- --days --season Dec-Jan", hobart, table)
}

test "London's report for April to September" with scenarios {
  expected = """
    The herb bed at Elm Row
    Season: full sun, 7:30 a day, 3:26 after noon
    Apr: full sun, 7:09 a day, 3:33 after noon
      sunny 07:04-07:36 09:00-12:27 14:38-16:44
      dappled 12:27-14:38
    May: full sun, 8:01 a day, 3:54 after noon
      sunny 06:19-07:42 09:18-13:19 13:43-16:25
    Jun: full sun, 8:57 a day, 4:18 after noon
      sunny 03:49-03:53 05:54-07:53 09:18-16:18
    Jul: full sun, 8:38 a day, 4:16 after noon
      sunny 06:04-07:48 09:19-16:20
    Aug: full sun, 6:36 a day, 2:54 after noon
      sunny 06:44-07:36 09:10-12:40 14:24-16:39
    Sep: part sun, 5:36 a day, 1:41 after noon
      sunny 07:36-07:59 08:18-12:17 14:50-16:13
    Without Birch (6): full sun, 8:49 a day, 3:26 after noon
    Without Oak (5): full sun, 8:29 a day, 4:25 after noon
    Without Brick wall (4): full sun, 8:19 a day, 3:26 after noon
    Without Holly (7): full sun, 8:14 a day, 4:10 after noon
    Without West fence (3): full sun, 8:01 a day, 3:57 after noon
    Without House (1): full sun, 7:30 a day, 3:26 after noon
    Without Studio (2): full sun, 7:30 a day, 3:26 after noon

    """

  expect_printed("- --report --season Apr-Sep", london, expected)
}

test "a report gives names whole, and a repeated month once" with scenarios {
  expected = """
    Hobart border
    Season: part sun, 4:08 a day, 1:11 after noon
    Oct: part sun, 5:29 a day, 1:36 after noon
      sunny 05:28-08:30 13:33-14:22
      dappled 08:30-13:33
    Nov: part shade, 3:30 a day, 0:58 after noon
      sunny 04:47-08:17 13:44-14:43
    Dec: part shade, 3:52 a day, 1:07 after noon
      sunny 04:26-08:14 13:46-14:54
    Jan: part shade, 3:40 a day, 1:02 after noon
      sunny 04:36-08:15 13:46-14:49
    Without Walnut by the gate, the one that the neighbours own (2): full sun, 8:53 a day, 2:41 after noon
    Without House (1): full sun, 7:38 a day, 4:41 after noon

    """

  expect_printed("- --report --season Oct-Jan,Dec", hobart, expected)
}

test "just under six hours is part sun" with scenarios {
  input = """
    \{"name": "Alley", "latitude": 45, "obstacles": [
      \{"type": "wall", "name": "East", "from": [3, -12], "to": [3, 12], "height": 3.36},
      \{"type": "wall", "name": "West", "from": [-3, -12], "to": [-3, 12], "height": 3.2}]}

    """

  expected = """
    Alley
    Season: part sun, 5:59 a day, 3:03 after noon
    May: part sun, 5:49 a day, 2:57 after noon
      sunny 09:09-14:58
    Jun: full sun, 6:10 a day, 3:08 after noon
      sunny 08:58-15:09
    Without East (1): full sun, 9:31 a day, 3:03 after noon
    Without West (2): full sun, 9:24 a day, 6:27 after noon

    """

  expect_printed("- --report --season May-Jun", input, expected)
}

test "exactly six hours is full sun" with scenarios {
  input = """
    \{"name": "Pole", "latitude": 90, "obstacles": [
      \{"type": "wall", "name": "East", "from": [5, -5], "to": [5, 5], "height": 9},
      \{"type": "wall", "name": "North", "from": [5, 5], "to": [-5, 5], "height": 9},
      \{"type": "wall", "name": "West", "from": [-5, 5], "to": [-5, 0], "height": 9},
      \{"type": "wall", "name": "South", "from": [0, -5], "to": [5, -5], "height": 9}]}

    """

  expected = """
    Pole
    Season: part shade, 2:57 a day, 2:57 after noon
    Jun: full sun, 6:00 a day, 6:00 after noon
      sunny 12:00-18:00
    Dec: low light, 0:00 a day, 0:00 after noon
    Without East (1): part sun, 5:54 a day, 2:57 after noon
    Without North (2): part sun, 5:54 a day, 4:25 after noon
    Without West (3): part sun, 4:25 a day, 4:25 after noon
    Without South (4): part sun, 4:25 a day, 2:57 after noon

    """

  expect_printed("- --report --season Jun,Dec", input, expected)
}

test "a report covers the year by default, with midnight sun and polar night" with scenarios {
  input = """
    \{"latitude": 69.6, "obstacles": [
      \{"type": "wall", "name": "Fence", "from": [-3, -2], "to": [3, -2], "height": 2},
      \{"type": "wall", "name": "Fence", "from": [-3, -2], "to": [3, -2], "height": 2},
      \{"type": "tree", "name": "Dead elm", "at": [5, -3], "height": 8, "spread": 6, "crown_base": 1,
       "leaves": "never"}]}

    """

  expected = """
    Sun paths
    Season: part shade, 3:37 a day, 2:04 after noon
    Jan: low light, 0:00 a day, 0:00 after noon
    Feb: low light, 0:00 a day, 0:00 after noon
    Mar: low light, 0:32 a day, 0:20 after noon
      sunny 06:22-08:19 15:41-17:38
    Apr: part sun, 4:12 a day, 2:26 after noon
      sunny 04:08-07:13 15:26-19:52
      dappled 07:13-08:34
    May: full sun, 8:35 a day, 4:52 after noon
      sunny 01:31-06:58 14:46-22:29
      dappled 06:58-09:14
    Jun: full sun, 12:22 a day, 7:03 after noon
      sunny 00:00-06:56 10:30-10:41 13:19-24:00
      dappled 06:56-10:30
    Jul: full sun, 10:19 a day, 5:53 after noon
      sunny 00:00-06:56 14:03-24:00
      dappled 06:56-09:57
    Aug: part sun, 5:35 a day, 3:11 after noon
      sunny 03:12-07:05 15:21-20:48
      dappled 07:05-08:39
    Sep: low light, 1:34 a day, 0:57 after noon
      sunny 05:29-07:37 15:35-18:31
      dappled 07:37-08:25
    Oct: low light, 0:00 a day, 0:00 after noon
      sunny 07:36-08:11 15:49-16:24
    Nov: low light, 0:00 a day, 0:00 after noon
    Dec: low light, 0:00 a day, 0:00 after noon
    Without Dead elm (3): part sun, 4:08 a day, 2:04 after noon
    Without Fence (1): part shade, 3:37 a day, 2:04 after noon
    Without Fence (2): part shade, 3:37 a day, 2:04 after noon

    """

  expect_printed("- --report", input, expected)
}
