// What --by-name changes in each kind of output, and what it leaves alone.
import server/scenarios { CommandResult, run_command }
import ./main { expect_printed, expect_refused, with_tool }
import ./samples { hobart }
import ./svg_words { words_in }

const back_yard = """
  \{"name": "Back yard", "latitude": 52, "obstacles": [
    \{"type": "tree", "name": "Pear", "at": [0.5, -4], "height": 8, "spread": 4.4,
     "crown_base": 2, "leaves": "Apr-Oct"},
    \{"type": "wall", "name": "Fence", "from": [3, -6], "to": [3, 5], "height": 2},
    \{"type": "building", "name": "Shed", "corners": [[-2, 6], [1, 6], [1, 8], [-2, 8]],
     "height": 2.5},
    \{"type": "wall", "name": "Fence", "from": [-3, 5], "to": [-3, -6], "height": 2}]}
  """

test "by name, two runs of fence are one group, and the rest of the report is the same"
    with scenarios {
  light = """
    Back yard
    Season: part sun, 4:52 a day, 2:45 after noon
    Apr: part sun, 4:05 a day, 2:21 after noon
      sunny 08:34-10:17 13:05-15:26
    May: part sun, 5:20 a day, 2:59 after noon
      sunny 08:00-10:21 13:02-16:00
    Jun: full sun, 6:07 a day, 3:22 after noon
      sunny 07:41-10:28 12:55-16:19
    Jul: part sun, 5:43 a day, 3:10 after noon
      sunny 07:49-10:25 12:58-16:11
    Aug: part sun, 4:31 a day, 2:34 after noon
      sunny 08:19-10:17 13:05-15:41
    Sep: part shade, 3:25 a day, 2:02 after noon
      sunny 08:59-10:21 12:59-15:01

    """

  together = """
    Without Fence (2), 2 pieces: full sun, 9:45 a day, 5:11 after noon
    Without Pear (1): full sun, 7:31 a day, 3:45 after noon
    Without Shed (3): part sun, 4:52 a day, 2:45 after noon

    """

  apart = """
    Without Pear (1): full sun, 7:31 a day, 3:45 after noon
    Without Fence (2): full sun, 7:19 a day, 2:45 after noon
    Without Fence (4): full sun, 7:19 a day, 5:11 after noon
    Without Shed (3): part sun, 4:52 a day, 2:45 after noon

    """

  (option, listed) = each(("--by-name", together), ("", apart))
  expect_printed("- --report {option} --season Apr-Sep", back_yard, light + listed)
}

test "names match only if they're exactly the same" with scenarios {
  input = """
    \{"name": "Names", "latitude": -34, "obstacles": [
      \{"type": "wall", "name": "Fence", "from": [4, -4], "to": [4, 3], "height": 2},
      \{"type": "wall", "name": "fence", "from": [-4, -4], "to": [-4, 0], "height": 2.5},
      \{"type": "wall", "name": "Fence ", "from": [-4, 0.5], "to": [-4, 3], "height": 3},
      \{"type": "wall", "name": "Fence", "from": [-1, 2], "to": [1, 2], "height": 4}]}
    """

  expected = """
    Names
    Season: full sun, 6:54 a day, 3:20 after noon
    Dec: full sun, 9:17 a day, 4:24 after noon
      sunny 07:07-16:26
    Jun: part sun, 4:25 a day, 2:12 after noon
      sunny 08:03-10:18 13:42-15:57
    Without Fence (1), 2 pieces: full sun, 9:15 a day, 4:09 after noon
    Without fence (2): full sun, 7:49 a day, 4:15 after noon
    Without Fence  (3): full sun, 6:54 a day, 3:20 after noon

    """

  expect_printed("- --report --by-name --season Dec,Jun", input, expected)
}

test "a group's pieces may be of different types" with scenarios {
  input = """
    \{"name": "Terrace", "latitude": 41, "spot": [10, 10], "obstacles": [
      \{"type": "wall", "name": "Ours", "from": [7, 6], "to": [7, 13], "height": 1.5},
      \{"type": "building", "name": "Next door",
       "corners": [[15, 8], [21, 8], [21, 16], [15, 16]], "height": 6},
      \{"type": "tree", "name": "Next door", "at": [10, 4], "height": 9, "spread": 4,
       "leaves": "May-Oct"},
      \{"type": "wall", "name": "Next door", "from": [2, 2], "to": [2, 16], "height": 6},
      \{"type": "tree", "name": "Olive", "at": [14, 5], "height": 4, "spread": 2,
       "leaves": "evergreen"}]}
    """

  expected = """
    Terrace
    Season: full sun, 6:28 a day, 3:32 after noon
    Apr: full sun, 6:20 a day, 3:15 after noon
      sunny 08:45-11:36 12:24-15:25
      dappled 11:36-12:24
    May: full sun, 6:37 a day, 3:49 after noon
      sunny 09:15-15:50
    Without Next door (2), 3 pieces: full sun, 10:26 a day, 4:29 after noon
    Without Ours (1): full sun, 6:28 a day, 3:32 after noon
    Without Olive (5): full sun, 6:28 a day, 3:32 after noon

    """

  expect_printed("- --report --by-name --season Apr-May", input, expected)
}

test "each tree of a group keeps its own months in leaf" with scenarios {
  input = """
    \{"name": "Winter border", "latitude": 48, "obstacles": [
      \{"type": "tree", "name": "Birches", "at": [4, -7], "height": 7, "spread": 4,
       "crown_base": 1, "leaves": "May-Oct"},
      \{"type": "tree", "name": "Yew", "at": [0, -8], "height": 5, "spread": 2.4,
       "crown_base": 0, "leaves": "evergreen"},
      \{"type": "tree", "name": "Birches", "at": [-4, -7], "height": 7, "spread": 4,
       "crown_base": 1, "leaves": "Apr-Oct"}]}
    """

  expected = """
    Winter border
    Season: full sun, 8:30 a day, 4:14 after noon
    Feb: part sun, 5:28 a day, 2:44 after noon
      sunny 06:57-09:16 11:04-11:40 12:20-12:56 14:44-17:03
      dappled 09:16-11:04 12:56-14:44
    Mar: full sun, 8:24 a day, 4:12 after noon
      sunny 06:09-09:34 11:00-13:00 14:26-17:51
      dappled 09:34-11:00 13:00-14:26
    Apr: full sun, 11:26 a day, 5:42 after noon
      sunny 05:15-18:45
    Without Birches (1), 2 pieces: full sun, 9:32 a day, 4:46 after noon
    Without Yew (2): full sun, 8:41 a day, 4:20 after noon

    """

  expect_printed("- --report --by-name --season Feb-Apr", input, expected)
}

test "groups that tie go by number" with scenarios {
  input = """
    \{"name": "Pole", "latitude": 90, "obstacles": [
      \{"type": "wall", "name": "Gate", "from": [-5, 5], "to": [-5, 0], "height": 9},
      \{"type": "wall", "name": "East", "from": [5, -5], "to": [5, 5], "height": 9},
      \{"type": "wall", "name": "Gate", "from": [0, -5], "to": [5, -5], "height": 9},
      \{"type": "wall", "name": "North", "from": [5, 5], "to": [-5, 5], "height": 9}]}
    """

  expected = """
    Pole
    Season: full sun, 6:00 a day, 6:00 after noon
    Jun: full sun, 6:00 a day, 6:00 after noon
      sunny 12:00-18:00
    Without Gate (1), 2 pieces: full sun, 12:00 a day, 9:00 after noon
    Without East (2): full sun, 12:00 a day, 6:00 after noon
    Without North (4): full sun, 12:00 a day, 9:00 after noon

    """

  expect_printed("- --report --by-name --season Jun", input, expected)
}

test "--by-name changes nothing in --days" with scenarios {
  table = """
    month,day,daylight,sunny,dappled,shaded
    Feb,1,536,218,0,318
    Feb,2,540,220,0,320
    Feb,3,542,224,0,318
    Feb,4,546,226,0,320
    Feb,5,550,228,0,322
    Feb,6,554,230,0,324
    Feb,7,558,232,0,326
    Feb,8,560,234,0,326
    Feb,9,564,238,0,326
    Feb,10,568,240,0,328
    Feb,11,572,242,0,330
    Feb,12,576,244,0,332
    Feb,13,580,238,10,332
    Feb,14,584,220,30,334
    Feb,15,588,212,40,336
    Feb,16,592,204,50,338
    Feb,17,596,202,56,338
    Feb,18,598,197,63,338
    Feb,19,602,194,68,340
    Feb,20,606,192,74,340
    Feb,21,610,189,79,342
    Feb,22,614,186,84,344
    Feb,23,618,186,88,344
    Feb,24,622,184,92,346
    Feb,25,626,183,95,348
    Feb,26,630,183,99,348
    Feb,27,634,181,103,350
    Feb,28,638,181,105,352

    """

  expect_printed("- --days {each("--by-name", "")} --season Feb", back_yard, table)
}

test "two rows of fence that hide the same sky restore it together" with scenarios {
  input = """
    \{"latitude": 0, "obstacles": [
      \{"type": "wall", "name": "Fence", "from": [1, -1e6], "to": [1, 1e6], "height": 1e6},
      \{"type": "wall", "name": "Fence", "from": [2, -1e6], "to": [2, 1e6], "height": 1e6}]}
    """

  with_tool(() => {
    report = run_command("- --report --by-name --season Mar", input: input).stdout
    open_field = run_command("- --report --season Mar", input: `{"latitude": 0}`).stdout
    expect report.lines().last()
      == open_field.lines()[1].replace("Season", "Without Fence (1), 2 pieces")

    words = words_in(run_command("- --by-name", input: input).stdout).join("|")
    expect words.contains("|Fence takes away the most light|")
    expect words.contains("|Less shade|1|Fence|2,190:00|2,190:00|2,190:00|Light counts")
  })
}

test "where no two obstacles share a name, --by-name changes nothing" with scenarios {
  options = each("", "--season Apr-Sep", "--report")
  input = each<Str>(hobart, `{"latitude": 10}`)
  with_tool(() => {
    expect run_command("- --by-name {options}", input: input)
      == CommandResult { stdout: run_command("- {options}", input: input).stdout }
  })
}

test "by name, a hedge doesn't crowd a wall's number off the chart" with scenarios {
  hedge = List.filled_by(31, step => {
    """
      \{"type": "tree", "name": "Hedge", "at": [{F64(step) / 2.0 - 7.5}, -8], "height": 2,
       "spread": 1, "crown_base": 0, "leaves": "Apr-Oct"}
      """
  })

  input = """
    \{"latitude": 51.5, "obstacles": [
      \{"type": "wall", "name": "Wall", "from": [-1, -12], "to": [1, -12], "height": 4},
      {hedge.join(",")}]}
    """

  with_tool(() => {
    // The list has the numbers too, and comes after the monthly bars.
    words = words_in(run_command("- --by-name", input: input).stdout)
    on_chart = words[..words.find("80°") else panic("the chart's last label")]
    expect on_chart.has("1") and on_chart.has("2")
  })
}

test "by name, a mistake is still reported with the piece's own number" with scenarios {
  expect_refused(
    "- --by-name",
    back_yard.replace("[-3, -6]", "[-3, 5]"),
    "obstacle 4 (Fence): its two ends are the same point",
  )
}

test "by name, a mistake that follows two pieces keeps its obstacle's number" with scenarios {
  input = """
    \{"latitude": 51.5, "obstacles": [
      \{"type": "wall", "name": "Fence", "from": [-3, -2], "to": [3, -2], "height": 1.8},
      \{"type": "wall", "name": "Fence", "from": [-3, -2], "to": [3, -2], "height": 1.8},
      \{"type": "building", "name": "Shed", "corners": [[4, 0], [7, 0], [7, "3"], [4, 3]], "height": 2.5}]}
    """

  expect_refused(
    "- --by-name",
    input,
    "line 4: obstacle 3 (Shed): corners (corner 3, north) must be a number",
  )
}
