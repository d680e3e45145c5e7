// The whole picture. The scripts in test/ check where things are in it.
import server/scenarios { run_command }
import ./main { with_tool }
import ./samples { london }
import ./svg_words { words_in }

test "the picture totals each month, and names the biggest taker" with scenarios {
  with_tool(() => {
    words = words_in(run_command("equator.json").stdout).join("|")
    expect words.contains("|Feb|0:00|0:00|0:00|336:00|336:00|Mar|0:00|0:00|186:00|186:00|372:00|")
    expect words.contains(
      "|Year|0:00|0:00|1,650:00|2,730:00|4,380:00|Teak takes away the most light|"
    )

    // Teak alone hides every afternoon. Removing Cliff only turns bare months' mornings to dappled.
    expect words.contains("|2|Teak|1,365:00|2,190:00|540:00|1|Cliff|825:00|0:00|1,650:00|")
  })
}

test "from April to September, London has full sun, and Brick wall takes the most" with scenarios {
  with_tool(() => {
    words = words_in(run_command("- --season Apr-Sep", input: london).stdout).join("|")
    expect words.contains(
      "|Season: Apr-Sep|Growing light, with the sun at least 10° high: full sun, 7:30 a day, 3:26 after noon|"
    )
    expect words.contains("|4,406:18|Brick wall takes away the most light in the season|")
    expect words.contains("|Less shade|4|Brick wall|359:26|359:26|359:26|3|West fence|283:41|")
  })
}

test "the most extreme sizes still make a picture of real numbers" with scenarios {
  (height, base) = each(("0.001", "0.0005"), ("4e7", "39999999.9995"), ("4e7", "0"))
  spread = each("0.001", "4e7")
  input = """
    \{"latitude": -90, "spot": [4e7, 4e7], "obstacles": [
      \{"type": "wall", "name": "A", "from": [-4e7, 39999999.998], "to": [4e7, 39999999.998], "height": {height}},
      \{"type": "building", "name": "B", "corners": [[1, 1], [1, 1], [1, 1]], "height": {height}},
      \{"type": "tree", "name": "C", "at": {each("[4e7, 4e7]", "[-4e7, -4e7]")}, "height": {height},
       "crown_base": {base}, "spread": {spread}, "leaves": "never"}]}
    """

  with_tool(() => {
    picture = run_command("-", input: input).stdout.lower_ascii()
    expect picture.ends_with("</svg>\n")
    expect not picture.contains("nan") and not picture.contains("inf")
  })
}
