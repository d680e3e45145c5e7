// The message that each mistake in a garden gets.
import tasks
import server/scenarios { run_command }
import ./main { expect_refused, failure, with_tool }
import ./samples { london }

test "a mistake in Brick wall is reported as obstacle 4's" with scenarios {
  expect_refused(
    "- --report",
    london.replace(`"height": 2.4`, `"height": 0`),
    "line 9: obstacle 4 (Brick wall): height must be from 0.001 m to 40,000 km",
  )
}

test "a misspelt field is blamed on an obstacle whose name comes after it" with scenarios {
  input = """
    \{"latitude": 51.5, "obstacles": [
      \{"type": "wall", "name": "Fence", "from": [-3, -2], "to": [3, -2], "height": 1.8},
      \{"type": "building", "corners": [[4, 0], [7, 0], [7, 3], [4, 3]], "hieght": 2.5, "name": "Shed"}]}
    """

  expect_refused(
    "-",
    input,
    "line 3: obstacle 2 (Shed): hieght isn't allowed here. Did you mean height?",
  )
}

test "a spot that's inside a building is reported with no line" with scenarios {
  input = """
    \{"latitude": 51.5, "spot": [5, 1], "obstacles": [
      \{"type": "wall", "name": "Fence", "from": [-3, -2], "to": [3, -2], "height": 1.8},
      \{"type": "building", "name": "Shed", "corners": [[4, 0], [7, 0], [7, 3], [4, 3]], "height": 2.5}]}
    """

  expect_refused("- --days", input, "obstacle 2 (Shed): the spot is inside it")
}

const good_wall = `"type": "wall", "from": [1, 1], "to": [2, 1], "height": 2`
const good_shed = `"type": "building", "corners": [[1, 1], [2, 1], [2, 3]], "height": 2`
const good_tree = `"type": "tree", "at": [1, 1], "height": 2, "spread": 3, "leaves": "May"`

// Each replaces `good` with `bad` in an obstacle's fields.
table Slip     | fields: Str | good: Str          | bad: Str               | message: Str {
  no_type      | good_wall   | `"type": "wall", ` | ""                     | "type is needed"
  odd_type     | good_wall   | "wall"             | "hedge"                | "type must be wall, building or tree"
  two_types    | good_wall   | `"to"`             | `"type": "wall", "to"` | "type appears twice"
  no_end       | good_wall   | `"to": [2, 1], `   | ""                     | "to is needed"
  flat         | good_shed   | ": 2"              | ": 0"                  | "height must be from 0.001 m to 40,000 km"
  quoted       | good_wall   | ": 2"              | `: "2"`                | "height must be a number"
  two_heights  | good_tree   | ": 2"              | `: 2, "height": 2`     | "height appears twice"
  null_spread  | good_tree   | "3"                | "null"                 | "spread is null"
  buried       | good_tree   | "3"                | `3, "crown_base": -1`  | "crown_base can't be negative"
  half_a_pair  | good_tree   | "May"              | `\ud800`               | "leaves has half of a surrogate pair"
  short_place  | good_tree   | "[1, 1]"           | "[1]"                  | "at has the wrong number of items"
  long_place   | good_tree   | "[1, 1]"           | "[1, 1, 1]"            | "at has the wrong number of items"
  far_east     | good_wall   | "[2, 1]"           | "[1e9, 1]"             | "to (east) must be within 40,000 km"
  two_corners  | good_shed   | ", [2, 3]"         | ""                     | "corners needs at least 3 corners"
  odd_corner   | good_shed   | "[1, 1]"           | "1"                    | "corners (corner 1) must be a list"
  odd_north    | good_shed   | "3"                | "true"                 | "corners (corner 3, north) must be a number"
  misspelt     | good_wall   | "height"           | "hieght"               | "hieght isn't allowed here. Did you mean height?"
  unknown      | good_shed   | ": 2"              | `: 2, "colour": 1`     | "colour isn't allowed here"
  others_field | good_wall   | ": 2"              | `: 2, "spread": 1`     | "spread isn't allowed here"
  like_a_path  | good_wall   | ": 2"              | `: 2, "a.b[0]": 1`     | `"a.b[0]" isn't allowed here`
  no_length    | good_wall   | "[2, 1]"           | "[1, 1]"               | "its two ends are the same point"
  on_spot      | good_shed   | "[1, 1]"           | "[0, 0]"               | "it stands on the spot, so it's unclear which side the spot is on"
}

type Few = Int where 0 <= it <= 11

// Obstacles have a line each, from line 2. All the others share a name.
fn garden_around(entry: Str, before: Int, after: Int) -> Text {
  other: Text = "\{\"name\": \"Other\", {good_wall}}"
  entries = List.filled(before, other) + ["{entry}"] + List.filled(after, other)
  "\{\"latitude\": 90, \"obstacles\": [\n{entries.join(",\n")}]}"
}

fn cafe(fields: Str, is_name_last: Bool) -> Text {
  name = `"name": "Caf\u00e9 [2]"`
  if is_name_last { "\{{fields}, {name}}" } else { "\{{name}, {fields}}" }
}

test "any mistake in an obstacle gives its name, its field and the number that it's listed under" (
  before: Few,
  after: Few,
  is_name_last: Bool,
  by_name: Bool,
) with scenarios {
  set_time_limit(120s)
  number = before + 1
  with_tool(() => {
    mended = garden_around(cafe(good_wall, is_name_last), before, after)
    listed = run_command("- --report --season Dec", input: mended).stdout
    expect listed.contains("Without Café [2] ({number}):")

    for slip in Slip.all {
      entry = cafe(slip.fields.replace(slip.good, slip.bad), is_name_last)
      broken = garden_around(entry, before, after)

      // An obstacle that's well written but impossible is found later, and has no line.
      line = if slip is :no_length | :on_spot { "" } else { "line {before + 2}: " }
      expect run_command(if by_name { "- --by-name" } else { "-" }, input: broken)
        == failure(1, "{line}obstacle {number} (Café [2]): {slip.message}")
    }
  })
}

test "an obstacle with no usable name is known by its number alone" with scenarios {
  (entry, message) = each<(Text, Text)>(
    ("\{{good_wall}}", "name is needed"),
    ("\{{good_wall}, \"name\": \" \"}", "name can't be blank"),
    ("\{{good_wall}, \"name\": 7}", "name must be a string"),
    ("\{{good_wall}, \"name\": null}", "name is null"),
    ("\{{good_wall}, \"name\": \"\\ud800\"}", "name has half of a surrogate pair"),
    ("\{{good_wall}, \"nam\": \"W\"}", "nam isn't allowed here. Did you mean name?"),
    (`{"type": "wall", "to": 0, "name": ""}`, "to must be a list"),
    (`"Wall"`, "must be an object"),
    ("null", "is null"),
  )

  expect_refused("-", garden_around(entry, 2, 1), "line 4: obstacle 3: {message}")
}

test "an obstacle is still named if the rest of the file has other mistakes" with scenarios {
  rest = each<Text>(
    `, {"a": 1, "a": 2}]`,
    `], "obstacles": [{"name": "Another"}]`,
    ", " + "[".repeat(500) + "]".repeat(501),
  )

  expect_refused(
    "-",
    each("", "\u{FEFF}") + `{"obstacles": [{"type": "wall", "name": "W", "to": 0}` + rest + "}",
    "line 1: obstacle 1 (W): to must be a list",
  )
}

test "an unknown field is named, and its line is given once" with scenarios {
  expect_refused(
    "- --report",
    `{"latitude":51,"longitude":2}`,
    "line 1: longitude isn't allowed here",
  )
}

test "any unknown field is named, with the line that its name is on" with scenarios {
  (written, shown) = each(
    ("longitude", "longitude isn't allowed here"),
    ("Name", "Name isn't allowed here. Did you mean name?"),
    ("", `"" isn't allowed here`),
    ("my note", `"my note" isn't allowed here`),
    (`h\u00f6he`, `"höhe" isn't allowed here`),
    (`a\"b\nc`, `"a\"b\nc" isn't allowed here`),
  )

  field = "\n\"{written}\":\n1"
  if each(false, true) {
    expect_refused("-", "\{\"latitude\": 0, {field}}", "line 2: {shown}")
  } else {
    entry = "\{\"name\": \"W\", {good_wall}, {field}}"
    expect_refused("-", garden_around(entry, 1, 1), "line 4: obstacle 2 (W): {shown}")
  }
}

test "a field that only looks like an obstacle's isn't blamed on it" with scenarios {
  expect_refused(
    "-",
    `{"obstacles[0].to": 1, "obstacles": [{"name": "W"}]}`,
    `line 1: "obstacles[0].to" isn't allowed here. Did you mean obstacles?`,
  )
}

test "broken JSON and mistakes outside the obstacles are told in the library's words"
    with scenarios {
  (input, message) = each<(Text, Text)>(
    ("", "line 1: must be JSON, but is empty"),
    ("\{\"latitude\": 1\n", "line 2: must be JSON, but ends too soon"),
    (
      garden_around("\{,}", 1, 0),
      "line 3: must be JSON, but has a syntax error at line 3, column 2",
    ),
    ("[]", "line 1: must be an object"),
    ("\{}", `line 1: "latitude": is needed`),
    (`{"obstacles": 1}`, `line 1: "obstacles": must be a list`),
  )

  expect_refused("-", input, message)
}

test "a syntax error keeps the library's words, though they give its line again" with scenarios {
  expect_refused(
    "- --report",
    "\{\"latitude\": 51.5,\n}\n",
    "line 2: must be JSON, but has a syntax error at line 2, column 1",
  )
}

// Changes one byte of a valid garden, or truncates it there.
test "a damaged garden is read or refused, with no panic or hang" (position: u16, new_byte: u8?) {
  var input = copy london
  index = Int(position) % input.size
  if new_byte is some(byte) { input[index] = byte } else { input.truncate(index) }
  _ = tasks.isolated(
    limits: tasks.Limits { cpu: :total(1s), memory: 1 << 28 },
    () => garden_file.read(input).obstacles.size catch mistake { describe(mistake, input).size },
  )
}
