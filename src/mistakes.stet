// Words each mistake in a garden file for the person who wrote it.
import json { Node }
import scan
import ./garden_file { Mistake, Problem, nearby_metres, thinnest_crown }

pub fn describe(mistake: Mistake, source: [u8]) -> Text {
  match mistake {
    :bad_json(error) =>
      describe_unknown_field(error, source) else describe_json_error(error, source)
    :bad_obstacle(number, name, problem) =>
      "{obstacle_title(number, name)}: {describe_problem(problem)}"
    :spot_needed =>
      "spot is needed, since no obstacle comes within {nearby_metres.with_commas()} m of [0, 0]"
  }
}

fn describe_problem(problem: Problem) -> Text {
  match problem {
    :wall_has_no_length => "its two ends are the same point"
    :touches_spot => "it stands on the spot, so it's unclear which side the spot is on"
    :surrounds_spot => "the spot is inside it"
    :sides_cross => "its sides cross, so list its corners in order around it"
    :crown_too_thin =>
      "crown_base must be below its height by at least half a millimetre ({thinnest_crown} m)"
    :unknown_leaves => `leaves must be months such as "May-Oct", or "evergreen", or "never"`
  }
}

fn obstacle_title(number: Int, name: Text?) -> Text {
  if name is some(known) { "obstacle {number} ({known})" } else { "obstacle {number}" }
}

// The JSON library counts obstacles from 0 and doesn't name them, so an error inside one is
// reworded. Any other keeps the library's words.
fn describe_json_error(error: json.Error, source: [u8]) -> Text {
  offset = error.offset else return "{error}"
  line = scan.position(source.utf8_lossy(), offset).line
  (index, field) = split_path(error.path) else return "line {line}: {error}"
  subject = if field.is_empty() { "" } else { "{describe_field(field)} " }
  "line {line}: {title_in(source, index)}: {subject}{error.reason}"
}

const not_allowed = " isn't allowed here"

// The library leaves out an unknown field's name, in case it's private. Only its reason tells such
// an error apart, as in "line 4: the name at column 9 isn't allowed here. Did you mean to?"
fn describe_unknown_field(error: json.Error, source: [u8]) -> Text? {
  reason = "{error.reason}"
  (start, some(hint)) = reason.cut_text(not_allowed) else return none

  // The error's offset is that of the field's value, which may be on a later line. Only the reason
  // has the line that its name is on.
  name_line = start.cut(':').0

  // The field's own name may look like a path, but the logged path stops just before it.
  owner = error.logged_path()
  (index, _) =
    split_path(owner) else return "{name_line}: {quote_if_odd(error.path)}{not_allowed}{hint}"
  field = quote_if_odd(error.path.trim_prefix("{owner}."))
  "{name_line}: {title_in(source, index)}: {field}{not_allowed}{hint}"
}

// A path has a field's name as it's written, with its escapes.
fn quote_if_odd(written: Str) -> Text {
  is_plain = written.bytes.all(byte => byte.is_letter() or byte.is_digit() or byte == '_')
  if is_plain and not written.is_empty() { return written }
  quoted = "\"{written}\""
  if json.unquote(quoted) is some(name) { json.quote(name) } else { quoted }
}

// Splits "obstacles[3].height" into 3 and "height". It's none for a path that's in no obstacle.
fn split_path(path: Str) -> (Int, Str)? {
  (index, rest) = (try path.strip_prefix("obstacles[")).cut(']')
  (try index.to_int(), (try rest).trim_prefix("."))
}

// Words "corners[2][1]" as "corners (corner 3, north)".
fn describe_field(path: Str) -> Text {
  field = path.cut('[').0
  indexes = path.split('[').filter_map(step => step.trim_suffix("]").to_int())
  var parts = List<Text>()
  for depth, index in indexes {
    if field == "corners" and depth == 0 {
      parts.push("corner {index + 1}")
    } else if ["east", "north"].get(index) is some(axis) {
      parts.push(axis)
    }
  }

  if parts.is_empty() { field } else { "{field} ({parts.join(", ")})" }
}

fn title_in(source: [u8], index: Int) -> Text { obstacle_title(index + 1, name_in(source, index)) }

// Reading stopped at the mistake, so the name is looked up again, whatever else is wrong.
fn name_in(source: [u8], index: Int) -> Text? {
  lenient = json.Options { allow_duplicates: true, keep_deeper_raw: true }
  file = json.parse_with(source, lenient) catch _ { return none }
  entry = (try first_field(file.root(), "obstacles")).item(index)
  written = try first_field(entry, "name")
  name = try written.as_text()
  if name.is_blank() or json.has_lone_surrogate(written.json()) { none } else { name }
}

// Of a repeated field, the first is the one that was read, though `Node.at` would give the last.
fn first_field(object: Node, name: Str) -> Node? {
  for member in try object.as_object() {
    if member.name == name { return member.value }
  }

  none
}
