// Which files -o takes for gardens, in every encoding.
import server/scenarios { CommandResult, read_file, read_file_bytes, run_command, write_file }
import ./main { with_tool }
import ./samples { equator }

// The ways that an editor or a shell may save text. All but the first have a byte-order mark.
type SavedAs = plain | utf8 | utf16_le | utf16_be | utf32_le | utf32_be

// No character of the text is above U+FFFF.
fn SavedAs.bytes(self, text: Str) -> List<u8> {
  marked = "\u{FEFF}{text}"
  codes = marked.char_list().map(character => u16(Int(character)))
  match self {
    :plain => copy text.bytes
    :utf8 => copy marked.bytes
    :utf16_le => codes.flat_map(code => code.le_bytes())
    :utf16_be => codes.flat_map(code => code.be_bytes())
    :utf32_le => codes.flat_map(code => u32(code).le_bytes())
    :utf32_be => codes.flat_map(code => u32(code).be_bytes())
  }
}

table Space | text: Str {
  space     | " "
  tab       | "\t"
  line_feed | "\n"
  cr_lf     | "\r\n"
  no_break  | "\u{A0}"
  wide      | "\u{3000}"
}

type Margin = List<Space> where it.size <= 6

fn expect_kept_just_if(is_garden: Bool, contents: [u8]) {
  with_tool(() => {
    write_file("old", contents)
    result =
      run_command("- --report --season Feb -o old", input: `{"name": "Pole", "latitude": 90}`)
    if is_garden {
      expect result.exit_code == 3 and read_file_bytes("old") == contents
    } else {
      expect result == CommandResult {} and (read_file("old") else "").starts_with("Pole\nSeason: ")
    }
  })
}

test "a file that begins with a brace is kept, whatever follows and however it was saved" (
  margin: Margin,
  rest: List<u8>,
) with scenarios {
  start = margin.map(space => space.text).join("") + "\{"
  expect_kept_just_if(true, each(SavedAs.all).bytes(start) + rest)
}

// In UTF-16, the last two each have a byte that's a brace in ASCII.
test "any other file is replaced" (margin: Margin, saved_as: SavedAs) with scenarios {
  start = each("", "<svg ", "month,day", "Bed \{1}", "[\{", "\u{0}\{", "\u{17B}", "\u{7B00}")
  text = margin.map(space => space.text).join("") + start
  expect_kept_just_if(false, saved_as.bytes(text))
}

test "no amount of white space hides a garden" with scenarios {
  expect_kept_just_if(true, each(SavedAs.all).bytes("\u{3000}\n ".repeat(30_000) + equator))
}
