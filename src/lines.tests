test "pieces share a line wherever they are, and it has the first one's number" {
  lines = Lines.by_name(["Pear", "Fence", "Fence", "Shed", "Fence", "Pear"])
  expect lines.pieces == [[0, 5], [1, 2, 4], [3]]
  expect lines.line_of == [0, 1, 1, 2, 1, 0]
  expect [0, 1, 2].map(line => lines.number(line)) == [1, 2, 4]
}

test "names that aren't exactly the same stay apart" {
  other = each("Café ", " Café", "café", "Cafe", "Cafe\u{301}", "Café\n")
  expect Lines.by_name(["Café", other]) == Lines.one_each(2)
}

expect Lines.by_name([]) == Lines.one_each(0)

type Name = fence | hedge | shed | pear

test "each obstacle is in one line, with just those of its name" (drawn: List<Name>) {
  names: List<Text> = drawn.map(name => "{name}")
  everyone = List.filled_by(names.size, index => index)
  lines = Lines.by_name(names)
  expect lines.pieces.flat_map(pieces => pieces).sorted() == everyone
  for index, name in names {
    expect lines.pieces[lines.line_of[index]] == everyone.filter(other => names[other] == name)
  }
}
