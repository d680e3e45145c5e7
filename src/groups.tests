test "pieces share a group wherever they are, and it has the first one's number" {
  groups = Groups.by_name(["Pear", "Fence", "Fence", "Shed", "Fence", "Pear"])
  expect groups.pieces == [[0, 5], [1, 2, 4], [3]]
  expect groups.group_of == [0, 1, 1, 2, 1, 0]
  expect [0, 1, 2].map(group => groups.number(group)) == [1, 2, 4]
}

test "names that aren't exactly the same stay apart" {
  other = each("Café ", " Café", "café", "Cafe", "Cafe\u{301}", "Café\n")
  expect Groups.by_name(["Café", other]) == Groups.one_each(2)
}

expect Groups.by_name([]) == Groups.one_each(0)

type Name = fence | hedge | shed | pear

test "each obstacle is in one group, with just those of its name" (drawn: List<Name>) {
  names: List<Text> = drawn.map(name => "{name}")
  everyone = List.filled_by(names.size, index => index)
  groups = Groups.by_name(names)
  expect groups.pieces.flat_map(pieces => pieces).sorted() == everyone
  for index, name in names {
    expect groups.pieces[groups.group_of[index]] == everyone.filter(other => names[other] == name)
  }
}
