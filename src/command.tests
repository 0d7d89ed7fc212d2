import ./helpers { visit }

test "every move reads back as itself" (move: Move) {
  expect parse(line_for(move)) == :play(move)
  expect parse("try {line_for(move)}") == :preview(move)
}

test "a move has short forms, in either case" {
  line = each("tudor O to A before T", "t o a before t", " TUDOR  o>a BEFORE t ", "t O->A before T")
  expect parse(line) == :play(visit(:tudor, 'O', 'A', :before('T')))
}

test "a mistake names the part that's wrong" {
  for line in ["", "try", "jurassic o a", "quit now"] { expect parse(line) fails :unknown_word }
  for line in ["tudor", "tudor o", "tudor oo a", "tudor o 4", "tudor é a"] {
    expect parse(line) fails :bad_letters
  }

  for line in ["t o a before", "t o a after th", "t o a at noon", "t o a before t after s"] {
    expect parse(line) fails :bad_context
  }
}

test "a letter that's to be changed isn't taken for an era's initial" {
  expect parse(each("N to R D", "T to D", "try R to L before N", "t>d")) fails :unknown_word
}

test "no line causes a panic" (line: Text) {
  _ = parse(line) catch _ { return }
}
