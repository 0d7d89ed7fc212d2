import ./helpers { visit }

test "every move reads back as itself" (move: Move) {
  expect parse(line_for(move)) == :play(move)
  expect parse("try {line_for(move)}") == :preview(move)
}

test "a move has short forms, in either case" {
  line = each("tudor O to A before T", "t o a before t", " TUDOR  o>a BEFORE t ", "t O->A before T")
  expect parse(line) == :play(visit(:tudor, 'O', 'A', :before('T')))
}

test "a mistake names the part that's wrong" {
  for line in ["", "try", "jurassic o a", "quit now"] { expect parse(line) fails :unknown_word }
  for line in ["tudor", "tudor o", "tudor oo a", "tudor o 4", "tudor é a"] {
    expect parse(line) fails :bad_letters
  }

  for line in ["t o a before", "t o a after th", "t o a at noon", "t o a before t after s"] {
    expect parse(line) fails :bad_context
  }
}

test "a letter that's to be changed isn't taken for an era's initial" {
  expect parse(each("N to R D", "T to D", "try R to L before N", "t>d")) fails :unknown_word
}

test "every move that lacks its era is told so" (move: Move) {
  expect parse(line_for(move).trim_prefix(move.era.name)) fails :unknown_word
}

// The ways to type a move: with the era's name or its initial, and with or without "to".
fn spellings(move: Move) -> List<Text> {
  change = line_for(move).lower_ascii().replace(move.era.name, "")
  [move.era.name, move.era.name.first_bytes(1)].flat_map(era => [
    "{era}{change}",
    "{era}{change.replace(" to ", " ")}",
  ])
}

test "a line is only played as a move if it spells that move" {
  vocabulary = ["tudor", "t", "d", "to", "before", "at", "end"]
  var lines: List<Text> = [""]
  for _ in 0..6 {
    lines = lines.flat_map(line => vocabulary.map(word => "{line} {word}"))
    for line in lines {
      order = parse(line) catch _ { continue }
      expect order is :play(move) and spellings(move).has(line.trim())
    }
  }
}

test "no line causes a panic" (line: Text) {
  _ = parse(line) catch _ { return }
}
