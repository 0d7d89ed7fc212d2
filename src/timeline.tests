import ./helpers { timeline_of, visit }

fn today(original: Str, moves: [Move]) -> Text { timeline_of(moves).replay(original).utf8_lossy() }

test "an older change feeds a newer one that was played first" {
  newer = visit(:tudor, 'P', 'C', :before('A'))
  expect today("HOT POT", [newer]) == "HOT POT"
  expect today("HOT POT", [newer, visit(:roman, 'O', 'A', :before('T'))]) == "HAT CAT"
}

test "an older change cancels a newer one that was played first" {
  newer = visit(:tudor, 'O', 'A', :before('T'))
  expect today("HOT POT", [newer]) == "HAT PAT"
  expect today("HOT POT", [newer, visit(:norman, 'T', 'P')]) == "HOP POP"
}

test "changes in one era replay in the order that they were left" {
  expect today("POT", [visit(:norman, 'O', 'A'), visit(:norman, 'A', 'I')]) == "PIT"
  expect today("POT", [visit(:norman, 'A', 'I'), visit(:norman, 'O', 'A')]) == "PAT"
}

test "an era fills up by itself" {
  history = timeline_of([visit(:norman, 'O', 'A'); 3])
  expect Era.all.filter(era => not history.has_room(era)) == [:norman]
}

// With so few letters, changes often feed and cancel each other.
type FewLetters = u8 where 'A' <= it <= 'C'

test "a replay matches sorting by year and replacing" (steps: List<(Era, FewLetters, FewLetters)>) {
  moves = timeline_of(steps.map(((era, from, to)) => visit(era, from, to))).moves
  var expected = "CAB ABBA"
  for move in moves.sorted_by(move => move.era.year) {
    expected = expected.replace("{Char(move.change.from)}", "{Char(move.change.to)}")
  }

  expect today("CAB ABBA", moves) == expected
}
