import ./helpers { timeline_of, visit }

test "the steps end at today's spelling" (moves: List<Move>) {
  original = "PACK MY BOX WITH FIVE DOZEN LIQUOR JUGS"
  history = timeline_of(moves)
  trail = steps(original, history)
  expect trail.size == history.moves.size
  if trail.last() is some(last) { expect last.after == history.replay(original) }
}

test "a step lists each word that it respells once" {
  trail = steps("HOT DOG HOT POT", timeline_of([visit(:tudor, 'O', 'A', :before('T'))]))
  expect trail[0].respellings() == [("HOT", "HAT"), ("POT", "PAT")]
}

fn effects(move: Move) -> List<Effect> {
  history = timeline_of([visit(:tudor, 'O', 'A', :before('T')), move])
  of_last_turn("HOT DOG POT", history).map(ripple => ripple.effect)
}

test "an early change feeds, starves or cancels a later one" {
  expect effects(visit(:roman, 'G', 'T')) == [:feeds]
  expect effects(visit(:roman, 'O', 'I', :after('H'))) == [:starves]
  expect effects(visit(:roman, 'T', 'P')) == [:cancels]
  expect effects(visit(:roman, 'H', 'C')).is_empty()
  expect effects(visit(:victorian, 'T', 'P')).is_empty()
}

test "a change that gains one letter and loses another is fed" {
  // The Romans spell it QUUEN, so it's now the second U that stands before an E.
  history =
    timeline_of([visit(:tudor, 'U', 'A', :before('E')), visit(:roman, 'E', 'U', :after('U'))])
  expect of_last_turn("QUEEN", history).map(ripple => ripple.effect) == [:feeds]
}
