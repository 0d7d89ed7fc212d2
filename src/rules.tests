import ./helpers { timeline_of, visit }

test "a letter becomes another of its own kind" {
  history = Timeline.new()
  expect allows(history, visit(:roman, 'O', 'A')) and allows(history, visit(:roman, 'Y', 'B'))
  expect refusal(history, visit(:roman, 'O', 'O')) == :same_letter
  expect refusal(history, visit(:roman, 'O', 'Y')) == :vowel_and_consonant
  expect refusal(history, visit(:roman, 'T', 'E')) == :vowel_and_consonant
}

test "the last change's letters are watched in every era, for one turn" {
  first = visit(:tudor, 'O', 'A', :before('T'))
  history = timeline_of([first])
  era = each(Era.all)
  expect refusal(history, visit(era, 'A', 'E')) == :watched('A')
  expect refusal(history, visit(era, 'E', 'O')) == :watched('O')
  expect allows(history, visit(era, 'T', 'P', :after('O')))
  expect allows(timeline_of([first, visit(:roman, 'T', 'P')]), visit(era, 'A', 'O'))
}
