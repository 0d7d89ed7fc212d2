import ./helpers { visit }

test "a letter becomes another of its own kind" {
  history = Timeline.new()
  expect allows(history, visit(:roman, 'O', 'A')) and allows(history, visit(:roman, 'Y', 'B'))
  expect refusal(history, visit(:roman, 'O', 'O')) == :same_letter
  expect refusal(history, visit(:roman, 'O', 'Y')) == :vowel_and_consonant
  expect refusal(history, visit(:roman, 'T', 'E')) == :vowel_and_consonant
}
