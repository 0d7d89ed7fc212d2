test "only a whole word is shown" {
  expect shows("MIND THE FERN", "MIND") and shows("MIND THE FERN", "FERN")
  expect not shows("BATH SOAP", "BAT")
  expect not shows("", "BAT")
}

test "a distance is to the nearest word with vowels in the same places" {
  expect distance("MIND THE FERN", "FERN") == 0
  expect distance("MIND THE FERN", "MINK") == 1
  expect distance("MIND THE FERN", "BARN") == 2
  expect distance("MIND THE FERN", "GNU") == 3
  expect distance("MIND THE FERN", "FEZ") is none
  expect distance("MIND FERN", "FEZ") is none
}

test "the lexicon is words of three or four capitals, with no repeats" {
  expect Set.of(lexicon).size == lexicon.size
  for word in lexicon {
    expect 3 <= word.size <= 4 and word.bytes.all(letter => letter is 'A'..='Z')
  }
}
