test "a sign is put in capitals, with one space between words and none at either end" {
  expect parse("Anna and Joe").text == "ANNA AND JOE"
  expect parse(" a  Z   z ").text == "A Z Z"
  expect parse("x").text == "X"
}

test "its 20 characters are counted as it's shown" {
  expect parse("  christopher   ANDERSON ").text == "CHRISTOPHER ANDERSON"
  expect parse("Christopher Henderson") fails :too_long
  expect parse("a".repeat(20)).text.size == 20
  expect parse("a".repeat(21)) fails :too_long
}

test "it has one to three words" {
  expect parse(each("", "  ", "Tom and Jo Ltd")) fails :word_count
}

test "it has nothing but letters and spaces" {
  typed = each("Joe's cafe", "No 1", "Zoë", "A\tB", "Joe\n", "A\u{a0}B", "@", "[", "`", "\{")
  expect parse(typed) fails :not_letters
}

test "no unprintable word may be on it, though one may be part of a longer word" {
  word = each(unprintable).utf8_lossy().lower_ascii()
  expect parse(word) fails :unprintable
  expect parse("the {word} shop") fails :unprintable
  expect parse("{word}ens").text == "{word}ens".upper_ascii()
}
