fn o_to_a(context: Context, text: Str) -> Text {
  Change { from: 'O', to: 'A', context }.apply(text).utf8_lossy()
}

test "each context reaches just its own letters" {
  expect o_to_a(:anywhere, "OTTO TOOT ON") == "ATTA TAAT AN"
  expect o_to_a(:before('T'), "OTTO TOOT ON") == "ATTO TOAT ON"
  expect o_to_a(:after('T'), "OTTO TOOT ON") == "OTTA TAOT ON"
  expect o_to_a(:at_start, "OTTO TOOT ON") == "ATTO TOOT AN"
  expect o_to_a(:at_end, "OTTO TOOT TO") == "OTTA TOOT TA"
}

test "a change neither feeds nor cancels itself" {
  expect o_to_a(:after('A'), "AOOO") == "AAOO"
  expect o_to_a(:after('O'), "OOOO") == "OAAA"
}

test "an empty text stays empty" (change: Change) { expect change.apply("").is_empty() }

test "a change never looks across a space" (change: Change, left: List<u8>, right: List<u8>) {
  expect change.apply(concat([left, " ", right]))
    == concat([change.apply(left), " ", change.apply(right)])
}

expect Change { from: 'O', to: 'A', context: :before('T') }.describe()
  == "every O before T becomes A"
