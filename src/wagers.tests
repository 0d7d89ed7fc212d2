import ./helpers { idle, small_street, timeline_of, visit }
import ./timeline { Era }

test "a word closes when either traveler's turn ends with it up, and stays closed" {
  opening: List<Move> = each([], [idle(:norman)])
  history = timeline_of(
    opening + [visit(:tudor, 'M', 'W'), visit(:tudor, 'D', 'K'), visit(:roman, 'M', 'F')]
  )
  expect not small_street().shows(history, "WINK")
  expect [1, 2, 3].map(
    turns => is_closed("WINK", small_street(), history.as_of(opening.size + turns))
  ) == [false, true, true]
}

test "a word that only an older era spells stays open" {
  history = timeline_of([visit(:tudor, 'I', 'U'), visit(:roman, 'M', 'W'), visit(:roman, 'D', 'K')])
  expect history.replay_era(:roman, "MIND") == "WINK".bytes
  expect not is_closed("WINK", small_street(), history)
}

// The answer in round 4, with WINK closed. Each earlier wager is a word and its round.
fn refusal_after(word: Str, made: [(Text, Int)], own_word: Text = "BARN") -> Refusal? {
  history =
    timeline_of([visit(:tudor, 'M', 'W'), visit(:tudor, 'D', 'K')] + Era.all.map(era => idle(era)))
  refusal(word, small_street(), history, [own_word], made.map(pair => Wager {
    word: pair.0,
    round: pair.1,
  }))
}

test "a refused wager gets the first reason that applies" {
  all_three: List<(Text, Int)> = [("DOG", 1), ("YAK", 2), ("SALT", 4)]
  expect refusal_after(each("", "FERN", "DOG YAK"), all_three) == :not_in_windows
  expect refusal_after("WINK", all_three, own_word: "WINK") == :own_word
  expect refusal_after("WINK", [("WINK", 1), ("YAK", 2), ("SALT", 4)]) == :same_word
  expect refusal_after("WINK", all_three) == :closed
  expect refusal_after("WOLF", all_three) == :none_left
  expect refusal_after("WOLF", all_three[1..]) == :same_round
  expect refusal_after("WOLF", all_three[..2]) is none
}
