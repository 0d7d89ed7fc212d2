// Sealed bets that the opponent wants a word. Nothing here is given the opponent's words or wagers,
// so neither a refusal nor the computer's choice can depend on them.
import ./guess
import ./street { Street, is_up }
import ./temper { Temper }
import ./timeline { Move, Timeline }

pub const wagers_each = 3
pub const stake = 2

pub data Wager { word: Text, round: Int }

// If several apply, the first is given.
pub type Refusal = not_in_windows | own_word | same_word | closed | none_left | same_round

// Whether any turn so far has ended with the word on a sign.
pub spec fn has_been_up(word: Str, street: Street, moves: [Move]) -> Bool {
  any turn in 0..moves.size { is_up(word, street, moves[..turn + 1]) }
}

pub fn is_closed(word: Str, street: Street, history: Timeline) -> Bool {
  claim result == has_been_up(word, street, history.moves)

  for turn in 0..history.moves.size {
    if street.shows(history.as_of(turn + 1), word) { return true }
  }

  false
}

// Whether a wager on `word` breaks the rule that this reason names.
spec fn breaks(
  word: Str,
  street: Street,
  history: Timeline,
  own_targets: [Text],
  made: [Wager],
  rule: Refusal,
) -> Bool {
  match rule {
    :not_in_windows => not street.shops.any(shop => shop.rumors.has(word))
    :own_word => own_targets.has(word)
    :same_word => made.any(wager => wager.word == word)
    :closed => has_been_up(word, street, history.moves)
    :none_left => made.size >= 3
    :same_round => made.any(wager => wager.round == history.moves.size / 2 + 1)
  }
}

// Why a traveler, who has these words and has made these wagers, may not wager on `word` now.
pub fn refusal(
  word: Str,
  street: Street,
  history: Timeline,
  own_targets: [Text],
  made: [Wager],
) -> Refusal? {
  // A wager is refused just when it breaks a rule, and is given the first such rule.
  claim match result {
    some(first) => breaks(word, street, history, own_targets, made, first) and every rule: Refusal {
      if breaks(word, street, history, own_targets, made, rule) { Int(first) <= Int(rule) }
    }
    none => every rule: Refusal { not breaks(word, street, history, own_targets, made, rule) }
  }

  if not street.rumors().has(word) { return :not_in_windows }
  if own_targets.has(word) { return :own_word }
  if made.any(wager => wager.word == word) { return :same_word }
  if is_closed(word, street, history) { return :closed }
  if made.size >= wagers_each { return :none_left }
  if made.any(wager => wager.round == history.round()) { return :same_round }
  none
}

// The word that the computer suspects most, of those that it may wager on, if it's sure enough. A
// tie goes to the first in the windows.
pub fn choose(
  street: Street,
  history: Timeline,
  own_targets: [Text],
  made: [Wager],
  temper: Temper,
) -> Text? uses nothing {
  claim if result is some(word) { refusal(word, street, history, own_targets, made) is none }

  likeliest = try guess.suspects(:human, street, history)
    .filter(suspect => refusal(suspect.word, street, history, own_targets, made) is none)
    .max_by(suspect => suspect.percent)
  if likeliest.percent >= temper.percent_worth_wagering { likeliest.word } else { none }
}
