// Which moves are allowed.
import ./spelling { is_vowel }
import ./timeline { Era, Move, Timeline }

pub type Refusal = same_letter | vowel_and_consonant | era_is_full(Era)

pub fn refusal(history: Timeline, move: Move) -> Refusal? {
  change = move.change
  if change.from == change.to { return :same_letter }

  // Without this, the street soon turns to gibberish.
  if is_vowel(change.from) != is_vowel(change.to) { return :vowel_and_consonant }
  if not history.has_room(move.era) { return :era_is_full(move.era) }
  none
}

pub fn allows(history: Timeline, move: Move) -> Bool { refusal(history, move) is none }
