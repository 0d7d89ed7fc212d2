// Which moves are allowed.
import ./spelling { Change, Letter, is_vowel, respelled }
import ./timeline { Era, Move, Timeline }

pub type Refusal = same_letter | vowel_and_consonant | watched(Letter) | era_is_full(Era)

// The two letters of the change that was just played, which the next one has to leave alone.
// Without this, the best reply to most changes is to undo them.
pub fn watched_letters(history: Timeline) -> List<Letter> {
  last = history.moves.last() else return []
  [last.change.from, last.change.to]
}

spec fn is_aeiou(letter: u8) -> Bool { "AEIOU".bytes.has(letter) }

spec fn was_just_used(history: Timeline, letter: u8) -> Bool {
  history.moves.last() is some(last) and (letter == last.change.from or letter == last.change.to)
}

// Whether a move breaks the rule that this reason names.
spec fn breaks(history: Timeline, move: Move, rule: Refusal) -> Bool {
  Change { from, to, .. } = move.change
  match rule {
    :same_letter => from == to
    :vowel_and_consonant => is_aeiou(from) != is_aeiou(to)
    :watched(letter) => (letter == from or letter == to) and was_just_used(history, letter)
    :era_is_full(era) => era == move.era and history.moves.count(other => other.era == era) == 3
  }
}

pub fn refusal(history: Timeline, move: Move) -> Refusal? {
  // A move is refused just when it breaks a rule, and the reason that's given is true.
  claim match result {
    some(rule) => breaks(history, move, rule)
    none => every rule: Refusal { not breaks(history, move, rule) }
  }

  change = move.change
  if change.from == change.to { return :same_letter }

  // Without this, the street soon turns to gibberish.
  if is_vowel(change.from) != is_vowel(change.to) { return :vowel_and_consonant }

  watched = watched_letters(history)
  if watched.has(change.from) { return :watched(change.from) }
  if watched.has(change.to) { return :watched(change.to) }
  if not history.has_room(move.era) { return :era_is_full(move.era) }
  none
}

pub fn allows(history: Timeline, move: Move) -> Bool { refusal(history, move) is none }

// An allowed change leaves a text's vowels in the same places, so no word goes out of reach.
pub proof fn vowels_keep_their_places(history: Timeline, move: Move, text: [u8]) {
  require allows(history, move)
  claim every at, letter in respelled(move.change, text) { is_aeiou(letter) == is_aeiou(text[at]) }
}

// No reply, in any era or context, can turn the last change's letter back.
pub proof fn no_instant_undo(history: Timeline, move: Move, reply: Move) {
  require history.moves.last() == move
  require reply.change.from == move.change.to and reply.change.to == move.change.from
  claim not allows(history, reply)
}

// Until the game is over, there's a move to make.
pub proof fn nobody_is_stuck(history: Timeline) {
  require not history.is_full()
  claim any move: Move { allows(history, move) }

  // Two watched letters can't rule out all three of these.
  era = history.open_eras()[0]
  prove allows(history, Move { era, change: Change { from: 'B', to: 'C', context: :anywhere } })
    or allows(history, Move { era, change: Change { from: 'D', to: 'F', context: :anywhere } })
    or allows(history, Move { era, change: Change { from: 'G', to: 'H', context: :anywhere } })
}
