// Which moves are allowed.
import ./spelling { Change, Letter, is_vowel }
import ./timeline { Era, Move, Timeline }

pub type Refusal = same_letter | vowel_and_consonant | watched(Letter) | era_is_full(Era)

// The two letters of the change that was just played, which the next one has to leave alone.
// Without this, the best reply to most changes is to undo them.
pub fn watched_letters(history: Timeline) -> List<Letter> {
  last = history.moves.last() else return []
  [last.change.from, last.change.to]
}

pub fn refusal(history: Timeline, move: Move) -> Refusal? {
  change = move.change
  if change.from == change.to { return :same_letter }

  // Without this, the street soon turns to gibberish.
  if is_vowel(change.from) != is_vowel(change.to) { return :vowel_and_consonant }

  watched = watched_letters(history)
  if watched.has(change.from) { return :watched(change.from) }
  if watched.has(change.to) { return :watched(change.to) }
  if not history.has_room(move.era) { return :era_is_full(move.era) }
  none
}

pub fn allows(history: Timeline, move: Move) -> Bool { refusal(history, move) is none }

// Until the game is over, there's a move to make.
pub proof fn nobody_is_stuck(history: Timeline) {
  require not history.is_full()
  claim any move: Move { allows(history, move) }

  // Two watched letters can't rule out all three of these.
  era = history.open_eras()[0]
  prove allows(history, Move { era, change: Change { from: 'B', to: 'C', context: :anywhere } })
    or allows(history, Move { era, change: Change { from: 'D', to: 'F', context: :anywhere } })
    or allows(history, Move { era, change: Change { from: 'G', to: 'H', context: :anywhere } })
}
