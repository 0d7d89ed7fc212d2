// Finds a good move for one traveler, by trying every change that would alter a letter in every era
// with room. It's given that traveler's own words, and has to guess the opponent's.
import ./guess { Suspect }
import ./manners
import ./rules
import ./spelling { Change, Context, Letter, neighbors }
import ./street { Street }
import ./temper { Temper }
import ./timeline { Era, Move, Timeline, total_turns, traveler_on }
import ./words

// Each letter in the text, with each context that would reach it there.
fn sites(text: [u8]) -> Set<(Letter, Context)> {
  var found = Set<(Letter, Context)>()
  for at, character in text {
    letter = Letter.of(character) else continue
    (left, right) = neighbors(text, at)
    found.add((letter, if Letter.of(right) is some(next) { :before(next) } else { :at_end }))
    found.add((letter, if Letter.of(left) is some(last) { :after(last) } else { :at_start }))
    found.add((letter, :anywhere))
  }

  found
}

fn candidates(original: [u8], history: Timeline) -> List<Move> {
  claim every move in result { rules.allows(history, move) }

  var moves = List<Move>(), text = copy original
  for era in Era.all {
    text = history.replay_era(era, text)
    for (from, context) in sites(text) {
      for to in u8('A')..=u8('Z') {
        move = Move { era, change: Change { from, to, context } }
        if rules.allows(history, move) { moves.push(move) }
      }
    }
  }

  moves
}

// A desire is a percentage of how much a traveler wants a word of their own.
const full_desire = 100

// How much the traveler wants a rumor on a sign. One that isn't theirs counts against a move, by
// `spite` percent of the chance that the opponent wants it.
fn desire(suspect: Suspect, own_targets: [Text], temper: Temper) -> Int {
  if own_targets.has(suspect.word) { return full_desire }
  -suspect.percent * temper.spite / 100
}

// What it's worth to be this many letters from a word, as a percentage of having it up. A near miss
// is no use once the word's owner has no turn left to finish it.
table promise(distance: Size, is_too_late: Bool) -> Int {
  0 | _    => 100
  _ | true => 0
  1 | _    => 35
  2 | _    => 10
  _ | _    => 0
}

const awkward_letters = ascii_set("JQVXZ")

// Chooses among equally strong moves, so that the street stays fun to read.
fn charm(change: Change, today: [u8], real_words: Set<List<u8>>) -> Int {
  var points = today.split(' ').filter(word => real_words.has(word)).size
  if awkward_letters.has(change.to) { points -= 1 }
  points
}

// A move that alters no sign, for when every move that does would spell something unprintable.
fn pass(street: Street, history: Timeline) -> Move {
  for era in history.open_eras() {
    for from in u8('A')..=u8('Z') {
      for to in u8('A')..=u8('Z') {
        move = Move { era, change: Change { from, to, context: :at_start } }
        if not rules.allows(history, move) { continue }
        next = history.adding(move)
        if street.shops.all(shop => shop.sign(next) == shop.sign(history)) { return move }
      }
    }
  }

  panic("of the 24 letters that aren't watched, 21 words at most can't start with them all")
}

pub fn best_move(street: Street, history: Timeline, own_targets: [Text], temper: Temper) -> Move
    uses nothing {
  require not history.is_full()
  claim rules.allows(history, result)
  claim manners.is_civil(street, history.moves, result)

  turn = history.moves.size
  original = street.original()
  rumors = street.rumors()
  desires = guess.suspects(traveler_on(turn).opponent(), street, history)
    .map(suspect => desire(suspect, own_targets, temper))

  // The opponent plays the next turn, and this traveler the one after.
  is_too_late = rumors.map(rumor => {
    owners_next_turn = if own_targets.has(rumor) { turn + 2 } else { turn + 1 }
    owners_next_turn >= total_turns
  })

  var real_words = Set.of(words.lexicon.map(word => copy word.bytes))
  for word in original.words() { real_words.add(copy word.bytes) }

  best_first = candidates(original, history).sorted_by(move => {
    today = history.adding(move).replay(original)
    var strength = 0
    for at, distance in words.distances(today, rumors) {
      strength += desires[at] * promise(distance, is_too_late[at])
    }

    // A late era is the easiest to work in, so a tie takes one away from the opponent.
    (-strength, -charm(move.change, today, real_words), -move.era.year)
  })

  best_first.first_where(move => manners.permits(street, history, move)) else pass(street, history)
}
