import ./game { Game }
import ./helpers { idle, passes_after, small_street, timeline_of, visit }
import ./own_sign
import ./street { Shop }

// The signs after the search has answered these moves.
fn after_reply(moves: [Move], wanted: Str, temper: Temper = :keen) -> List<u8> {
  history = timeline_of(moves)
  reply = best_move(small_street(), history, [Text(wanted)], temper)
  history.adding(reply).replay(small_street().original())
}

test "it finishes a word that's one letter away" {
  expect words.shows(after_reply([visit(:norman, 'M', 'W')], "WINK", each(Temper.all)), "WINK")
}

test "it feeds a later change when the direct way would be undone" {
  // Any K that's made before the Victorians ends up as a T, but they turn a P into a K.
  moves = [visit(:victorian, 'K', 'T'), visit(:victorian, 'P', 'K'), visit(:roman, 'M', 'W')]
  expect words.shows(after_reply(moves, "WINK"), "WINK")
}

test "it spoils a word that its opponent has been building" {
  moves = [visit(:roman, 'F', 'B'), idle(:tudor), visit(:norman, 'E', 'A', :before('R'))]
  expect small_street().shows(timeline_of(moves), "BARN")
  expect not words.shows(after_reply(moves, "WINK"), "BARN")
}

test "whatever a move does to the signs, some candidate does too" (moves: List<Move>, move: Move) {
  history = timeline_of(moves)
  if not rules.allows(history, move) { return }
  original = "THE QUICK BROWN FOX"
  outcome = history.adding(move).replay(original)
  expect outcome == history.replay(original)
    or candidates(original, history).any(other => history.adding(other).replay(original) == outcome)
}

test "of two ways to make a word, it takes the one that spares the other signs" {
  expect after_reply([visit(:norman, 'T', 'G', :at_end)], "DOG")
    == "MIND THE FERN DOG OAG BUNS HEEL AND SOLE".bytes
}

test "every letter can be changed, and every letter can be made" {
  changes = candidates("PACK MY BOX WITH FIVE DOZEN LIQUOR JUGS", Timeline.new())
    .map(move => (move.change.from, move.change.to))
  expect Set.of(changes).size == 5 * 4 + 21 * 20
}

test "on the human's turn, it spoils the word that the computer built, and not a bluff of its own" {
  moves = [
    visit(:roman, 'H', 'D', :before('O')),
    visit(:roman, 'F', 'B'),
    visit(:norman, 'T', 'G', :after('O')),
    visit(:norman, 'E', 'A', :before('R')),
  ]
  expect ["BARN", "DOG"].all(word => small_street().shows(timeline_of(moves), word))
  expect not words.shows(after_reply(moves, "WINK"), "BARN")
}

test "when any letter would spoil a word, it picks one that reads well" {
  moves = [visit(:roman, 'F', 'B'), idle(:tudor), visit(:norman, 'E', 'A', :before('R'))]
  expect not after_reply(moves, each("WINK", "DOG", "SALT"))
    .any(letter => letter is 'J' | 'Q' | 'V' | 'X' | 'Z')
}

test "a gentle search works toward its own word, until it's too late to finish it" {
  make_barn: List<Move> = [
    visit(:roman, 'F', 'B'),
    idle(:roman),
    visit(:roman, 'E', 'A', :before('R')),
  ]
  moves = make_barn + passes_after(make_barn)
  for turns in [3, 5, 7, 9] {
    expect words.distance(after_reply(moves[..turns], "DOG", :gentle), "DOG") == 1
  }

  expect not words.shows(after_reply(moves[..11], "DOG", :gentle), "BARN")
}

test "it has a move to make with just one vowel and one consonant left" (moves: List<Move>) {
  var history = Timeline.new()
  for move in moves {
    if rules.allows(history, move) { history.add(move) }
    expect history.is_full() or not candidates("BAA", history).is_empty()
  }
}

test "it passes when every change to a letter would be unprintable" {
  // The T is watched, and the later eras turn every vowel but O into an I.
  street = Street {
    shops: [("TOT", "TAT"), ("TOT", "TET"), ("TOT", "TUT")].map(((original, rumor)) => {
      Shop { trade: "nursery", original, rumors: [rumor] }
    }),
  }

  history = timeline_of([
    visit(:victorian, 'A', 'I'),
    idle(:tudor),
    visit(:victorian, 'E', 'I'),
    idle(:tudor),
    visit(:victorian, 'U', 'I'),
    visit(:tudor, 'T', 'B', :before('Q')),
  ])
  options = candidates(street.original(), history)
  expect not options.is_empty() and not options.any(move => manners.permits(street, history, move))

  move = best_move(street, history, ["TAT"], each(Temper.all))
  expect rules.allows(history, move)
  expect history.adding(move).replay(street.original()) == "TOT TOT TOT".bytes
}

test "on any street, there's a pass until the game is over" (seed: u32, moves: List<Move>) {
  street = Game.new(seed, each(none, own_sign.parse("Eve Ivo Una"))).street
  var history = Timeline.new()
  for move in moves {
    if not rules.allows(history, move) { continue }
    passed = history.adding(pass(street, history))
    expect passed.replay(street.original()) == history.replay(street.original())
    history.add(move)
  }
}

// Whether one street is no worse than another for any rumor, and better for some, to a traveler who
// won't move again. A word of their own is then up or it isn't, however near it is.
fn ends_better(one: [u8], other: [u8], hand: [Text], suspects: [guess.Suspect]) -> Bool {
  var has_gain = false
  for guess.Suspect { word, percent } in suspects {
    (is_up, was_up) = (words.shows(one, word), words.shows(other, word))
    if hand.has(word) {
      if was_up and not is_up { return false }
      if is_up and not was_up { has_gain = true }
    } else {
      if words.distances(one, [word]) < words.distances(other, [word]) { return false }
      if was_up and not is_up and percent >= 50 { has_gain = true }
    }
  }

  has_gain
}

test "neither traveler wastes their last move" {
  var duel = Game.new(u32(each(1..=12)))
  temper = each(Temper.all)
  for _ in 0..10 { duel.play(duel.suggest(temper)) }

  original = duel.street.original()
  for traveler in timeline.Traveler.all {
    suspects = guess.suspects(traveler.opponent(), duel.street, duel.history)
    move = duel.suggest(temper)
    chosen = duel.history.adding(move).replay(original)
    for other in candidates(original, duel.history) {
      instead = duel.history.adding(other).replay(original)
      expect not ends_better(instead, chosen, duel.targets(traveler), suspects)
    }

    duel.play(move)
  }
}
