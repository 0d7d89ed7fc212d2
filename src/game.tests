import ./helpers { idle, other_idle, passes_after, small_street, timeline_of, visit }

// A game on the small street, with these moves already in its history.
fn small_game(moves: [Move]) -> Game {
  Game {
    street: small_street(),
    history: timeline_of(moves),
    human_targets: ["BARN", "DEER", "YAK"],
    computer_targets: ["DOG", "WINK", "WOLF"],
  }
}

test "a visit to a full era is refused, and keeps the turn" {
  var game = small_game([idle(:tudor), other_idle(:tudor), idle(:tudor)])
  expect game.play(other_idle(:tudor)) fails :era_is_full(:tudor)
  expect game.next_traveler() == :computer
  game.play(other_idle(:roman))
  expect game.next_traveler() == :human
}

test "a word earns a point after each turn, and three after the last" {
  var game = small_game([visit(:roman, 'F', 'B'), visit(:roman, 'M', 'W')])
  expect game.leader() is none
  game.play(visit(:norman, 'E', 'A', :before('R')))
  game.play(visit(:norman, 'D', 'K'))
  expect (game.points("BARN"), game.points("WINK"), game.points("YAK")) == (2, 1, 0)

  for move in passes_after(game.history.moves) { game.play(move) }
  expect game.history.moves.size == 12
  expect (game.score(:human), game.score(:computer)) == (12, 11)
  expect game.leader() == :human
}

test "a word scores for its owner whoever made it, and keeps its points when it's undone" {
  game = small_game([
    visit(:tudor, 'M', 'W'),
    idle(:norman),
    visit(:tudor, 'D', 'K'),
    visit(:roman, 'M', 'F'),
  ])
  expect not game.street.shows(game.history, "WINK")
  expect (game.score(:human), game.score(:computer)) == (0, 1)
  expect game.leader() == :computer
}

test "the computer plays the same whatever words the human holds" {
  var game = Game.new(each(1, 2))
  other_hand = game.street.rumors().filter(word => not game.human_targets.has(word))
  while not game.is_over() {
    move = game.suggest(:keen)
    if game.next_traveler() == :computer {
      expect Game { ..game, human_targets: copy other_hand[..3] }.suggest(:keen) == move
    }

    game.play(move)
  }
}

test "a word made on my sign scores for whoever wants it, and closes to wagers" {
  (owner, word) = each((Traveler.human, "CAKE"), (Traveler.computer, "LARD"))
  var game = Game.new(12, own_sign.parse("Q{word[1..]}"))
  game.play(visit(:tudor, 'Q', word[0]))
  game.play(other_idle(:tudor))
  expect (game.score(owner), game.score(owner.opponent())) == (2, 0)
  expect wagers.is_closed(word, game.street, game.history)
}
