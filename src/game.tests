import ./helpers { idle, other_idle, passes_after, small_street, timeline_of, visit }
import ./words

// Each of these seeds first deals a hand with both ARK and INK, which can only come from AND.
const seeds_dealt_again: List<u32> = [544, 787, 202, 221, 1086]

// A game on the small street, with these moves already in its history.
fn small_game(moves: [Move]) -> Game {
  Game {
    street: small_street(),
    history: timeline_of(moves),
    human_targets: ["BARN", "DEER", "YAK"],
    computer_targets: ["DOG", "WINK", "WOLF"],
  }
}

fn check_deal(seed: u32) {
  game = Game.new(seed)
  expect game == Game.new(seed)
  expect Set.of(game.human_targets + game.computer_targets).size == 6
  for traveler in Traveler.all {
    hand = game.targets(traveler)
    expect hand.size == 3
    expect game.street.shops.count(shop => shop.rumors.any(word => hand.has(word))) == 3
    expect not hand.any(word => game.street.shows(game.history, word))
  }
}

test "each traveler is dealt three rumors of their own, from three shops" (seed: u32) {
  check_deal(seed)
}

test "a seed that's dealt again keeps its street, and the other rules of the deal" {
  seed = each(seeds_dealt_again)
  var rng = random.new(seed)
  expect Game.new(seed).street == Street.generate(edit rng)
  check_deal(seed)
}

test "neither a word's place in the windows nor my own hand tells me who wants it" {
  games = List.filled_by(600, seed => Game.new(u32(seed)))

  // By chance, each of the 18 places is in a traveler's hand in 100 of these games.
  for traveler in Traveler.all {
    for place in 0..18 {
      dealt = games.count(game => game.targets(traveler).has(game.street.rumors()[place]))
      expect 65 <= dealt <= 135
    }
  }

  // And half of my 1,800 shops hold a word of hers too.
  contested = games.sum(game => game.street.shops.count(shop => {
    Traveler.all.all(traveler => shop.rumors.any(word => game.targets(traveler).has(word)))
  }))

  expect 840 <= contested <= 960
}

test "a visit to a full era is refused, and keeps the turn" {
  var game = small_game([idle(:tudor), other_idle(:tudor), idle(:tudor)])
  expect game.play(other_idle(:tudor)) fails :era_is_full(:tudor)
  expect game.next_traveler() == :computer
  game.play(other_idle(:roman))
  expect game.next_traveler() == :human
}

test "a word earns a point after each turn, and three after the last" {
  var game = small_game([visit(:roman, 'F', 'B'), visit(:roman, 'M', 'W')])
  expect game.leader() is none
  game.play(visit(:norman, 'E', 'A', :before('R')))
  game.play(visit(:norman, 'D', 'K'))
  expect (game.points("BARN"), game.points("WINK"), game.points("YAK")) == (2, 1, 0)

  for move in passes_after(game.history.moves) { game.play(move) }
  expect game.history.moves.size == 12
  expect (game.score(:human), game.score(:computer)) == (12, 11)
  expect game.leader() == :human
}

test "a word scores for its owner whoever made it, and keeps its points when it's undone" {
  game = small_game([
    visit(:tudor, 'M', 'W'),
    idle(:norman),
    visit(:tudor, 'D', 'K'),
    visit(:roman, 'M', 'F'),
  ])
  expect not game.street.shows(game.history, "WINK")
  expect (game.score(:human), game.score(:computer)) == (0, 1)
  expect game.leader() == :computer
}

test "the computer plays the same whatever words the human holds" {
  var game = Game.new(each(1, 2))
  other_hand = game.street.rumors().filter(word => not game.human_targets.has(word))
  while not game.is_over() {
    move = game.suggest(:keen)
    if game.next_traveler() == :computer {
      expect Game { ..game, human_targets: copy other_hand[..3] }.suggest(:keen) == move
    }

    game.play(move)
  }
}

test "nobody is dealt both ARK and INK, which can only come from AND" {
  game = Game.new(each(seeds_dealt_again))
  for traveler in Traveler.all {
    expect not ["ARK", "INK"].all(word => game.targets(traveler).has(word))
  }
}

// How many differently spelled words of the signs are two letters from any of these words.
fn count_sources(street: Street, wanted: [Text]) -> Int {
  Set.of(street.shops.flat_map(shop => shop.original.words().map(shown => Text(shown))))
    .count(shown => wanted.any(word => words.distance(shown, word) == 2))
}

test "no part of a hand has more words than it has sources" {
  for seed in 0..1200 {
    game = Game.new(u32(seed))
    for traveler in Traveler.all {
      hand = game.targets(traveler)
      expect count_sources(game.street, hand) >= 3
      for word in hand {
        expect count_sources(game.street, [word]) >= 1
        expect count_sources(game.street, hand.filter(other => other != word)) >= 2
      }
    }
  }
}

test "a hand stands if a word has another source, or only the opponent needs the same one" {
  // CORN can only come from FERN, but FORK can come from FOLD.
  expect Game.new(61).targets(:human) == ["CORN", "FORK", "LIME"]
  expect Game.new(61).targets(:computer) == ["POND", "PORK", "ROOK"]

  expect Game.new(984).targets(:human) == ["ARK", "BEE", "BOG"]
  expect Game.new(984).targets(:computer) == ["DEN", "INK", "YARN"]
}

fn check_deal_with_sign(seed: u32, typed: Str) {
  (plain, mine) = (Game.new(seed), Game.new(seed, own_sign.parse(typed)))
  expect mine.street.shops.size == 7 and mine.street.shops[..6] == plain.street.shops
  expect Traveler.all.all(traveler => mine.targets(traveler) == plain.targets(traveler))
}

test "my sign alters none of a seed's shops, windows or words" (seed: u32) {
  check_deal_with_sign(seed, "Anna and Joe")
}

test "my sign doesn't save a hand from being dealt again" {
  // END would be a second source for INK.
  check_deal_with_sign(each(seeds_dealt_again), "Book End")
}

test "my sign may have no word from the windows, whoever wants it" (seed: u32) {
  for word in Game.new(seed).street.rumors() {
    expect Game.new(seed, own_sign.parse("the {word}")) fails own_shop.HeadStart { rumor: word }
    check_deal_with_sign(seed, "{word}ery")
  }
}

test "a word made on my sign scores for whoever wants it, and closes to wagers" {
  (owner, word) = each((Traveler.human, "CAKE"), (Traveler.computer, "LARD"))
  var game = Game.new(12, own_sign.parse("Q{word[1..]}"))
  game.play(visit(:tudor, 'Q', word[0]))
  game.play(other_idle(:tudor))
  expect (game.score(owner), game.score(owner.opponent())) == (2, 0)
  expect wagers.is_closed(word, game.street, game.history)
}

// So the search for a fresh seed soon ends.
test "even the three commonest rumors leave a sign at least one seed in ten" {
  var counts = Map<Text, Int>()
  for seed in 0..600 {
    for rumor in Game.new(u32(seed)).street.rumors() { counts.increment(rumor) }
  }

  most_ruled_out = counts.values().sorted().last_items(3).sum()
  expect 600 - most_ruled_out >= 60
}
