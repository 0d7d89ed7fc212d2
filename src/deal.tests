import ./game { Game }
import ./helpers { street_of, visit }
import ./manners { unprintable }
import ./rules
import ./spelling { Context }
import ./timeline { Timeline, Traveler }

// Each of these seeds first deals a hand with both ARK and INK, which can only come from AND.
pub const seeds_dealt_again: List<u32> = [544, 787, 202, 221, 1086]

test "a street has the fern, five other shops and 18 different rumors" (seed: u32) {
  street = street_for(seed)
  expect street.shops[0].original == "MIND THE FERN"
  expect Set.of(street.shops.map(shop => shop.trade)).size == 6
  expect Set.of(street.rumors()).size == 18
  for shop in street.shops {
    expect shop.rumors.size == 3
    for rumor in shop.rumors {
      expect words.distance(shop.original, rumor) == 2
      expect words.distance(street.original(), rumor) == 2
    }
  }
}

test "no original sign or rumor is unprintable" (seed: u32) {
  street = street_for(seed)
  expect not street.original().words().any(word => unprintable.has(word.bytes))
  expect not street.rumors().any(word => unprintable.has(word.bytes))
}

test "shops that would have to share a rumor make no street" {
  var rng = random.new(1)
  expect with_rumors(List.filled(words.lexicon.size, trades[0]), edit rng) is none
}

// Whether changes that each mend a wrong letter can turn `shown` into `word`.
fn can_make(shown: [u8], word: Str, changes: Int) -> Bool {
  if changes == 0 or shown == word.bytes { return shown == word.bytes }
  var contexts: List<Context> = [:at_start, :at_end]
  for letter in shown { contexts += [:before(letter), :after(letter)] }
  for at, from in shown {
    for context in contexts {
      move = visit(:roman, from, word[at], context)
      if rules.allows(Timeline.new(), move)
          and can_make(move.change.apply(shown), word, changes - 1) {
        return true
      }
    }
  }

  false
}

test "every possible rumor can be made in two changes" {
  for (_, original) in trades {
    rumors = words.lexicon.filter(word => words.distance(original, word) == rumor_distance)
    expect rumors.size >= rumors_per_shop
    for word in rumors {
      expect original.words().any(shown => shown.size == word.size and can_make(shown, word, 2))
    }
  }
}

fn check_deal(seed: u32) {
  game = Game.new(seed)
  expect game == Game.new(seed)
  expect Set.of(game.human_targets + game.computer_targets).size == 6
  for traveler in Traveler.all {
    hand = game.targets(traveler)
    expect hand.size == 3
    expect game.street.shops.count(shop => shop.rumors.any(word => hand.has(word))) == 3
    expect not hand.any(word => game.street.shows(game.history, word))
  }
}

test "each traveler is dealt three rumors of their own, from three shops" (seed: u32) {
  check_deal(seed)
}

test "a seed that's dealt again keeps its street, and the other rules of the deal" {
  seed = each(seeds_dealt_again)
  expect Game.new(seed).street == street_for(seed)
  check_deal(seed)
}

test "neither a word's place in the windows nor my own hand tells me who wants it" {
  games = List.filled_by(600, seed => Game.new(u32(seed)))

  // By chance, each of the 18 places is in a traveler's hand in 100 of these games.
  for traveler in Traveler.all {
    for place in 0..18 {
      dealt = games.count(game => game.targets(traveler).has(game.street.rumors()[place]))
      expect 65 <= dealt <= 135
    }
  }

  // And half of my 1,800 shops hold a word of hers too.
  contested = games.sum(game => game.street.shops.count(shop => {
    Traveler.all.all(traveler => shop.rumors.any(word => game.targets(traveler).has(word)))
  }))

  expect 840 <= contested <= 960
}

test "nobody is dealt both ARK and INK, which can only come from AND" {
  game = Game.new(each(seeds_dealt_again))
  for traveler in Traveler.all {
    expect not ["ARK", "INK"].all(word => game.targets(traveler).has(word))
  }
}

// How many differently spelled words of the signs are two letters from any of these words.
fn count_sources(street: Street, wanted: [Text]) -> Int {
  Set.of(street.shops.flat_map(shop => shop.original.words().map(shown => Text(shown))))
    .count(shown => wanted.any(word => words.distance(shown, word) == 2))
}

test "no part of a hand has more words than it has sources" {
  for seed in 0..1200 {
    game = Game.new(u32(seed))
    for traveler in Traveler.all {
      hand = game.targets(traveler)
      expect count_sources(game.street, hand) >= 3
      for word in hand {
        expect count_sources(game.street, [word]) >= 1
        expect count_sources(game.street, hand.filter(other => other != word)) >= 2
      }
    }
  }
}

test "a hand stands if a word has another source, or only the opponent needs the same one" {
  // CORN can only come from FERN, but FORK can come from FOLD.
  expect Game.new(61).targets(:human) == ["CORN", "FORK", "LIME"]
  expect Game.new(61).targets(:computer) == ["POND", "PORK", "ROOK"]

  expect Game.new(984).targets(:human) == ["ARK", "BEE", "BOG"]
  expect Game.new(984).targets(:computer) == ["DEN", "INK", "YARN"]
}

test "two signs' words are one source if they're spelled alike" {
  hand: List<Text> = ["ARK", "FORK", "INK"]
  expect not has_separate_sources(hand, street_of([
    "MIND THE FERN", "CUT AND COMB", "HEEL AND SOLE",
  ]))
  expect has_separate_sources(hand, street_of(["MIND THE FERN", "CUT AND COMB", "BOOK END"]))
}

test "a word gives up its first source to one that has no other" {
  street = street_of(["FERN FOLD", "HOT"])
  expect has_separate_sources(["FORK", "CORN", "DOG"], street)
  expect has_separate_sources(["DOG", "FORK", "CORN"], street)
  expect not has_separate_sources(["BARN", "DOG", "CORN"], street)
}

test "three words can't share two sources, though any two of them could" {
  hand: List<Text> = ["BEE", "PIE", "TOE"]
  expect not has_separate_sources(hand, street_of(["DUE SUE"]))
  expect has_separate_sources(hand, street_of(["DUE SUE", "CUE"]))

  // THE has its vowels in other places, and ZUA is three letters from each.
  expect not has_separate_sources(hand, street_of(["DUE SUE", "THE ZUA"]))
}

// So a deal that takes such a rumor from each of the six shops stands, and dealing again ends.
test "every window has a rumor that comes from a word on no other sign" {
  for (_, original) in trades {
    own_words =
      original.words().filter(word => trades.count(((_, sign)) => sign.words().has(word)) == 1)
    from_shared_words = words.lexicon
      .filter(rumor => words.distance(original, rumor) == rumor_distance)
      .filter(rumor => not own_words.any(word => words.distance(word, rumor) == rumor_distance))
    expect from_shared_words.size < rumors_per_shop
  }
}
