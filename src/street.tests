import ./helpers { street_of, timeline_of, visit }
import ./manners { unprintable }
import ./rules
import ./spelling { Context }

test "a street has the fern, five other shops and 18 different rumors" (seed: u32) {
  var rng = random.new(seed)
  street = Street.generate(edit rng)
  expect street.shops[0].original == "MIND THE FERN"
  expect Set.of(street.shops.map(shop => shop.trade)).size == 6
  expect Set.of(street.rumors()).size == 18
  for shop in street.shops {
    expect shop.rumors.size == 3
    for rumor in shop.rumors {
      expect words.distance(shop.original, rumor) == 2
      expect words.distance(street.original(), rumor) == 2
    }
  }
}

test "no original sign or rumor is unprintable" (seed: u32) {
  var rng = random.new(seed)
  street = Street.generate(edit rng)
  expect not street.original().words().any(word => unprintable.has(word.bytes))
  expect not street.rumors().any(word => unprintable.has(word.bytes))
}

test "shops that would have to share a rumor make no street" {
  var rng = random.new(1)
  expect with_rumors(List.filled(words.lexicon.size, trades[0]), edit rng) is none
}

test "a word counts on any shop's sign" {
  florist = Shop { trade: "florist", original: "MIND THE FERN", rumors: ["BARN"] }
  baker = Shop { trade: "baker", original: "HOT OAT BUNS", rumors: [] }
  street = Street { shops: [florist, baker] }
  history =
    timeline_of([visit(:roman, 'U', 'A'), visit(:norman, 'N', 'R'), visit(:tudor, 'S', 'N')])
  expect florist.sign(history) == "MIRD THE FERR".bytes
  expect street.shows(history, "BARN") and not street.shows(Timeline.new(), "BARN")
}

test "a tie for nearest goes to the first at the rumor's shop, or else the first on the street" {
  (sign, expected) = each(("COT BAR HAT", "BAR"), ("COT", "MAD"), ("MILK", "MAD"))
  var street = street_of(["HOT MAD CAT", sign, "FAN"])
  street.shops[1].rumors = ["RAM"]
  expect street.nearest(Timeline.new(), "RAM") == expected.bytes
  expect street.nearest(timeline_of([visit(:roman, 'F', 'R')]), "RAM") == "RAN".bytes
}

test "two signs' words are one source if they're spelled alike" {
  hand: List<Text> = ["ARK", "FORK", "INK"]
  expect not street_of(["MIND THE FERN", "CUT AND COMB", "HEEL AND SOLE"])
    .has_separate_sources(hand)
  expect street_of(["MIND THE FERN", "CUT AND COMB", "BOOK END"]).has_separate_sources(hand)
}

test "a word gives up its first source to one that has no other" {
  street = street_of(["FERN FOLD", "HOT"])
  expect street.has_separate_sources(["FORK", "CORN", "DOG"])
  expect street.has_separate_sources(["DOG", "FORK", "CORN"])
  expect not street.has_separate_sources(["BARN", "DOG", "CORN"])
}

test "three words can't share two sources, though any two of them could" {
  hand: List<Text> = ["BEE", "PIE", "TOE"]
  expect not street_of(["DUE SUE"]).has_separate_sources(hand)
  expect street_of(["DUE SUE", "CUE"]).has_separate_sources(hand)

  // THE has its vowels in other places, and ZUA is three letters from each.
  expect not street_of(["DUE SUE", "THE ZUA"]).has_separate_sources(hand)
}

// Whether changes that each mend a wrong letter can turn `shown` into `word`.
fn can_make(shown: [u8], word: Str, changes: Int) -> Bool {
  if changes == 0 or shown == word.bytes { return shown == word.bytes }
  var contexts: List<Context> = [:at_start, :at_end]
  for letter in shown { contexts += [:before(letter), :after(letter)] }
  for at, from in shown {
    for context in contexts {
      move = visit(:roman, from, word[at], context)
      if rules.allows(Timeline.new(), move)
          and can_make(move.change.apply(shown), word, changes - 1) {
        return true
      }
    }
  }

  false
}

test "every possible rumor can be made in two changes" {
  for (_, original) in trades {
    rumors = words.lexicon.filter(word => words.distance(original, word) == rumor_distance)
    expect rumors.size >= rumors_per_shop
    for word in rumors {
      expect original.words().any(shown => shown.size == word.size and can_make(shown, word, 2))
    }
  }
}

// So a deal that takes such a rumor from each of the six shops stands, and dealing again ends.
test "every window has a rumor that comes from a word on no other sign" {
  for (_, original) in trades {
    own_words =
      original.words().filter(word => trades.count(((_, sign)) => sign.words().has(word)) == 1)
    from_shared_words = words.lexicon
      .filter(rumor => words.distance(original, rumor) == rumor_distance)
      .filter(rumor => not own_words.any(word => words.distance(word, rumor) == rumor_distance))
    expect from_shared_words.size < rumors_per_shop
  }
}
