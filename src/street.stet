// The modern street, which both travelers can see.
import random
import ./stock { trades }
import ./timeline { Move, Timeline, through_history }
import ./words { letters_apart }

pub const targets_each = 3
pub const shops_per_street = 6
const rumors_per_shop = 3
const rumor_distance = 2

// A shop's rumors are words that its sign could come to show. Every secret word is some shop's
// rumor, which gives each traveler a short list of suspects.
pub data Shop { trade: Text, original: Text, rumors: List<Text> }

pub data Street { shops: List<Shop> }

// A sign is never stored, so it can't fall behind the timeline.
pub fn Shop.sign(self, history: Timeline) -> List<u8> {
  claim result == through_history(@original.bytes, history.moves)

  history.replay(@original)
}

// Whether these moves leave `word` on some sign, as a whole word.
pub spec fn is_up(word: Str, street: Street, moves: [Move]) -> Bool {
  any shop in street.shops {
    through_history(shop.original.bytes, moves).parts(' ').has(word.bytes)
  }
}

pub fn Street.shows(self, history: Timeline, word: Str) -> Bool {
  claim result == is_up(word, self, history.moves)

  @shops.any(shop => words.shows(shop.sign(history), word))
}

spec fn Shop.words_after(self, moves: [Move]) -> [[u8]] {
  through_history(@original.bytes, moves).parts(' ')
}

// Whether `shown` could become `word`, and these moves leave no nearer word on any sign.
spec fn is_nearest(shown: [u8], word: Str, street: Street, moves: [Move]) -> Bool {
  letters_apart(shown, word) is some(fewest) and every shop in street.shops {
    every other in shop.words_after(moves) {
      if letters_apart(other, word) is some(count) { fewest <= count }
    }
  }
}

// The word of today's signs that a rumor is best made from. Of those that are fewest letters from
// it, that's the first at the shop with the rumor in its window, or else the first on the street.
pub fn Street.nearest(self, history: Timeline, rumor: Str) -> List<u8> {
  claim any shop in @shops { shop.words_after(history.moves).has(result) }
  claim is_nearest(result, rumor, self, history.moves)

  // It's from a shop with the rumor in its window, whenever such a shop has one of the nearest.
  claim every shop in @shops {
    every shown in shop.words_after(history.moves) {
      if shop.rumors.has(rumor) and is_nearest(shown, rumor, self, history.moves) {
        any home in @shops {
          home.rumors.has(rumor) and home.words_after(history.moves).has(result)
        }
      }
    }
  }

  fewest = @shops.filter_map(shop => words.distance(shop.sign(history), rumor)).min()
    else panic("a rumor never goes out of reach")
  tied = @shops.filter(shop => words.distance(shop.sign(history), rumor) == fewest)
  chosen = tied.first_where(shop => shop.rumors.has(rumor)) else tied[0]
  words.nearest(chosen.sign(history), rumor) else panic("its sign has a word that near")
}

pub fn Street.rumors(self) -> List<Text> { @shops.flat_map(shop => shop.rumors) }

// All the original signs as one text, which replays as they do since no change crosses a space.
pub fn Street.original(self) -> Text { @shops.map(shop => shop.original).join(" ") }

// The words that a rumor can be made from, on any of the original signs.
fn Street.sources(self, rumor: Str) -> List<Text> {
  @original()
    .words()
    .map(word => Text(word))
    .filter(word => words.distance(word, rumor) == rumor_distance)
}

// Whether a hand's three words can come from three differently spelled words of the original signs.
// Two that are spelled alike always change alike, so they count as one.
pub fn Street.has_separate_sources(self, hand: [Text]) -> Bool {
  [first, second, third] = hand.map(rumor => @sources(rumor)) else return false
  first.any(a => second.any(b => third.any(c => a != b and a != c and b != c)))
}

// Whether no rumor is on any of the original signs.
pub spec fn Street.gives_no_head_start(self) -> Bool {
  every shop in @shops {
    every rumor in shop.rumors { not is_up(rumor, self, []) }
  }
}

pub fn Street.generate(edit rng: random.Rng) -> Street {
  claim result.shops.size == 6 and every shop in result.shops { shop.rumors.size == 3 }
  claim result.gives_no_head_start()

  // Now and then a shop's neighbors leave it too few rumors, and other shops are tried.
  loop {
    var chosen = rng.sample(trades[1..], shops_per_street - 1)
    chosen.insert(0, trades[0])
    if with_rumors(chosen, edit rng) is some(street) { return street }
  }
}

fn with_rumors(chosen: [(Text, Text)], edit rng: random.Rng) -> Street? {
  claim if result is some(street) { street.gives_no_head_start() }

  all_signs = chosen.map(((_, original)) => original).join(" ")
  var unused = words.lexicon.filter(word => words.distance(all_signs, word) == rumor_distance)
  var shops = List<Shop>()
  for at, (trade, original) in chosen {
    invariant shops.size == at and every i in 0..at { shops[i].original == chosen[i].1 }
    invariant every word in unused { not all_signs.bytes.parts(' ').has(word.bytes) }
    invariant every shop in shops {
      every word in shop.rumors { not all_signs.bytes.parts(' ').has(word.bytes) }
    }

    nearby = unused.filter(word => words.distance(original, word) == rumor_distance)
    if nearby.size < rumors_per_shop { return none }
    rumors = rng.sample(nearby, rumors_per_shop).sorted()
    unused.retain(word => not rumors.has(word))
    shops.push(Shop { trade, original, rumors })
  }

  proof joining_keeps_words(chosen.map(((_, original)) => original))
  prove every shop in shops {
    through_history(shop.original.bytes, []) == shop.original.bytes
  }

  Street { shops }
}

proof fn joining_keeps_words(signs: [Text]) {
  claim every sign in signs {
    every word in sign.bytes.parts(' ') { signs.join(" ").parts(' ').has(word) }
  }

  if signs.size > 1 {
    rest = signs[..signs.size - 1]
    joining_keeps_words(rest)
  }
}
