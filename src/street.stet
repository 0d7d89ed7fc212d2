// The modern street, which both travelers can see, and what its signs say today.
import ./timeline { Move, Timeline, through_history }
import ./words { letters_apart }

// A shop's rumors are the words in its window, which its sign could come to show. Every secret word
// is some shop's rumor, which gives each traveler a short list of suspects.
pub data Shop { trade: Text, original: Text, rumors: List<Text> }

pub data Street { shops: List<Shop> }

// A sign is never stored, so it can't fall behind the timeline.
pub fn Shop.sign(self, history: Timeline) -> List<u8> {
  claim result == through_history(@original.bytes, history.moves)

  history.replay(@original)
}

// Whether these moves leave `word` on some sign, as a whole word.
pub spec fn is_up(word: Str, street: Street, moves: [Move]) -> Bool {
  any shop in street.shops {
    through_history(shop.original.bytes, moves).parts(' ').has(word.bytes)
  }
}

pub fn Street.shows(self, history: Timeline, word: Str) -> Bool {
  claim result == is_up(word, self, history.moves)

  @shops.any(shop => words.shows(shop.sign(history), word))
}

spec fn Shop.words_after(self, moves: [Move]) -> [[u8]] {
  through_history(@original.bytes, moves).parts(' ')
}

// Whether `shown` could become `word`, and these moves leave no nearer word on any sign.
spec fn is_nearest(shown: [u8], word: Str, street: Street, moves: [Move]) -> Bool {
  letters_apart(shown, word) is some(fewest) and every shop in street.shops {
    every other in shop.words_after(moves) {
      if letters_apart(other, word) is some(count) { fewest <= count }
    }
  }
}

// The word of today's signs that a rumor is best made from. Of those that are fewest letters from
// it, that's the first at the shop with the rumor in its window, or else the first on the street.
pub fn Street.nearest(self, history: Timeline, rumor: Str) -> List<u8> {
  claim any shop in @shops { shop.words_after(history.moves).has(result) }
  claim is_nearest(result, rumor, self, history.moves)

  // It's from a shop with the rumor in its window, whenever such a shop has one of the nearest.
  claim every shop in @shops {
    every shown in shop.words_after(history.moves) {
      if shop.rumors.has(rumor) and is_nearest(shown, rumor, self, history.moves) {
        any home in @shops {
          home.rumors.has(rumor) and home.words_after(history.moves).has(result)
        }
      }
    }
  }

  fewest = @shops.filter_map(shop => words.distance(shop.sign(history), rumor)).min()
    else panic("a rumor never goes out of reach")
  tied = @shops.filter(shop => words.distance(shop.sign(history), rumor) == fewest)
  chosen = tied.first_where(shop => shop.rumors.has(rumor)) else tied[0]
  words.nearest(chosen.sign(history), rumor) else panic("its sign has a word that near")
}

pub fn Street.rumors(self) -> List<Text> { @shops.flat_map(shop => shop.rumors) }

// All the original signs as one text, which replays as they do since no change crosses a space.
pub fn Street.original(self) -> Text { @shops.map(shop => shop.original).join(" ") }
