// Deals a street and two hands of secret words from a seed. Players share a street by its seed, so
// the draws have to stay as they are, and in this order.
import random
import ./stock { trades }
import ./street { Shop, Street, is_up }
import ./timeline { through_history }
import ./words

pub const shops_per_street = 6
pub const targets_each = 3
const rumors_per_shop = 3

// How many letters a rumor starts from its shop's sign. No other sign starts nearer.
const rumor_distance = 2

pub data Deal { street: Street, human_targets: List<Text>, computer_targets: List<Text> }

// Each traveler gets rumors from different shops. The two may want the same shop's sign, but never
// the same word.
pub fn Deal.from_seed(seed: u32) -> Deal {
  claim result.street == street_for(seed) and result.street.shops.size == 6
  claim is_fair_hand(result.human_targets, result.street)
    and is_fair_hand(result.computer_targets, result.street)

  var (street, rng) = draw_street(seed)

  // If either hand needs the same word of the signs twice, both are dealt again.
  loop {
    var piles = street.shops.map(shop => shop.rumors)
    computer_targets = draw_hand(edit piles, edit rng)
    human_targets = draw_hand(edit piles, edit rng)
    if has_separate_sources(computer_targets, street)
        and has_separate_sources(human_targets, street) {
      return Deal { street, human_targets, computer_targets }
    }
  }
}

// The street of this seed's deal, without dealing any words. `own_shop.seed_suits` judges a seed by
// it, so it has to draw just as `Deal.from_seed` does. That's why the two share `draw_street`.
pub fn street_for(seed: u32) -> Street { draw_street(seed).0 }

// Also returns the generator as the street leaves it, to draw the hands from.
fn draw_street(seed: u32) -> (Street, random.Rng) {
  claim result.0.shops.size == 6 and every shop in result.0.shops { shop.rumors.size == 3 }
  claim gives_no_head_start(result.0)

  var rng = random.new(seed)

  // Now and then a shop's neighbors leave it too few rumors, and other shops are tried.
  loop {
    var chosen = rng.sample(trades[1..], shops_per_street - 1)
    chosen.insert(0, trades[0])
    if with_rumors(chosen, edit rng) is some(street) { return (street, rng) }
  }
}

// Fills each chosen shop's window, or returns none if too few rumors are left for one.
fn with_rumors(chosen: [(Text, Text)], edit rng: random.Rng) -> Street? {
  claim if result is some(street) { gives_no_head_start(street) }

  all_signs = chosen.map(((_, original)) => original).join(" ")
  var unused = words.lexicon.filter(word => words.distance(all_signs, word) == rumor_distance)
  var shops = List<Shop>()
  for at, (trade, original) in chosen {
    invariant shops.size == at and every i in 0..at { shops[i].original == chosen[i].1 }
    invariant every word in unused { not all_signs.bytes.parts(' ').has(word.bytes) }
    invariant every shop in shops {
      every word in shop.rumors { not all_signs.bytes.parts(' ').has(word.bytes) }
    }

    nearby = unused.filter(word => words.distance(original, word) == rumor_distance)
    if nearby.size < rumors_per_shop { return none }
    rumors = rng.sample(nearby, rumors_per_shop).sorted()
    unused.retain(word => not rumors.has(word))
    shops.push(Shop { trade, original, rumors })
  }

  proof joining_keeps_words(chosen.map(((_, original)) => original))
  prove every shop in shops {
    through_history(shop.original.bytes, []) == shop.original.bytes
  }

  Street { shops }
}

proof fn joining_keeps_words(signs: [Text]) {
  claim every sign in signs {
    every word in sign.bytes.parts(' ') { signs.join(" ").parts(' ').has(word) }
  }

  if signs.size > 1 {
    rest = signs[..signs.size - 1]
    joining_keeps_words(rest)
  }
}

// Takes one rumor from each of three piles.
fn draw_hand(edit piles: List<List<Text>>, edit rng: random.Rng) -> List<Text> {
  claim result.size == targets_each
  claim every word in result { is_in_piles(word, old piles) }
  claim every pile in piles {
    every word in pile { is_in_piles(word, old piles) }
  }

  rng.shuffle(edit piles)
  var hand = List<Text>()
  for edit pile in piles[..targets_each] { hand.push(pile.remove(rng.below(pile.size))) }
  hand.sorted()
}

spec fn is_in_piles(word: Text, piles: [List<Text>]) -> Bool {
  any pile in piles { pile.has(word) }
}

// Whether a hand's three words can come from three differently spelled words of the original signs.
// Two that are spelled alike always change alike, so they count as one.
pub fn has_separate_sources(hand: [Text], street: Street) -> Bool {
  [first, second, third] = hand.map(rumor => sources(rumor, street)) else return false
  first.any(a => second.any(b => third.any(c => a != b and a != c and b != c)))
}

// The words that a rumor can be made from, on any of the original signs.
fn sources(rumor: Str, street: Street) -> List<Text> {
  street.original()
    .words()
    .map(word => Text(word))
    .filter(word => words.distance(word, rumor) == rumor_distance)
}

// Whether the hand is three of the street's rumors, with none on an original sign.
pub spec fn is_fair_hand(hand: [Text], street: Street) -> Bool {
  hand.size == 3 and every word in hand {
    street.shops.any(shop => shop.rumors.has(word)) and not is_up(word, street, [])
  }
}

// Whether no rumor is on any of the original signs.
spec fn gives_no_head_start(street: Street) -> Bool {
  every shop in street.shops {
    every rumor in shop.rumors { not is_up(rumor, street, []) }
  }
}
