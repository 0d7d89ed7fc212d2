import ./deal { seeds_dealt_again }
import ./game { Game }
import ./timeline { Traveler }

fn check_deal_with_sign(seed: u32, typed: Str) {
  (plain, mine) = (Game.new(seed), Game.new(seed, own_sign.parse(typed)))
  expect mine.street.shops.size == 7 and mine.street.shops[..6] == plain.street.shops
  expect Traveler.all.all(traveler => mine.targets(traveler) == plain.targets(traveler))
}

test "my sign alters none of a seed's shops, windows or words" (seed: u32) {
  check_deal_with_sign(seed, "Anna and Joe")
}

test "my sign doesn't save a hand from being dealt again" {
  // END would be a second source for INK.
  check_deal_with_sign(each(seeds_dealt_again), "Book End")
}

test "my sign may have no word from the windows, whoever wants it" (seed: u32) {
  for word in Game.new(seed).street.rumors() {
    expect Game.new(seed, own_sign.parse("the {word}")) fails own_shop.HeadStart { rumor: word }
    check_deal_with_sign(seed, "{word}ery")
  }
}

// So the search for a fresh seed soon ends.
test "even the three commonest rumors leave a sign at least one seed in ten" {
  var counts = Map<Text, Int>()
  for seed in 0..600 {
    for rumor in Game.new(u32(seed)).street.rumors() { counts.increment(rumor) }
  }

  most_ruled_out = counts.values().sorted().last_items(3).sum()
  expect 600 - most_ruled_out >= 60
}
