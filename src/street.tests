import ./helpers { timeline_of, visit }

test "a street has the fern, five other shops and 18 different rumors" (seed: u32) {
  var rng = random.new(seed)
  street = Street.generate(edit rng)
  expect street.shops[0].original == "MIND THE FERN"
  expect Set.of(street.shops.map(shop => shop.trade)).size == 6
  expect Set.of(street.rumors()).size == 18
  for shop in street.shops {
    expect shop.rumors.size == 3
    for rumor in shop.rumors {
      expect words.distance(shop.original, rumor) == 2
      expect words.distance(street.original(), rumor) == 2
    }
  }
}

test "a word counts on any shop's sign" {
  florist = Shop { trade: "florist", original: "MIND THE FERN", rumors: ["BARN"] }
  baker = Shop { trade: "baker", original: "HOT OAT BUNS", rumors: [] }
  street = Street { shops: [florist, baker] }
  history = timeline_of([visit(:roman, 'U', 'A'), visit(:saxon, 'N', 'R'), visit(:tudor, 'S', 'N')])
  expect florist.sign(history) == "MIRD THE FERR".bytes
  expect street.shows(history, "BARN") and not street.shows(Timeline.new(), "BARN")
}
