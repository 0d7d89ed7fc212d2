import ./helpers { street_of, timeline_of, visit }

test "a word counts on any shop's sign" {
  florist = Shop { trade: "florist", original: "MIND THE FERN", rumors: ["BARN"] }
  baker = Shop { trade: "baker", original: "HOT OAT BUNS", rumors: [] }
  street = Street { shops: [florist, baker] }
  history =
    timeline_of([visit(:roman, 'U', 'A'), visit(:norman, 'N', 'R'), visit(:tudor, 'S', 'N')])
  expect florist.sign(history) == "MIRD THE FERR".bytes
  expect street.shows(history, "BARN") and not street.shows(Timeline.new(), "BARN")
}

test "a tie for nearest goes to the first at the rumor's shop, or else the first on the street" {
  (sign, expected) = each(("COT BAR HAT", "BAR"), ("COT", "MAD"), ("MILK", "MAD"))
  var street = street_of(["HOT MAD CAT", sign, "FAN"])
  street.shops[1].rumors = ["RAM"]
  expect street.nearest(Timeline.new(), "RAM") == expected.bytes
  expect street.nearest(timeline_of([visit(:roman, 'F', 'R')]), "RAM") == "RAN".bytes
}
