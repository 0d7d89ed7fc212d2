import ./deal
import ./helpers { small_street, timeline_of, visit }
import ./own_shop
import ./own_sign
import ./timeline { Move }

test "the picture marks just what the last turn changed" {
  history = timeline_of([visit(:roman, 'F', 'B'), visit(:tudor, 'O', 'A', :before('T'))])
  expect street_picture(small_street(), history) == """
    .====== florist =======.  .======= baker ========.  .====== cobbler =======.
    |    MIND THE BERN     |  |     HAT OAT BUNS     |  |    HEEL AND SOLE     |
    |----------------------|  |------^---------------|  |----------------------|
    |__ barn  corn  wink __|  |___ burp  dog  yak ___|  |__ deer  salt  wolf __|
    """
}

test "every sign is drawn whole, within 80 columns" (seed: u32, moves: List<Move>) {
  street = deal.street_for(seed)
  history = timeline_of(moves)
  picture = street_picture(street, history)
  expect picture.lines().all(line => line.size is 0 | 76)
  for shop in street.shops {
    expect picture.contains("  {shop.sign(history).utf8_lossy()}  ")
  }
}

test "my shop starts a new row, with the usual marks and an empty window" {
  street = own_shop.added(small_street(), own_sign.parse("Christopher Anderson"))
  history = timeline_of([visit(:roman, 'R', 'N', :at_end)])
  expect street_picture(street, history) == """
    {street_picture(small_street(), history)}

    .===== your shop ======.
    | CHRISTOPHEN ANDERSON |
    |-----------^----------|
    |______________________|
    """
}
