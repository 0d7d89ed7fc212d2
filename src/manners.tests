import ./helpers { small_street, street_of, timeline_of, visit }
import ./own_shop
import ./own_sign
import ./timeline { Era }

fn permits_on(signs: [Text], moves: [Move], move: Move) -> Bool {
  permits(street_of(signs), timeline_of(moves), move)
}

test "the list is 114 different words of capitals" {
  expect Set.of(unprintable).size == 114
  expect unprintable.all(word => word.all(letter => letter is 'A'..='Z'))
  expect rot13("AMNZ") == "NZAM".bytes
}

test "no unprintable word may be made, on any sign or in any era" {
  word = each(unprintable)
  (from, to) = (u8('Q'), word[0])
  near_miss = "THE {Char(from)}{word[1..].utf8_lossy()} SHOP"
  expect not permits_on(["MIND THE FERN", near_miss], [], visit(each(Era.all), from, to))
}

test "only a whole word counts" {
  expect permits_on(["GET FITS"], [], visit(:tudor, 'G', 'T'))
  expect permits_on(["FITTER"], [], visit(:tudor, 'F', 'T'))
  expect permits_on(["GLOSS"], [], visit(:tudor, 'O', 'A'))
  expect permits_on(["RIGEL"], [], visit(:tudor, 'R', 'N'))
}

test "a word of four letters or more counts with one S added, and a shorter one doesn't" {
  expect not permits_on(["DUCKS"], [], visit(:tudor, 'U', 'I'))
  expect not permits_on(["BRICKS"], [], visit(:tudor, 'B', 'P'))
  expect permits_on(["BRICKSS"], [], visit(:tudor, 'B', 'P'))
  expect permits_on(["GUMS"], [], visit(:tudor, 'G', 'C'))
}

test "a word may not be made by feeding a later change, or by canceling one" {
  expect not permits_on(["FIT"], [visit(:victorian, 'B', 'T')], visit(:roman, 'F', 'B'))
  expect not permits_on(
    ["TAT"],
    [visit(:victorian, 'T', 'P', :after('A'))],
    visit(:roman, 'A', 'I'),
  )
}

test "a spelling that's gone by today doesn't count" {
  expect permits_on(["FIT"], [visit(:victorian, 'I', 'A')], visit(:roman, 'F', 'T'))
}

test "the player's word may stand, but not be copied, moved or turned into another" {
  mine = [visit(:roman, 'F', 'T')]
  expect permits_on(["FIT BIT HERE"], mine, visit(:tudor, 'E', 'A'))
  expect not permits_on(["FIT BIT HERE"], mine, visit(:tudor, 'B', 'T'))
  expect not permits_on(["FIT", "BIT"], mine, visit(:tudor, 'B', 'T'))
  expect not permits_on(["WOT"], [visit(:roman, 'T', 'G')], visit(:tudor, 'G', 'P'))

  // The one word goes just as the other comes.
  swap = [visit(:tudor, 'F', 'T', :at_start), visit(:tudor, 'B', 'T', :at_end)]
  expect not permits_on(["FIT TIF"], swap, visit(:roman, 'F', 'B'))
}

test "the player's own sign is kept printable too" {
  move = visit(:tudor, 'K', 'T')
  expect permits(small_street(), Timeline.new(), move)
  expect not permits(own_shop.added(small_street(), own_sign.parse("Kit")), Timeline.new(), move)
}

test "only whole words are masked, wherever they stand" {
  expect masked("TIT") == "***"
  expect masked("TIT TIT > TITS\n(TIT), TIT.") == "*** *** > ****\n(***), ***."
  harmless = each("", "GLASS NIGEL", "TITLE PETIT TI T", "Zoë")
  expect masked(harmless) == harmless
}
