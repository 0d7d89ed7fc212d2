// Adds the player's shop to a street that has been dealt.
import ./deal { shops_per_street }
import ./own_sign { OwnSign }
import ./street { Shop, Street }
import ./words

// The sign would show this rumor from the start.
pub data HeadStart { rumor: Text }

// The street with the player's shop after the others. Its sign may show no rumor at all, since
// refusing just the secret ones would give them away.
pub fn added(street: Street, sign: OwnSign) -> Street {
  claim fails == clashes(street, sign)
  claim if succeeds { is_extension(result, street, sign) }

  if first_clash(street, sign) is some(rumor) { fail HeadStart { rumor } }
  Street { shops: street.shops + [Shop { trade: "your shop", original: sign.text, rumors: [] }] }
}

// Whether the street that this seed deals would take the sign.
pub fn seed_suits(seed: u32, sign: OwnSign?) -> Bool {
  chosen = sign else return true
  first_clash(deal.street_for(seed), chosen) is none
}

// The first rumor that the sign would show.
fn first_clash(street: Street, sign: OwnSign) -> Text? {
  claim (result is not none) == clashes(street, sign)

  street.rumors().first_where(rumor => words.shows(sign.text, rumor))
}

// Whether a word of the sign is in some shop's window.
pub spec fn clashes(street: Street, sign: OwnSign) -> Bool {
  any shop in street.shops {
    any rumor in shop.rumors { sign.text.bytes.parts(' ').has(rumor.bytes) }
  }
}

// Whether the street is the plain one, and then a shop with this sign and an empty window.
pub spec fn is_extension(street: Street, plain: Street, sign: OwnSign) -> Bool {
  street.shops.last() is some(own)
    and street.shops == plain.shops + [own]
    and own.original == sign.text
    and own.rumors.is_empty()
}

// The street as it was dealt, without any shop of the player's.
pub spec fn removed(street: Street) -> Street {
  Street { shops: street.shops.first_items(shops_per_street) }
}
