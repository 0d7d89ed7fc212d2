// The shops that a street is drawn from. Their rumors come from `words.lexicon`.
import ./manners { unprintable }
import ./words

// Each trade, with its sign. The florist comes first, and is on every street.
pub const trades: List<(Text, Text)> = [
  ("florist", "MIND THE FERN"),
  ("baker", "HOT OAT BUNS"),
  ("barber", "CUT AND COMB"),
  ("bank", "LEND AND SAVE"),
  ("bookshop", "GOOD OLD MAPS"),
  ("butcher", "BEST LEAN HAM"),
  ("cafe", "MINT TEA ROOM"),
  ("chandler", "MAST AND SAIL"),
  ("chemist", "SORE FOOT BALM"),
  ("cinema", "LATE FILM NOW"),
  ("cobbler", "HEEL AND SOLE"),
  ("dairy", "COLD MILK BAR"),
  ("fishmonger", "WET COD SOLD"),
  ("garage", "FAST CAR WASH"),
  ("grocer", "NEW PEA PODS"),
  ("gym", "GET FIT HERE"),
  ("hatter", "TOP HAT SALE"),
  ("laundry", "SOAK AND FOLD"),
  ("locksmith", "LOST DOOR KEY"),
  ("pet shop", "BIG DOG BEDS"),
  ("pub", "THE MAD HARE"),
  ("tailor", "FINE SILK TIES"),
]

// A street's signs and rumors come from these two lists, so none starts out unprintable.
claim trades.all(((_, sign)) => sign.bytes.split(' ').all(word => not unprintable.has(word)))
claim words.lexicon.all(word => not unprintable.has(word.bytes))
