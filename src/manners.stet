// The words that the game itself never puts on a sign, and masks in `history`. The player may spell
// what they like.
import ./street { Street }
import ./timeline { Move, Timeline, through_history }

// They're slurs and obscenities, so they're written in ROT13.
const hidden_list = """
  NFF PHZ SNT SHX WNC AVT GVG JBT JBC LVQ NANY NAHF NEFR PBPX PBBA PHAG QNTB QVPX QLXR SNTF
  SHPX TBBX UBZB WNCF WVMM XVXR ANMV CNXV CVFF CBEA ENCR FUVG FYHG FCVP GVGF GJNG JNAX JBTF JBCF
  OVGPU PUVAX QVYQB ARTEB AVTTN CRAVF CEVPX CHFFL ENCRQ FUVGR JUBER SNTTBG SHPXRQ SHPXRE
  AVTTRE ENCVFG ERGNEQ FUVGGL GENAAL JNAXRE NFFUBYR ONFGNEQ SHPXVAT
  """

fn rot13(word: [u8]) -> List<u8> { word.map(letter => 'A' + (letter - 'A' + 13) % 26) }

const base_words: List<List<u8>> = hidden_list.words().map(word => rot13(word))

// All 114: each base word, and each one of four letters or more with an S at its end.
pub const unprintable: List<List<u8>> =
  base_words + base_words.filter(word => word.size >= 4).map(word => word + ['S'])

// Whether each unprintable word that's on a sign after this move already stood in that very place.
pub spec fn is_civil(street: Street, moves: [Move], move: Move) -> Bool {
  every shop in street.shops {
    before = through_history(shop.original.bytes, moves).parts(' ')
    after = through_history(shop.original.bytes, moves + [move]).parts(' ')
    every at, word in after {
      if unprintable.has(word) { before.get(at) == word }
    }
  }
}

pub fn permits(street: Street, history: Timeline, move: Move) -> Bool {
  require history.has_room(move.era)
  claim result == is_civil(street, history.moves, move)

  next = history.adding(move)
  street.shops.all(shop => not gains_unprintable(shop.sign(history), shop.sign(next)))
}

fn gains_unprintable(before: [u8], after: [u8]) -> Bool {
  claim result == any at, word in after.parts(' ') {
    unprintable.has(word) and before.parts(' ').get(at) != word
  }

  old_words = before.split(' ').list()
  for at, word in after.split(' ').list() {
    if unprintable.has(word) and old_words.get(at) != word { return true }
  }

  false
}

// Whether the text has an unprintable word just here, with no letter on either side.
spec fn is_unprintable_at(text: [u8], start: Int, end: Int) -> Bool {
  0 <= start < end <= text.size
    and (start == 0 or not text[start - 1].is_letter())
    and (end == text.size or not text[end].is_letter())
    and unprintable.has(text[start..end])
}

pub spec fn is_printable(text: [u8]) -> Bool {
  every start in 0..text.size {
    every end in start..=text.size { not is_unprintable_at(text, start, end) }
  }
}

spec fn is_in_unprintable(text: [u8], at: Int) -> Bool {
  any start in 0..=at {
    any end in at + 1..=text.size { is_unprintable_at(text, start, end) }
  }
}

fn needs_mask(text: [u8], at: Size) -> Bool {
  require at < text.size
  claim result == is_in_unprintable(text, at)

  if not text[at].is_letter() { return false }
  var start = at, end = at + 1
  while start > 0 and text[start - 1].is_letter() { start -= 1 }
  while end < text.size and text[end].is_letter() { end += 1 }
  prove unprintable.has(text[start..end]) == is_unprintable_at(text, start, end)
  unprintable.has(text[start..end])
}

pub fn masked(text: Str) -> Text {
  claim is_printable(result.bytes)

  // Each letter of an unprintable word becomes a star, and nothing else changes.
  claim result.size == text.size and every at, byte in text.bytes {
    result[at] == if is_in_unprintable(text.bytes, at) { '*' } else { byte }
  }

  bytes = List.filled_by(text.size, at => if needs_mask(text, at) { u8('*') } else { text[at] })
  bytes.into_text() else panic("only ASCII letters are masked")
}
