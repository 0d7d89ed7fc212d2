// One spelling change, and what it does to a text. A text is words in capitals, with spaces between
// them.

pub type Letter = u8 where 'A' <= it <= 'Z'

// Where in a word a letter has to stand for a change to reach it.
pub type Context = anywhere | before(Letter) | after(Letter) | at_start | at_end

pub data Change { from: Letter, to: Letter, context: Context }

// Y counts as a consonant.
pub fn is_vowel(letter: u8) -> Bool { letter is 'A' | 'E' | 'I' | 'O' | 'U' }

// What the letter at `at` becomes. Its neighbors are read as they were before the change.
pub spec fn letter_after(change: Change, text: [u8], at: Int) -> u8 {
  require 0 <= at < text.size

  is_reached = match change.context {
    :anywhere => true
    :before(next) => at + 1 < text.size and text[at + 1] == next
    :after(previous) => at > 0 and text[at - 1] == previous
    :at_start => at == 0 or text[at - 1] == ' '
    :at_end => at + 1 == text.size or text[at + 1] == ' '
  }

  if text[at] == change.from and is_reached { change.to } else { text[at] }
}

pub spec fn respelled(change: Change, text: [u8]) -> [u8] {
  claim result.size == text.size

  range_list(0, text.size).map(at => letter_after(change, text, at))
}

// The characters on either side of `at`. A text's edges count as spaces.
pub fn neighbors(text: [u8], at: Size) -> (u8, u8) {
  (text.get(at - 1) else ' ', text.get(at + 1) else ' ')
}

fn Context.matches(self, text: [u8], at: Size) -> Bool {
  (left, right) = neighbors(text, at)
  match self {
    :anywhere => true
    :before(letter) => right == letter
    :after(letter) => left == letter
    :at_start => left == ' '
    :at_end => right == ' '
  }
}

pub fn Change.apply(self, text: [u8]) -> List<u8> {
  claim result == respelled(self, text)

  // Words are never split or joined, and no other letter is harmed.
  claim result.size == text.size
  claim every at in 0..text.size { (result[at] == ' ') == (text[at] == ' ') }
  claim every at in 0..text.size {
    if text[at] != @from { result[at] == text[at] }
  }

  List.filled_by(text.size, at => {
    if text[at] == @from and @context.matches(text, at) { u8(@to) } else { text[at] }
  })
}

// Says what the change does, as in "every O before T becomes A".
pub fn Change.describe(self) -> Text {
  place = match @context {
    :anywhere => ""
    :before(letter) => " before {Char(letter)}"
    :after(letter) => " after {Char(letter)}"
    :at_start => " that starts a word"
    :at_end => " that ends a word"
  }

  "every {Char(@from)}{place} becomes {Char(@to)}"
}
