// The sign that the player chooses for a shop of their own.
import ./manners { unprintable }

const max_words = 3
const max_characters = 20

pub type OwnSign { pub readonly text: Text }
  // Like any other sign, it doesn't start out unprintable.
  claim every word in @text.bytes.parts(' ') { not unprintable.has(word) }

// Each message follows the option's name.
pub table Flaw | message: LogLine {
  not_letters  | "may only have the letters A to Z, and spaces"
  word_count   | "has to have one to three words"
  too_long     | "may have 20 characters at most, counting one space between words"
  unprintable  | "has a word that no sign may start out with"
}

pub fn parse(typed: Str) -> OwnSign {
  capitals = typed.upper_ascii()
  if not capitals.bytes.all(byte => byte is 'A'..='Z' | ' ') { fail Flaw.not_letters }

  words = capitals.words().list()
  if not 1 <= words.size <= max_words { fail Flaw.word_count }

  text = words.join(" ")
  if text.size > max_characters { fail Flaw.too_long }
  if text.bytes.split(' ').any(word => unprintable.has(word)) { fail Flaw.unprintable }
  OwnSign { text }
}
