// Reads a line that the player typed.
import ./spelling { Change, Context, Letter }
import ./timeline { Era, Move }

pub type Command =
  | play(Move)
  | preview(Move)
  | wager(Text)
  | clues
  | street
  | history
  | hint
  | help
  | quit

pub table Mistake | message: Str {
  unknown_word    | "Begin with an era, as in: tudor O to A before T. Or type help."
  bad_letters     | "After the era, name two letters, as in: O to A."
  bad_context     | "After the two letters, stop, or add one of: before T, after T, at start, at end."
}

pub fn parse(line: Str) -> Command {
  plain = line.lower_ascii().replace("->", " to ").replace(">", " to ")
  words = plain.words().list()
  match words {
    ["clues"] => :clues
    ["street"] => :street
    ["history"] => :history
    ["hint"] => :hint
    ["help"] | ["?"] => :help
    ["quit"] => :quit
    ["try", ..] => :preview(parse_move(words[1..]))
    // No word, or several, is refused later, like anything else that isn't in a window.
    ["wager", ..] => :wager(words[1..].join(" ").upper_ascii())
    else => :play(parse_move(words))
  }
}

fn parse_move(words: [Str]) -> Move {
  // In "T to D", the T is the letter to change, and not short for tudor.
  if words is [first, "to", ..] and parse_letter(first) is not none { fail Mistake.unknown_word }
  era = parse_era(words.first() else "") else fail Mistake.unknown_word

  from = parse_letter(words.get(1) else "") else fail Mistake.bad_letters
  rest = if words is [_, _, "to", ..] { words[3..] } else { words[2..] }
  to = parse_letter(rest.first() else "") else fail Mistake.bad_letters
  context = parse_context(rest[1..]) else fail Mistake.bad_context
  Move { era, change: Change { from, to, context } }
}

// An era goes by its name or its initial.
fn parse_era(word: Str) -> Era? {
  Era.all.first_where(era => word == era.name or word == era.name.first_bytes(1))
}

fn parse_letter(word: Str) -> Letter? {
  if word.size == 1 { Letter.of(word.upper_ascii()[0]) } else { none }
}

fn parse_context(words: [Str]) -> Context? {
  match words {
    [] => :anywhere
    ["before", letter] => :before(try parse_letter(letter))
    ["after", letter] => :after(try parse_letter(letter))
    ["at", "start"] => :at_start
    ["at", "end"] => :at_end
    else => none
  }
}

// What to type to play this move.
pub fn line_for(move: Move) -> Text {
  context = match move.change.context {
    :anywhere => ""
    :before(letter) => " before {Char(letter)}"
    :after(letter) => " after {Char(letter)}"
    :at_start => " at start"
    :at_end => " at end"
  }

  "{move.era.name} {Char(move.change.from)} to {Char(move.change.to)}{context}"
}
