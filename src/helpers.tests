// The moves, timelines and streets that several modules' tests build on.
import ./spelling { Change, Context, Letter }
import ./street { Shop, Street }
import ./timeline { Era, Move, Timeline }

pub fn visit(era: Era, from: Letter, to: Letter, context: Context = :anywhere) -> Move {
  Move { era, change: Change { from, to, context } }
}

// Leaves out any move whose era is full.
pub fn timeline_of(moves: [Move]) -> Timeline {
  var history = Timeline.new()
  for move in moves {
    if history.has_room(move.era) { history.add(move) }
  }

  history
}

pub fn small_street() -> Street {
  Street {
    shops: [
      Shop { trade: "florist", original: "MIND THE FERN", rumors: ["BARN", "CORN", "WINK"] },
      Shop { trade: "baker", original: "HOT OAT BUNS", rumors: ["BURP", "DOG", "YAK"] },
      Shop { trade: "cobbler", original: "HEEL AND SOLE", rumors: ["DEER", "SALT", "WOLF"] },
    ],
  }
}

// A street of just these signs, with empty windows.
pub fn street_of(signs: [Text]) -> Street {
  Street { shops: signs.map(original => Shop { trade: "shop", original, rumors: [] }) }
}

// Two moves that change none of `small_street`'s signs, and may follow each other.
pub fn idle(era: Era) -> Move { visit(era, 'Q', 'Z') }
pub fn other_idle(era: Era) -> Move { visit(era, 'J', 'V') }

// The rest of a game in which both travelers pass after these moves, each in the oldest open era.
pub fn passes_after(moves: [Move]) -> List<Move> {
  var passes = List<Move>()
  while timeline_of(moves + passes).open_eras().first() is some(era) {
    passes.push(if passes.size % 2 == 0 { idle(era) } else { other_idle(era) })
  }

  passes
}
