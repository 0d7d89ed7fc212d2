import ./spelling { Change, Context, Letter }
import ./timeline { Era, Move, Timeline }

pub fn visit(era: Era, from: Letter, to: Letter, context: Context = :anywhere) -> Move {
  Move { era, change: Change { from, to, context } }
}

// Leaves out any move whose era is full.
pub fn timeline_of(moves: [Move]) -> Timeline {
  var history = Timeline.new()
  for move in moves {
    if history.has_room(move.era) { history.add(move) }
  }

  history
}
