// The changes that the travelers have left in history, and how they replay. All of it is public
// knowledge.
import ./spelling { Change, respelled }

// The oldest comes first.
pub table Era | title: Str  | year: Int | scene: Str {
  roman       | "Roman"     | 120       | "A stonecutter's chisel slips"
  norman      | "Norman"    | 1086      | "A Domesday clerk nods off"
  tudor       | "Tudor"     | 1540      | "A printer drops his type"
  victorian   | "Victorian" | 1870      | "A telegraph key sticks"
}

pub const changes_per_era = 3
pub const total_turns = changes_per_era * Era.all.size

pub type Traveler = human | computer

pub table Traveler.opponent(self) -> Traveler {
  :human    => :computer
  :computer => :human
}

// Who plays a turn. Turns count from 0.
pub fn traveler_on(turn: Size) -> Traveler {
  if turn % 2 == 0 { :human } else { :computer }
}

pub data Move { era: Era, change: Change }

// The moves, in the order that they were played.
pub type Timeline { pub readonly moves: List<Move> = [] }
  claim every era: Era { @moves.count(move => move.era == era) <= changes_per_era }

pub fn Timeline.new() -> Timeline { Timeline {} }

// The round that the next turn belongs to. Rounds count from 1.
pub fn Timeline.round(self) -> Int { @moves.size / 2 + 1 }

// How many more changes an era can hold.
pub fn Timeline.room(self, era: Era) -> Int {
  changes_per_era - @moves.count(move => move.era == era)
}

pub fn Timeline.has_room(self, era: Era) -> Bool { @room(era) > 0 }

pub fn Timeline.open_eras(self) -> List<Era> { Era.all.filter(era => @has_room(era)) }

pub fn Timeline.is_full(self) -> Bool {
  // Nobody is stuck without an era to visit, and no room is left over.
  claim result == not Era.all.any(era => @has_room(era))

  proof every_move_has_one_era(@moves)
  @moves.size == total_turns
}

proof fn every_move_has_one_era(moves: [Move]) {
  claim Era.all.sum(era => moves.count(move => move.era == era)) == moves.size

  if moves.size > 0 { every_move_has_one_era(moves[..moves.size - 1]) }
}

// The timeline as it stood after this many turns.
pub fn Timeline.as_of(self, turns: Size) -> Timeline {
  require turns <= @moves.size

  Timeline { moves: copy @moves[..turns] }
}

// An empty timeline is returned as it is.
pub fn Timeline.before_last_turn(self) -> Timeline {
  // The claim about the computer's guess relies on this.
  claim if @moves.last() is some(last) { result.moves + [last] == @moves }

  @as_of(max(@moves.size - 1, 0))
}

pub fn Timeline.add(edit self, move: Move) {
  proved require @has_room(move.era)
  claim @moves == old @moves + [move]

  @moves.push(move)
}

// The timeline as it would stand after this move.
pub fn Timeline.adding(self, move: Move) -> Timeline {
  require @has_room(move.era)

  Timeline { moves: @moves + [move] }
}

// The text after one era's changes, taken in the order that they were left.
spec fn through_era(text: [u8], moves: [Move], era: Era) -> [u8] {
  last = moves.last() else return text
  so_far = through_era(text, moves[..moves.size - 1], era)
  if last.era == era { respelled(last.change, so_far) } else { so_far }
}

// The text after all the changes in the `count` oldest eras.
spec fn through_eras(text: [u8], moves: [Move], count: Int) -> [u8] {
  if count <= 0 or count > Era.all.size { return text }
  through_era(through_eras(text, moves, count - 1), moves, Era.all[count - 1])
}

pub spec fn through_history(text: [u8], moves: [Move]) -> [u8] {
  through_eras(text, moves, Era.all.size)
}

claim every at in 1..Era.all.size { Era.all[at - 1].year < Era.all[at].year }

// How a text that enters an era is spelled when it leaves.
pub fn Timeline.replay_era(self, era: Era, text: [u8]) -> List<u8> {
  claim result == through_era(text, @moves, era)

  var spelled = copy text
  for move in @moves {
    if move.era == era { spelled = move.change.apply(spelled) }
  }

  spelled
}

// How an original text is spelled today.
pub fn Timeline.replay(self, original: [u8]) -> List<u8> {
  claim result == through_history(original, @moves)

  var spelled = copy original
  for era in Era.all { spelled = @replay_era(era, spelled) }

  spelled
}
