// Follows a text through history one change at a time, to explain what each change did.
import ./timeline { Move, Timeline }

// One change as it replays, with the turn on which it was played.
pub data Step { turn: Size, move: Move, before: List<u8>, after: List<u8> }

// The steps in the order that they replay.
pub fn steps(original: [u8], history: Timeline) -> List<Step> {
  turns = List.filled_by(history.moves.size, turn => Size(turn))
  var found = List<Step>(), text = copy original
  for turn in turns.sorted_by(turn => history.moves[turn].era.year) {
    move = history.moves[turn]
    after = move.change.apply(text)
    found.push(Step { turn, move, before: text, after })
    text = after
  }

  found
}

// Each different word that the step respells, with what it becomes.
pub fn Step.respellings(self) -> List<(Text, Text)> {
  new_words = @after.split(' ').list()
  var pairs = List<(Text, Text)>()
  for at, word in @before.split(' ').list() {
    if word != new_words[at] {
      pairs.push_unique((word.utf8_lossy(), new_words[at].utf8_lossy()))
    }
  }

  pairs
}

// The positions of the letters that the step changes.
fn Step.reach(self) -> Set<Int> {
  var positions = Set<Int>()
  for at, letter in @before {
    if letter != @after[at] { positions.add(at) }
  }

  positions
}

// A change is fed if it gains letters to work on, starved if it loses some, and canceled if it
// loses them all.
pub type Effect = feeds | starves | cancels

pub data Ripple { effect: Effect, move: Move }

// What the last turn did to the changes that were already in history.
pub fn of_last_turn(original: [u8], history: Timeline) -> List<Ripple> {
  reach_now = Map.of(steps(original, history), step => (step.turn, step.reach()))
  var found = List<Ripple>()
  for step in steps(original, history.before_last_turn()) {
    now = reach_now.get(step.turn) else panic("no change is ever lost")
    if effect_on(step.reach(), now) is some(effect) {
      found.push(Ripple { effect, move: step.move })
    }
  }

  found
}

fn effect_on(old_reach: Set<Int>, new_reach: Set<Int>) -> Effect? {
  if new_reach == old_reach { return none }
  if new_reach.is_empty() { return :cancels }
  if old_reach.has_all(new_reach) { :starves } else { :feeds }
}
