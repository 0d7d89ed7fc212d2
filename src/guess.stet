// Infers a traveler's secret words from the changes that they've made, by Bayes' rule. Every hand
// that they could hold starts out equally likely, and gains weight if it explains their changes.
import ./deal { targets_each }
import ./street { Street }
import ./timeline { Move, Timeline, Traveler, traveler_on }
import ./words

pub data Suspect { word: Text, percent: Int }

// A possible set of secret words, as positions in the street's rumors.
type Hand = List<Size>

// Every way to take one rumor each from `targets_each` different shops.
fn possible_hands(street: Street) -> List<Hand> {
  var hands: List<Hand> = [[]], first_rumor: Size = 0
  for shop in street.shops {
    unfinished = hands.filter(hand => hand.size < targets_each)
    for hand in unfinished {
      for rumor in first_rumor..first_rumor + shop.rumors.size { hands.push(hand + [rumor]) }
    }

    first_rumor += shop.rumors.size
  }

  hands.filter(hand => hand.size == targets_each)
}

// The timeline just after each of the traveler's changes. That's all that a guess is made from.
fn evidence(traveler: Traveler, history: Timeline) -> List<Timeline> {
  claim result.map(after => after.moves[..]) == after_each_change(traveler, history.moves)

  var found = List<Timeline>()
  for turn in 0..history.moves.size {
    if traveler_on(turn) == traveler { found.push(history.as_of(turn + 1)) }
  }

  found
}

// The human makes the first change, the third, and so on.
spec fn after_each_change(traveler: Traveler, moves: [Move]) -> [[Move]] {
  if moves.is_empty() { return [] }
  earlier = after_each_change(traveler, moves[..moves.size - 1])
  is_humans = moves.size % 2 == 1
  if is_humans == (traveler == :human) { earlier + [moves] } else { earlier }
}

// How many letters nearer the last turn brought each rumor. It's negative for one that was pushed
// away.
fn last_progress(street: Street, history: Timeline) -> List<Int> {
  before = words.distances(history.before_last_turn().replay(street.original()), street.rumors())
  after = words.distances(history.replay(street.original()), street.rumors())
  List.filled_by(before.size, rumor => before[rumor] - after[rumor])
}

// For each of the traveler's changes, the rumors that it brought nearer, in the street's order.
// The `clues` command shows these.
pub fn brought_nearer(traveler: Traveler, street: Street, history: Timeline) -> List<List<Text>> {
  evidence(traveler, history).map(after => {
    progress = last_progress(street, after)
    var nearer = List<Text>()
    for at, rumor in street.rumors() {
      if progress[at] > 0 { nearer.push(rumor) }
    }

    nearer
  })
}

// The relative odds that a traveler makes a change, given its net progress for their hand. None is
// zero, since they may be bluffing, blocking or mistaken.
table likelihood(progress: Int) -> Int {
  ..=-1 => 1
  0     => 3
  1     => 24
  else  => 72
}

// The chance that the traveler wants each of the street's rumors, in the street's order.
pub fn suspects(traveler: Traveler, street: Street, history: Timeline) -> List<Suspect>
    uses nothing {
  weigh(street, evidence(traveler, history))
}

fn weigh(street: Street, seen: [Timeline]) -> List<Suspect> {
  steps = seen.map(after => last_progress(street, after))
  rumors = street.rumors()
  var weights = List.filled(rumors.size, 0), total = 0
  for hand in possible_hands(street) {
    var weight = 1
    for progress in steps { weight *= likelihood(hand.sum(rumor => progress[rumor])) }
    for rumor in hand { weights[rumor] += weight }
    total += weight
  }

  List.filled_by(rumors.size, at => Suspect {
    word: rumors[at],
    percent: 100 * weights[at] / total,
  })
}

// The opponent's change is no evidence: whatever it is, the guess about a traveler stays as it was.
pub proof fn only_their_changes_count(traveler: Traveler, street: Street, history: Timeline) {
  require history.moves.size > 0 and traveler_on(history.moves.size - 1) != traveler
  claim if suspects(traveler, street, history.before_last_turn()) returns earlier
      and suspects(traveler, street, history) returns now {
    now == earlier
  }
}
