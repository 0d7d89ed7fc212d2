// Infers a traveler's secret words from the changes that they've made, by Bayes' rule. Every hand
// that they could hold starts out equally likely, and gains weight if it explains their changes.
import ./street { Street, targets_each }
import ./timeline { Timeline, Traveler, traveler_on }
import ./words

pub data Suspect { word: Text, percent: Int }

// A possible set of secret words, as positions in the street's rumors.
type Hand = List<Size>

// Every way to take one rumor each from `targets_each` different shops.
fn possible_hands(street: Street) -> List<Hand> {
  var hands: List<Hand> = [[]], first_rumor: Size = 0
  for shop in street.shops {
    unfinished = hands.filter(hand => hand.size < targets_each)
    for hand in unfinished {
      for rumor in first_rumor..first_rumor + shop.rumors.size { hands.push(hand + [rumor]) }
    }

    first_rumor += shop.rumors.size
  }

  hands.filter(hand => hand.size == targets_each)
}

// How many letters nearer one turn brought each rumor. It's negative for one that was pushed away.
fn progress_on(turn: Size, street: Street, history: Timeline) -> List<Int> {
  before = words.distances(history.as_of(turn).replay(street.original()), street.rumors())
  after = words.distances(history.as_of(turn + 1).replay(street.original()), street.rumors())
  List.filled_by(before.size, rumor => before[rumor] - after[rumor])
}

// The relative odds that a traveler makes a change, given its net progress for their hand. None is
// zero, since they may be bluffing, blocking or mistaken.
table likelihood(progress: Int) -> Int {
  ..=-1 => 1
  0     => 3
  1     => 24
  else  => 72
}

// The chance that the traveler wants each of the street's rumors, in the street's order.
pub fn suspects(traveler: Traveler, street: Street, history: Timeline) -> List<Suspect>
    uses nothing {
  var clues = List<List<Int>>()
  for turn in 0..history.moves.size {
    if traveler_on(turn) == traveler { clues.push(progress_on(turn, street, history)) }
  }

  rumors = street.rumors()
  var weights = List.filled(rumors.size, 0), total = 0
  for hand in possible_hands(street) {
    var weight = 1
    for progress in clues { weight *= likelihood(hand.sum(rumor => progress[rumor])) }
    for rumor in hand { weights[rumor] += weight }
    total += weight
  }

  List.filled_by(rumors.size, at => Suspect {
    word: rumors[at],
    percent: 100 * weights[at] / total,
  })
}
