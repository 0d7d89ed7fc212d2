import ./helpers { idle, small_street, timeline_of, visit }
import ./timeline { Era, Move }

fn chance_of(word: Str, moves: [Move]) -> Int {
  all = suspects(:human, small_street(), timeline_of(moves))
  all.first_where(suspect => suspect.word == word)?.percent else panic("not a rumor")
}

test "before any change, every rumor is equally likely" {
  street = deal.street_for(1)
  expect possible_hands(street).size == 20 * 27
  expect suspects(:human, street, Timeline.new()).map(suspect => suspect.percent) == [16; 18]
}

test "each step toward a word makes it likelier" {
  first = visit(:roman, 'F', 'B')
  second = visit(:norman, 'E', 'A', :before('R'))
  expect chance_of("BARN", []) == 33
  expect chance_of("BARN", [first]) > 70
  expect chance_of("BARN", [first, idle(:tudor), second]) > 90
}

test "a step away from a word makes it less likely" {
  expect chance_of("DEER", [visit(:roman, 'E', 'U', :before('L'))]) < 33
}

test "the computer's own changes are no evidence of the human's words" {
  expect chance_of("BARN", [idle(:tudor), visit(:roman, 'F', 'B')]) == 33
}

test "a change that works by feeding a later one is evidence too" {
  expect chance_of("BARN", [idle(:norman), visit(:tudor, 'X', 'B'), visit(:roman, 'F', 'X')]) > 70
}

// Changes among these letters usually move a sign toward a rumor, or away from one.
type Busy = f_to_b | m_to_w | d_to_k | h_to_d | l_to_r | e_to_a | e_to_o | o_to_a

fn Busy.move(self, era: Era) -> Move {
  letters = @name.upper_ascii()
  visit(era, letters[0], letters[letters.size - 1])
}

// Up to six rounds, spread over the eras. In a round where my change is none, I pass.
fn rounds(plays: [(Busy?, Busy)]) -> Timeline {
  var history = Timeline.new()
  for round, (mine, hers) in plays.first_items(6) {
    (my_era, her_era) = (Era.all[round % 4], Era.all[3 - round % 4])
    history.add(mine?.move(my_era) else idle(my_era))
    history.add(hers.move(her_era))
  }

  history
}

test "if I only pass, she learns nothing, whatever she plays" (hers: List<Busy>) {
  history = rounds(hers.map(change => (none, change)))
  expect suspects(:human, small_street(), history).all(suspect => suspect.percent == 33)
}

test "a guess about a traveler never moves on the opponent's turn" (plays: List<(Busy?, Busy)>) {
  history = rounds(plays)
  for turn in 0..history.moves.size {
    waiting = traveler_on(turn).opponent()
    expect suspects(waiting, small_street(), history.as_of(turn + 1))
      == suspects(waiting, small_street(), history.as_of(turn))
  }
}
