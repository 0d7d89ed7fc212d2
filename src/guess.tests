import random
import ./helpers { idle, small_street, timeline_of, visit }
import ./timeline { Move }

fn chance_of(word: Str, moves: [Move]) -> Int {
  all = suspects(:human, small_street(), timeline_of(moves))
  all.first_where(suspect => suspect.word == word)?.percent else panic("not a rumor")
}

test "before any change, every rumor is equally likely" {
  var rng = random.new(1)
  street = Street.generate(edit rng)
  expect possible_hands(street).size == 20 * 27
  expect suspects(:human, street, Timeline.new()).map(suspect => suspect.percent) == [16; 18]
}

test "each step toward a word makes it likelier" {
  first = visit(:roman, 'F', 'B')
  second = visit(:norman, 'E', 'A', :before('R'))
  expect chance_of("BARN", []) == 33
  expect chance_of("BARN", [first]) > 70
  expect chance_of("BARN", [first, idle(:tudor), second]) > 90
}

test "a step away from a word makes it less likely" {
  expect chance_of("DEER", [visit(:roman, 'E', 'U', :before('L'))]) < 33
}

test "the computer's own changes are no clue to the human's words" {
  expect chance_of("BARN", [idle(:tudor), visit(:roman, 'F', 'B')]) == 33
}

test "a change that works by feeding a later one is a clue too" {
  expect chance_of("BARN", [idle(:norman), visit(:tudor, 'X', 'B'), visit(:roman, 'F', 'X')]) > 70
}
