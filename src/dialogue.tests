import ./guess
import ./helpers { visit }
import ./sample_duels { SampleDuel }

test "a duel reaches its end even if I wear the vowels away" {
  var game = Game.new(u32(each(1..=3)))
  rival = each(Temper.all)
  for _ in 0..6 {
    // Of the allowed changes to a vowel, this one leaves the fewest different letters on the
    // street.
    era = game.history.open_eras().last() else panic("the game isn't over")
    move = "AEIOU".bytes
        .flat_map(from => "AEIOU".bytes.map(to => visit(era, from, to)))
        .filter(option => rules.allows(game.history, option))
        .min_by(option => Set.of(game.history.adding(option).replay(game.street.original())).size)
      else panic("at most two vowels are watched")

    for order in [Command.hint, :clues, :street, :history, :preview(move), :play(move)] {
      _ = answer(edit game, order, rival)
    }
  }

  expect game.is_over()
}

// The game once this rival has answered the sample's first moves, and then any further lines.
fn answered(sample: SampleDuel, rival: Temper, rounds: Size, then: [Text] = []) -> Game {
  var game = Game.new(sample.seed)
  for line in sample.first_moves(rounds) + then {
    _ = answer(edit game, command.parse(line), rival)
  }

  game
}

fn her_wagers(game: Game) -> List<Text> {
  game.wagers(:computer).map(wager => "{wager.word} in round {wager.round}")
}

fn suspicion(game: Game, word: Str) -> Int? {
  guess.suspects(:human, game.street, game.history)
    .first_where(suspect => suspect.word == word)?.percent
}

test "a gentle rival wagers at 60%, and not below" {
  sure = answered(sample_duels.won_on_wagers, :gentle, rounds: 1)
  expect suspicion(sure, "NAP") == 60 and her_wagers(sure) == ["NAP in round 1"]
  unsure = answered(sample_duels.won_by_bluffing, :gentle, rounds: 2)
  expect suspicion(unsure, "COD") == 58 and her_wagers(unsure) == ["MAZE in round 1"]
}

test "a keen rival wagers at 50%, and not below" {
  sure = answered(SampleDuel { seed: 4242, lines: ["victorian A to I"] }, :keen, rounds: 1)
  expect suspicion(sure, "INK") == 50 and her_wagers(sure) == ["INK in round 1"]
  unsure = answered(sample_duels.drawn_on_wagers, :keen, rounds: 1)
  expect suspicion(unsure, "RAT") == 48 and her_wagers(unsure).is_empty()
}

test "of two words that she suspects alike, she wagers on the first in the windows" {
  game = answered(sample_duels.lost_on_wagers, :keen, rounds: 1)
  expect suspicion(game, "PIE") == suspicion(game, "HEN")
  expect her_wagers(game) == ["PIE in round 1"]
}

test "she doesn't wager on a word of her own" {
  game = answered(sample_duels.won_after_a_false_lead, :keen, rounds: 1)
  expect suspicion(game, "LAVA") == 61 and game.targets(:computer).has("LAVA")
  expect her_wagers(game).is_empty()
}

test "a move that's refused or only tried gives her no chance to wager" {
  sample = sample_duels.won_on_wagers
  expect her_wagers(answered(sample, :keen, rounds: 0, then: ["try {sample.lines[0]}"])).is_empty()

  // She's ready to wager on HEN as soon as she may.
  game = answered(sample_duels.lost_on_wagers, :keen, rounds: 1, then: [
    "roman B to B", "try roman Q to X",
  ])
  expect her_wagers(game) == ["PIE in round 1"]
}
