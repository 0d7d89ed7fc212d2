import ./guess
import ./helpers { visit }

test "a duel reaches its end even if I wear the vowels away" {
  var game = Game.new(u32(each(1..=3)))
  rival = each(Temper.all)
  for _ in 0..6 {
    // Of the allowed changes to a vowel, this one leaves the fewest different letters on the
    // street.
    era = game.history.open_eras().last() else panic("the game isn't over")
    move = "AEIOU".bytes
        .flat_map(from => "AEIOU".bytes.map(to => visit(era, from, to)))
        .filter(option => rules.allows(game.history, option))
        .min_by(option => Set.of(game.history.adding(option).replay(game.street.original())).size)
      else panic("at most two vowels are watched")

    for order in [Command.hint, :clues, :street, :history, :preview(move), :play(move)] {
      _ = answer(edit game, order, rival)
    }
  }

  expect game.is_over()
}

fn game_after(seed: u32, rival: Temper, lines: [Str]) -> Game {
  var game = Game.new(seed)
  for line in lines { _ = answer(edit game, command.parse(line), rival) }
  game
}

fn her_wagers(game: Game) -> List<Text> {
  game.wagers(:computer).map(wager => "{wager.word} in round {wager.round}")
}

fn suspicion(game: Game, word: Str) -> Int? {
  guess.suspects(:human, game.street, game.history)
    .first_where(suspect => suspect.word == word)?.percent
}

test "a gentle rival wagers at 60%, and not below" {
  sure = game_after(1, :gentle, ["victorian R to P"])
  expect suspicion(sure, "NAP") == 60 and her_wagers(sure) == ["NAP in round 1"]
  unsure = game_after(92, :gentle, ["roman L to Z", "victorian T to C at start"])
  expect suspicion(unsure, "COD") == 58 and her_wagers(unsure) == ["MAZE in round 1"]
}

test "a keen rival wagers at 50%, and not below" {
  sure = game_after(4242, :keen, ["victorian A to I"])
  expect suspicion(sure, "INK") == 50 and her_wagers(sure) == ["INK in round 1"]
  unsure = game_after(4, :keen, ["victorian B to R before A"])
  expect suspicion(unsure, "RAT") == 48 and her_wagers(unsure).is_empty()
}

test "of two words that she suspects alike, she wagers on the first in the windows" {
  game = game_after(32, :keen, ["victorian A to E"])
  expect suspicion(game, "PIE") == suspicion(game, "HEN")
  expect her_wagers(game) == ["PIE in round 1"]
}

test "she doesn't wager on a word of her own" {
  game = game_after(71, :keen, ["victorian S to L at start"])
  expect suspicion(game, "LAVA") == 61 and game.targets(:computer).has("LAVA")
  expect her_wagers(game).is_empty()
}

test "a move that's refused or only tried gives her no chance to wager" {
  expect her_wagers(game_after(1, :keen, ["try victorian R to P"])).is_empty()

  // She's ready to wager on HEN as soon as she may.
  game = game_after(32, :keen, ["victorian A to E", "roman B to B", "try roman Q to X"])
  expect her_wagers(game) == ["PIE in round 1"]
}
