// What the game does and says in reply to each command.
import ./command { Command }
import ./game { Game }
import ./narration
import ./search { Temper }

// The computer says what it suspects, and then plays.
fn rival_turn(edit game: Game, rival: Temper) -> Text {
  suspicions = narration.suspicions(game.street, game.history)
  game.play(game.suggest(rival)) catch _ { panic("a suggested move is allowed") }
  "{suspicions}\n{narration.last_turn(game.street, game.history)}"
}

pub fn answer(edit game: Game, order: Command, rival: Temper) -> Text uses nothing {
  match order {
    :play(move) => {
      game.play(move) catch reason { return narration.refusal(reason) }
      mine = narration.last_turn(game.street, game.history)
      hers = rival_turn(edit game, rival)
      summary = if game.is_over() { narration.ending(game) } else { narration.briefing(game) }
      "\n{mine}\n{hers}\n{summary}"
    }
    :preview(move) => {
      var imagined = copy game
      imagined.play(move) catch reason { return narration.refusal(reason) }
      "\nJust suppose...\n{narration.last_turn(imagined.street, imagined.history)}"
    }
    :history => narration.chronicle(game.street, game.history)
    :street => "{narration.picture(game.street, game.history)}\n{narration.briefing(game)}"
    :hint => "The fern whispers: {command.line_for(game.suggest(:gentle))}"
    :help => narration.help
    :quit => "You slip home, and leave history unfinished."
  }
}
