// What the game does and says in reply to each command. fair_play.stet proves that the replies keep
// both travelers' secrets.
part fair_play

import ./command { Command }
import ./game { Game, look_alike }
import ./manners
import ./narration
import ./rules
import ./search
import ./temper { Temper }
import ./timeline { Move, Traveler }
import ./wagers { Wager }

fn briefing(game: Game) -> Text {
  narration.briefing(
    game.street,
    game.history,
    game.targets(:human),
    game.wagers(:human),
    game.score(:human),
  )
}

// The computer says what it suspects, may wager in silence, and then plays.
fn rival_turn(edit game: Game, rival: Temper) -> Text {
  proved require game.next_traveler() == :computer
  claim game.next_traveler() == :human and game.street == (old game).street
  claim every traveler: Traveler { game.targets(traveler) == (old game).targets(traveler) }
  claim game.wagers(:human) == (old game).wagers(:human)
  claim game.history.moves
    == (old game).history.moves
      + [search.best_move(game.street, (old game).history, game.targets(:computer), rival)]

  suspicions = narration.suspicions(game.street, game.history)
  game.let_computer_wager(rival)
  game.play(game.suggest(rival)) catch _ { panic("a suggested move is allowed") }
  "{suspicions}\n{narration.last_turn(game.street, game.history)}"
}

pub fn answer(edit game: Game, order: Command, rival: Temper) -> Text uses nothing {
  proved require game.next_traveler() == :human and not game.is_over()
  claim game.next_traveler() == :human
  claim game.street == (old game).street
  claim every traveler: Traveler { game.targets(traveler) == (old game).targets(traveler) }

  // An allowed move is followed by one of the computer's, which comes from its own words and the
  // chosen temper. A wager doesn't use the turn, and any other command costs nothing.
  claim if order is :play(move) and rules.allows((old game).history, move) {
    midway = (old game).history.adding(move)
    reply = search.best_move(game.street, midway, game.targets(:computer), rival)
    game.history.moves == (old game).history.moves + [move, reply]
  } else if order is :wager(_) {
    game.history == (old game).history
  } else {
    identical(game, old game)
  }

  // Whether a refused move is played or only tried, the reply gives the rules' own reason.
  claim if order is :play(move) | :preview(move)
      and rules.refusal((old game).history, move) is some(reason) {
    result == narration.refusal(reason)
  }

  // An allowed wager is added to the player's. A refused one is told why, and changes nothing.
  claim if order is :wager(word) {
    made = (old game).wagers(:human)
    match wagers.refusal(word, game.street, game.history, game.targets(:human), made) {
      some(reason) => result == narration.wager_refusal(word, reason) and identical(game, old game)
      none => result == narration.wager_sealed(word)
        and game.wagers(:human) == made + [Wager { word, round: game.history.round() }]
        and game.wagers(:computer) == (old game).wagers(:computer)
    }
  } else {
    game.wagers(:human) == (old game).wagers(:human)
  }

  // Neither the computer's move nor a hint turns a word on the street into an unprintable one.
  claim if order is :play(move) and rules.allows((old game).history, move) {
    game.history.moves.last() is some(hers)
      and manners.is_civil(game.street, (old game).history.moves + [move], hers)
  }

  claim if order is :hint {
    any move: Move {
      result == narration.hint(move) and manners.is_civil(game.street, game.history.moves, move)
    }
  }

  // `history` prints no unprintable word, whoever made it and in whatever era.
  claim if order is :history { manners.is_printable(result.bytes) }

  match order {
    :play(move) => {
      game.play(move) catch reason { return narration.refusal(reason) }
      mine = narration.last_turn(game.street, game.history)
      hers = rival_turn(edit game, rival)
      summary = if game.is_over() { narration.ending(game) } else { briefing(game) }
      "\n{mine}\n{hers}\n{summary}"
    }
    :preview(move) => {
      var imagined = copy game
      imagined.play(move) catch reason { return narration.refusal(reason) }
      "\nJust suppose...\n{narration.last_turn(imagined.street, imagined.history)}"
    }
    :wager(word) => {
      game.wager(word) catch reason { return narration.wager_refusal(word, reason) }
      narration.wager_sealed(word)
    }
    :clues => narration.clues(game.street, game.history, game.targets(:human))
    :history => narration.chronicle(game.street, game.history)
    :street => "{narration.picture(game.street, game.history)}\n{briefing(game)}"
    :hint => narration.hint(game.suggest(:gentle))
    :help => narration.help
    :quit => "You slip home, and leave history unfinished."
  }
}
