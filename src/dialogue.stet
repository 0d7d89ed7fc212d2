// What the game does and says in reply to each command. fair_play.stet proves that the replies keep
// both travelers' secrets.
part fair_play

import ./command { Command }
import ./game { Game, look_alike }
import ./manners
import ./narration
import ./rules
import ./search
import ./temper { Temper }
import ./timeline { Move, Traveler }
import ./wagers { Wager }

pub fn answer(edit game: Game, order: Command, rival: Temper) -> Text uses nothing {
  proved require game.next_traveler() == :human and not game.is_over()
  claim game.next_traveler() == :human and has_same_deal(game, old game)
  claim match order {
    :play(move) => answers_move(move, rival, old game, game, result)
    :wager(word) => answers_wager(word, old game, game, result)
    else => identical(game, old game) and answers_question(order, game, result)
  }

  match order {
    :play(move) => {
      game.play(move) catch reason { return narration.refusal(reason) }
      mine = narration.last_turn(game.street, game.history)
      hers = rival_turn(edit game, rival)
      summary = if game.is_over() { narration.ending(game) } else { briefing(game) }
      "\n{mine}\n{hers}\n{summary}"
    }
    :preview(move) => {
      var imagined = copy game
      imagined.play(move) catch reason { return narration.refusal(reason) }
      "\nJust suppose...\n{narration.last_turn(imagined.street, imagined.history)}"
    }
    :wager(word) => {
      game.wager(word) catch reason { return narration.wager_refusal(word, reason) }
      narration.wager_sealed(word)
    }
    :clues => narration.clues(game.street, game.history, game.targets(:human))
    :history => narration.chronicle(game.street, game.history)
    :street => "{narration.picture(game.street, game.history)}\n{briefing(game)}"
    :hint => narration.hint(game.suggest(:gentle))
    :help => narration.help
    :quit => "You slip home, and leave history unfinished."
  }
}

// The computer says what it suspects, may wager in silence, and then plays.
fn rival_turn(edit game: Game, rival: Temper) -> Text {
  proved require game.next_traveler() == :computer
  claim game.next_traveler() == :human and has_same_deal(game, old game)
  claim game.wagers(:human) == (old game).wagers(:human)
  claim game.history.moves
    == (old game).history.moves
      + [search.best_move(game.street, (old game).history, game.targets(:computer), rival)]

  suspicions = narration.suspicions(game.street, game.history)
  game.let_computer_wager(rival)
  game.play(game.suggest(rival)) catch _ { panic("a suggested move is allowed") }
  "{suspicions}\n{narration.last_turn(game.street, game.history)}"
}

fn briefing(game: Game) -> Text {
  narration.briefing(
    game.street,
    game.history,
    game.targets(:human),
    game.wagers(:human),
    game.score(:human),
  )
}

spec fn has_same_deal(one: Game, other: Game) -> Bool {
  one.street == other.street
    and every traveler: Traveler { one.targets(traveler) == other.targets(traveler) }
}

// A refused move is given the rules' own reason, and changes nothing. An allowed one is followed by
// the computer's, which comes from its own words and temper, and spells nothing unprintable.
spec fn answers_move(move: Move, rival: Temper, before: Game, after: Game, reply: Str) -> Bool {
  if rules.refusal(before.history, move) is some(reason) {
    return reply == narration.refusal(reason) and identical(after, before)
  }

  midway = before.history.adding(move)
  hers = search.best_move(after.street, midway, after.targets(:computer), rival)
  after.history.moves == before.history.moves + [move, hers]
    and manners.is_civil(after.street, before.history.moves + [move], hers)
    and after.wagers(:human) == before.wagers(:human)
}

// A refused wager is told why, and changes nothing. An allowed one is added to the player's, and
// doesn't use the turn.
spec fn answers_wager(word: Str, before: Game, after: Game, reply: Str) -> Bool {
  made = before.wagers(:human)
  match wagers.refusal(word, before.street, before.history, before.targets(:human), made) {
    some(reason) => reply == narration.wager_refusal(word, reason) and identical(after, before)
    none => reply == narration.wager_sealed(word)
      and after.wagers(:human) == made + [Wager { word, round: before.history.round() }]
      and after.wagers(:computer) == before.wagers(:computer)
      and after.history == before.history
  }
}

// A refused `try` is given the rules' own reason. A hint's move spells nothing unprintable, and
// `history` prints no unprintable word, whoever made it and in whatever era.
spec fn answers_question(order: Command, game: Game, reply: Str) -> Bool {
  match order {
    :preview(move) => if rules.refusal(game.history, move) is some(reason) {
      reply == narration.refusal(reason)
    }
    :hint => any move: Move {
      reply == narration.hint(move) and manners.is_civil(game.street, game.history.moves, move)
    }
    :history => manners.is_printable(reply.bytes)
    else => true
  }
}
