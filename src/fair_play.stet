// The game's main promises: neither traveler can peek, wagers don't alter the play, and the
// rival's temper doesn't alter a hint.
//
// Nothing calls these functions, but they aren't dead code. Each runs two games side by side, which
// may differ only in what mustn't matter, and is proved to return true for every such pair.
part of dialogue

// Whatever words and wagers the player holds, the computer voices the same guess, and makes the
// same wager and the same move.
pub fn rival_never_peeks(edit one: Game, edit other: Game, rival: Temper) -> Bool fails nothing {
  proved require look_alike(:computer, one, other) and one.next_traveler() == :computer
  claim result

  said = rival_turn(edit one, rival)
  said_otherwise = rival_turn(edit other, rival)
  said == said_otherwise
    and one.history == other.history
    and one.wagers(:computer) == other.wagers(:computer)
}

// Until the game is over, the computer's words show in no reply, except by the move that it makes.
// So no reply says whether a wager is right. Nor do the computer's own wagers show.
pub fn replies_keep_secret(edit one: Game, edit other: Game, order: Command, rival: Temper) -> Bool
    fails nothing {
  proved require look_alike(:human, one, other)
    and one.next_traveler() == :human
    and not one.is_over()
  claim result

  said = answer(edit one, order, rival)
  said_otherwise = answer(edit other, order, rival)

  // Taking the commands one at a time makes this proof many times quicker.
  prove if order is not :play(_) { said == said_otherwise } by { cases order }
  prove if one.history == other.history { look_alike(:human, one, other) }
  said == said_otherwise or one.history != other.history or one.is_over()
}

// Whatever either traveler has wagered, the computer makes the same move, and these questions get
// the same reply.
pub fn play_ignores_wagers(edit one: Game, edit other: Game, order: Command, rival: Temper) -> Bool
    fails nothing {
  proved require has_same_deal(one, other) and one.history == other.history
  proved require one.next_traveler() == :human and not one.is_over()
  claim result

  said = answer(edit one, order, rival)
  said_otherwise = answer(edit other, order, rival)
  is_question = order is :hint | :preview(_) | :history | :clues
  one.history == other.history and (said == said_otherwise or not is_question)
}

// Given the same street, words and changes, the hint is the same whichever rival was chosen.
pub fn hint_ignores_temper(
  edit one: Game,
  edit other: Game,
  rival: Temper,
  other_rival: Temper,
) -> Bool fails nothing {
  proved require look_alike(:human, one, other)
    and one.next_traveler() == :human
    and not one.is_over()
  claim result

  answer(edit one, :hint, rival) == answer(edit other, :hint, other_rival)
}
