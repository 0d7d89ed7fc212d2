import ./helpers { visit }

test "a duel reaches its end even if I wear the vowels away" {
  var game = Game.new(u32(each(1..=3)))
  rival = each(Temper.all)
  for _ in 0..6 {
    // Of the allowed changes to a vowel, this one leaves the fewest different letters on the
    // street.
    era = game.history.open_eras().last() else panic("the game isn't over")
    move = "AEIOU".bytes
        .flat_map(from => "AEIOU".bytes.map(to => visit(era, from, to)))
        .filter(option => rules.allows(game.history, option))
        .min_by(option => Set.of(game.history.adding(option).replay(game.street.original())).size)
      else panic("at most two vowels are watched")

    for order in [Command.hint, :street, :history, :preview(move), :play(move)] {
      _ = answer(edit game, order, rival)
    }
  }

  expect game.is_over()
}
