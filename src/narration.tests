import ./helpers { visit }

fn game_after(moves: [Move]) -> Game {
  var game = Game.new(7)
  for move in moves { game.play(move) }
  game
}

test "a turn and the history both tell of a canceled change" {
  game = game_after([visit(:tudor, 'R', 'W', :before('N')), visit(:roman, 'N', 'M', :after('R'))])
  expect last_turn(game.street, game.history).starts_with("""
    Dr. Quill visited the Roman era, in 120. A stonecutter's chisel slips.
    Suddenly every N after R becomes M.
    That cancels a Tudor change: every R before N becomes W.
    """)
  story = chronicle(game.street, game.history)
  expect story.contains("""
    Roman era, 120
      Dr. Quill: every N after R becomes M.
        FERN > FERM
      The era ends with:
        MIND THE FERM  /
    """)
  expect story.contains("1540\n  You: every R before N becomes W, but there are none.")
}

test "a refusal names the letter or the era" {
  expect refusal(:watched('K')).contains("watching K this turn")
  expect refusal(:era_is_full(:norman)).contains("Norman era is full")
}

expect help.lines().all(line => line.size < 80)
