import ./helpers { idle, passes_after, small_street, street_of, timeline_of, visit }
import ./manners

fn seed_7_after(moves: [Move]) -> Game {
  var game = Game.new(7)
  for move in moves { game.play(move) }
  game
}

test "a turn and the history both tell of a canceled change" {
  game = seed_7_after([visit(:tudor, 'R', 'W', :before('N')), visit(:roman, 'N', 'M', :after('R'))])
  expect last_turn(game.street, game.history).starts_with("""
    Dr. Quill visited the Roman era, in 120. A stonecutter's chisel slips.
    Suddenly every N after R becomes M.
    That cancels a Tudor change: every R before N becomes W.
    """)
  story = chronicle(game.street, game.history)
  expect story.contains("""
    Roman era, 120
      Dr. Quill: every N after R becomes M.
        FERN > FERM
      The era ends with:
        MIND THE FERM  /
    """)
  expect story.contains("1540\n  You: every R before N becomes W, but there are none.")
}

test "history masks every unprintable word, in the era that made it and in each one after" {
  word = each(manners.unprintable)
  era = each(Era.all)
  near_miss = "Q{word[1..].utf8_lossy()}"
  street = street_of(["THE {near_miss}"])
  story = chronicle(street, timeline_of([visit(era, 'Q', word[0])]))
  stars = "*".repeat(word.size)
  expect story.contains("\n    {near_miss} > {stars}\n")
  expect story.count("\n    THE {stars}\n") == Era.all.size - Int(era)
}

test "a refusal names the letter or the era" {
  expect refusal(:watched('K')).contains("watching K this turn")
  expect refusal(:era_is_full(:norman)).contains("Norman era is full")
}

test "she names her three strongest suspicions, strongest first, and no weak ones" {
  game = seed_7_after([
    visit(:victorian, 'N', 'M'),
    visit(:victorian, 'I', 'A'),
    visit(:victorian, 'D', 'K', :at_end),
    visit(:tudor, 'T', 'S', :at_end),
    visit(:tudor, 'O', 'E'),
    visit(:tudor, 'K', 'T', :at_end),
    visit(:norman, 'F', 'L', :at_start),
    visit(:norman, 'O', 'A'),
    visit(:norman, 'I', 'U'),
  ])
  expect [0, 5, 9].map(turns => suspicions(game.street, game.history.as_of(turns))) == [
    "Dr. Quill can't tell what you're after.",
    "Dr. Quill suspects that you want ELK (88%), LIME (59%).",
    "Dr. Quill suspects that you want LIME (91%), ELK (86%), HUT (50%).",
  ]
}

test "a clue lists words in window order, and leaves out mine" {
  history = timeline_of([idle(:roman), visit(:tudor, 'H', 'D')])
  expect clues(small_street(), history, ["BARN"]) == "Round 1: DOG, DEER"
  expect clues(small_street(), history, ["DOG"]) == "Round 1: DEER"
  expect clues(small_street(), history, ["DEER", "DOG"]) == "Round 1: nothing"
}

// The ending of a game in which both travelers pass after these rounds.
fn ending_after(moves: [Move]) -> Text { ending(seed_7_after(moves + passes_after(moves))) }

test "the ending tells of a win, a loss or a draw" {
  expect ending_after([visit(:roman, 'O', 'E'), visit(:roman, 'D', 'K')]) == """
    The ink is dry.
    You wanted ELK (13), HUT (0), LIME (0): 13 points.
    Dr. Quill wanted CANE (0), MOSS (0), SALT (0): 0 points.
    You made no wagers.
    Dr. Quill made no wagers.
    In all: you 13, Dr. Quill 0.
    You win! Everyone agrees that it has always been spelled that way.
    """
  expect ending_after([visit(:roman, 'I', 'A'), visit(:roman, 'F', 'C')]).contains("Quill wins")
  expect ending_after([]).contains("It's a draw")
}

expect help.lines().all(line => line.size < 80)
