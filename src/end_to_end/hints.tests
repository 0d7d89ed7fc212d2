// Which move a hint names.
import server/scenarios
import ./session { play }

with scenarios

test "a hint finishes my word, and not hers" {
  // After this round, my ELK and her CANE are each a letter away.
  opening = "roman o e before l"
  asked = play("--seed 7", [opening, "hint"])
  expect [" ELD MAPS ", " FANE "].all(sign => asked.replies[0].contains(sign))
  expect play("--seed 7", [opening, "try {asked.hints()[0]}"]).output.contains(" ELK MAPS ")
}

test "my last hint doesn't start a word that I'd have no turn to finish" {
  // Her MAZE is up, and no one change can make my JAM or my RING.
  five_rounds: List<Text> = [
    "v f l at start", "v l r before d", "t t g after n", "n m r before i", "n l r",
  ]
  hint = play("--seed 2", five_rounds + ["hint"]).hints()[0]
  ending = play("--seed 2", five_rounds + [hint]).ending()
  expect ending.lines().last()?.starts_with("You win!") == true
}

test "a keen rival doesn't make the hint keen" {
  // A keen search would pick O to U here.
  output = play("--seed 37 --rival keen", ["victorian N to K", "hint", "quit"]).output
  expect output.contains("Suddenly every R becomes T.\n")
  expect output.contains("The fern whispers: victorian A to O\n")
}
