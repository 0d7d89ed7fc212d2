// How Dr. Quill reads my changes, and how her temper shows.
import server/scenarios
import ../game { Game }
import ./session { play }

with scenarios

test "a bluff fools Dr. Quill" {
  expect not Game.new(7).targets(:human).has("OWL")
  expect play("--seed 7", ["roman l w after o"]).output
    .contains("suspects that you want OWL (64%).\n")
}

test "a keen rival spoils a word that a gentle one spares, and gentle is the default" {
  make_lord: List<Text> = ["victorian f l at start", "victorian l r before d"]
  gentle = play("--seed 2 --rival gentle", make_lord).output
  expect gentle.contains("LORD (it's up!)")
  expect play("--seed 2 --rival keen", make_lord).output.contains("LORD (from LERN)")
  expect play("--seed 2", make_lord).output == gentle
}
