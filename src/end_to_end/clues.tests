// What `clues` lists.
import server/scenarios
import ../sample_duels
import ./session { play, replay_moves }

with scenarios

test "there's a line of clues for each change of hers" {
  said = play("--seed 4242", [
    "clues",
    "victorian A to I",
    "clues",
    "victorian D to K after N",
    "clues",
  ]).replies
  expect said[0] == "Dr. Quill has left no clues yet."
  expect said[2] == "Round 1: FAWN"
  expect said[4] == "Round 1: FAWN\nRound 2: SEAL"
}

test "a clue marks a word that has closed since, and may list nothing" {
  expect play("--seed 4242", ["v c m", "t r p", "r a e", "clues"]).replies[3] == """
    Round 1: SEAL (too late)
    Round 2: SEAL (too late)
    Round 3: FAWN
    """
  expect replay_moves(sample_duels.won_on_wagers, rounds: 5, then: ["clues"]).replies[5] == """
    Round 1: YAK (too late)
    Round 2: YAK (too late)
    Round 3: VEST
    Round 4: nothing
    Round 5: YAK (too late)
    """
  expect replay_moves(sample_duels.won_after_a_false_lead, rounds: 5, then: ["clues"]).replies[5]
    == """
      Round 1: LAVA (too late)
      Round 2: FEET (too late)
      Round 3: FEZ
      Round 4: FEET (too late)
      Round 5: FEZ
      """
}
