// What I'm told before my turn: my points, and the way to each of my words.
import server/scenarios
import ../sample_duels
import ./session { play, replay_moves }

with scenarios

test "the points that I'm told of are mine" {
  // That makes my ELK, which is still up after her turn. Her CANE has earned just 1.
  expect play("--seed 7", ["roman o e before l", "roman d k after l"]).output.contains("""
    Round 3 of 6. You have 2 points.
    You want ELK (it's up!), HUT (from GET), LIME (from CANE).
    """)
}

test "of the nearest words, I'm sent to one at the shop with my word in its window" {
  // RAM is in the dairy's window, and the pub's MAD is no nearer than the dairy's BAR.
  expect play("--seed 4").wants() == ["KING (from MIND), RAM (from BAR), RAT (from MAD)."]
  expect play("--seed 12").wants() == ["CAKE (from SAVE), PAW (from NOW), WASP (from MAST)."]
  expect play("--seed 512", ["victorian D to T at end", "victorian T to R after A"]).wants() == [
    "EAR (from OAT), HOOT (from GOOD), KEG (from GET).",
    "EAR (from EAT), HOOT (from GEET), KEG (from GET).",
    "EAR (it's up!), HOOT (from GEEK), KEG (from GET).",
  ]
  expect play("--seed 21 --sign Tigger", ["victorian O to I"]).wants() == [
    "MIST (from LOST), WEB (from GET), YARN (from FERN).",
    "MIST (from LIST), WEB (from GET), YARN (from BERN).",
  ]
}

test "I'm sent to the right shop as the signs change, even if that names a word twice" {
  expect play("--seed 61").wants()[0] == "CORN (from FERN), FORK (from FOLD), LIME (from FINE)."
  expect play("--seed 3", ["v f t before i"]).wants()[1]
    == "FIRE (from HARA), NEST (from FAST), PIE (from PAA)."
  expect replay_moves(sample_duels.passed_throughout, rounds: 5).wants()[5]
    == "CAKE (from SAVA), PAW (from NOW), WASP (from RAFT)."
  expect replay_moves(sample_duels.won_on_wagers, rounds: 2).wants()[2]
    == "CAKE (from SALE), CORN (from COLD), NAP (from NAK)."
  expect replay_moves(sample_duels.lost_on_wagers, rounds: 5).wants()[5]
    == "HEN (from HIG), HUG (from HIG), PIE (from PEI)."
  expect replay_moves(sample_duels.drawn_on_wagers, rounds: 5).wants()[5]
    == "KING (it's up!), RAM (from BOR), RAT (from MOD)."
  expect replay_moves(sample_duels.won_after_a_false_lead, rounds: 3).wants()[3]
    == "BELL (from BEDS), FORK (from FOND), POND (from FOND)."
  expect play("--seed 12 --sign 'Anna and Joe'", ["street"]).wants()[1]
    == "CAKE (from SAVE), PAW (from NOW), WASP (from MAST)."
  expect play("--sign 'Mike Dean Hall' --rival keen --seed 509", ["v n r at end", "v l b"])
      .wants()[2]
    == "BEAR (it's up!), ROAR (from DOOR), WIFE (from FONE)."
}

test "I'm sent to a nearer word wherever it is, even on my own sign" {
  expect play("--seed 12 --sign 'Case Pat Fish'").wants()
    == ["CAKE (from CASE), PAW (from PAT), WASP (from MAST)."]
}
