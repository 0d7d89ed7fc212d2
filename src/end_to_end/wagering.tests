// Making wagers, and settling them at the end.
import server/scenarios
import ../sample_duels
import ./session { check_replies, play, replay }

with scenarios

test "a wager keeps my turn and my running score, and is listed in the briefing" {
  said = play("--seed 4242", [
    "victorian A to I",
    "wager fawn",
    "street",
    "victorian D to K after N",
    "  WAGER   Seal ",
    "street",
    "hint",
  ]).replies
  expect not said[0].contains("wager")
  expect said[1] == "Your wager on FAWN is sealed."
  expect said[2..4].all(reply => reply.contains("\nYour wagers: FAWN.\n"))
  expect said[4] == "Your wager on SEAL is sealed."
  expect said[5].ends_with("""
    Round 3 of 6. You have 2 points.
    You want DEN (from DOG), INK (it's up!), YARN (from FEWN).
    Your wagers: FAWN, SEAL.
    Room, oldest first: Roman 3, Norman 3, Tudor 2, Victorian 0. Watched: H and S.
    """)
  expect said[6] == "The fern whispers: tudor O to E"
  expect said[7] == "You slip home, and leave history unfinished."
}

test "a refused wager is told why, and costs nothing" {
  check_replies("--seed 4242", [
    ("wager", "Name one word from the shop windows."),
    ("wager fern", "Name one word from the shop windows."),
    ("wager fawn seal", "Name one word from the shop windows."),
    ("wager ink", "INK is one of your own words."),
    ("victorian C to M", "Round 2 of 6. You have 0 points."),
    ("try wager map", "Begin with an era, as in: tudor O to A before T. Or type help."),
    // This shows MAP, but doesn't close it.
    ("try tudor R to P", "Just suppose..."),
    ("wager map", "Your wager on MAP is sealed."),
    ("wager map", "You have already wagered on MAP."),
    ("tudor O to U", "The scribes are watching O this turn. Try another letter."),
    ("wager jinx", "You have already wagered this round."),
    ("tudor R to P", "Your wagers: MAP."),
    ("wager map", "You have already wagered on MAP."),
    ("wager seal", "Too late: SEAL has been on a sign."),
    ("roman A to E", "Your wagers: MAP."),
    ("wager seal", "Too late: SEAL has been on a sign."),
    ("wager fawn", "Your wager on FAWN is sealed."),
    ("street", "Your wagers: MAP, FAWN."),
  ])
}

test "I get three wagers in a game" {
  // I wager on FORK, POND and WAND, a round apart. Then I try SALT in that round and the next.
  said = replay(sample_duels.passed_throughout).replies
  expect said[0] == "Your wager on FORK is sealed."
  expect said[1].contains("\nYour wagers: FORK.\n")
  expect said[2] == "Your wager on POND is sealed."
  expect said[3].contains("\nYour wagers: FORK, POND.\n")
  expect said[4] == "Your wager on WAND is sealed."
  expect said[5] == "You have made all 3 of your wagers."
  expect said[6].contains("\nYour wagers: FORK, POND, WAND.\n")
  expect said[7] == "You have made all 3 of your wagers."
}

test "wrong wagers can leave me below zero" {
  expect replay(sample_duels.passed_throughout).ending() == """
    You wanted CAKE (0), PAW (0), WASP (0): 0 points.
    Dr. Quill wanted LARD (11), RAFT (7), WAX (0): 18 points.
    You wagered on FORK (-2), POND (-2), WAND (-2).
    Dr. Quill made no wagers.
    In all: you -6, Dr. Quill 18.
    Dr. Quill wins, and corrects your spelling on the way out.
    """
}

test "my wagers win a game that the words would draw" {
  expect replay(sample_duels.won_on_wagers).ending() == """
    You wanted CAKE (0), CORN (0), NAP (3): 3 points.
    Dr. Quill wanted FIRE (0), VEST (0), YAK (3): 3 points.
    You wagered on YAK (+2), VEST (+2).
    Dr. Quill wagered on NAP (+2), CAKE (+2), BUN (-2).
    In all: you 7, Dr. Quill 5.
    You win! Everyone agrees that it has always been spelled that way.
    """
}

test "her wagers win a game that the words would lose" {
  expect replay(sample_duels.lost_on_wagers).ending() == """
    You wanted HEN (0), HUG (0), PIE (4): 4 points.
    Dr. Quill wanted BIRD (1), CAKE (0), DAFT (0): 1 point.
    You made no wagers.
    Dr. Quill wagered on PIE (+2), HEN (+2).
    In all: you 4, Dr. Quill 5.
    Dr. Quill wins, and corrects your spelling on the way out.
    """
}

test "wagers can make a draw, and she's too late for a word that I've just made" {
  expect replay(sample_duels.drawn_on_wagers).ending() == """
    You wanted KING (3), RAM (0), RAT (0): 3 points.
    Dr. Quill wanted BULL (0), CANE (0), RING (5): 5 points.
    You wagered on BULL (+2), CANE (+2), RING (+2).
    Dr. Quill wagered on RAT (+2), RAM (+2).
    In all: you 9, Dr. Quill 9.
    It's a draw. The sign painters would like a word with you both.
    """
}

test "she passes over her own word, and wagers on the next that she suspects" {
  expect replay(sample_duels.won_after_a_false_lead).ending() == """
    You wanted BELL (0), FORK (1), POND (0): 1 point.
    Dr. Quill wanted FEET (1), FEZ (0), LAVA (1): 2 points.
    You wagered on FEET (+2), FEZ (+2).
    Dr. Quill wagered on POND (+2), DEN (-2).
    In all: you 5, Dr. Quill 2.
    You win! Everyone agrees that it has always been spelled that way.
    """
}

test "bluffs cost her the game" {
  expect replay(sample_duels.won_by_bluffing).ending() == """
    You wanted CORN (0), DOVE (0), YAK (0): 0 points.
    Dr. Quill wanted FIRE (3), LOVE (0), PAW (0): 3 points.
    You wagered on MIST (-2), LOVE (+2), PAW (+2).
    Dr. Quill wagered on MAZE (-2), COD (-2), YAM (-2).
    In all: you 2, Dr. Quill -3.
    You win! Everyone agrees that it has always been spelled that way.
    """
}
