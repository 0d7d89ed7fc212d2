// Typing moves and questions, making mistakes, and quitting.
import server/scenarios
import ../game { Game }
import ../main
import ../narration
import ../sample_duels
import ./session { check_replies, play, replay }

with scenarios

test "the rules are printed at the start, and again on request" {
  expect play("--seed 7", ["help", "?"]).output.count(narration.help) == 3
}

test "a line that can't be read is told which part is wrong" {
  no_era = "Begin with an era, as in: tudor O to A before T. Or type help."
  bad_letters = "After the era, name two letters, as in: O to A."
  bad_context = "After the two letters, stop, or add one of: before T, after T, at start, at end."
  check_replies("--seed 12", [
    ("", no_era),
    ("T to D", no_era),
    ("quit now", no_era),
    ("tudor O", bad_letters),
    ("tudor OO to A", bad_letters),
    ("tudor O to A at noon", bad_context),
    ("try tudor O to A before", bad_context),
    ("street", play("--seed 12", ["street"]).replies[0]),
  ])
}

test "a move that's refused, whether played or tried, is told the rule that it breaks" {
  room = "Room, oldest first: Roman 3, Norman 3, Tudor 2, Victorian 0. Watched: H and S."
  check_replies("--seed 4242", [
    ("victorian A to I", "Suddenly every R before N becomes W."),
    ("victorian D to K after N", room),
    ("tudor O to O", "That's the same letter. Pick a different one for it to become."),
    ("tudor O to Y", "That would never catch on. Vowels (AEIOU) only trade with vowels."),
    ("try tudor T to S", "The scribes are watching S this turn. Try another letter."),
    ("victorian O to E", "The Victorian era is full. Visit another."),
    ("try victorian O to E", "The Victorian era is full. Visit another."),
    ("street", room),
  ])
}

test "mistakes, refusals, previews and questions cost nothing" {
  direct = play("--seed 7", ["tudor o a"]).output
  roundabout = play("--seed 7", [
    "", "what", "t o o", "t o t", "try r e i", "hint", "help", "street", "history", "tudor o a",
  ]).output
  for reply in ["Begin with an era", "same letter", "never catch on", "THI FIRN", "whispers"] {
    expect roundabout.contains(reply)
  }

  (_, some(from_the_move)) = direct.cut_text("Your move?") else panic("there's a prompt")
  expect roundabout.ends_with(from_the_move)
}

test "a whole game reads the same when its moves are typed in short" {
  sample = each(sample_duels.all)
  var short = sample.lines.join("\n").lower_ascii().replace(" to ", " ")
  for era in ["roman", "norman", "tudor", "victorian"] { short = short.replace(era, era[..1]) }
  expect play(sample.options(), short.lines().map(line => Text(line))) == replay(sample)
}

test "a command may be in either case, and a move may have an arrow" {
  loose = play("--seed 12", ["TRY t o a before s", "t o>a before s", "  V L->W BEFORE A ", "QUIT"])
  expect loose == play("--seed 12", [
    "try tudor O to A before S",
    "tudor O to A before S",
    "victorian L to W before A",
    "quit",
  ])
  expect loose.replies[1].contains("""
    .====== florist =======.  .====== chandler ======.  .===== locksmith ======.
    |    MIND THE FERN     |  |    MAST AND SAIL     |  |    LAST DOOR KEY     |
    |----------------------|  |----------------------|  |-----^----------------|
    |__ fork  pond  wand __|  |__ raft  salt  wasp __|  |___ den  hen  moss ___|
    """)
  expect loose.wants()[2] == "CAKE (from SAVA), PAW (from NOW), WASP (from WAST)."
}

test "the last line needs no newline" {
  expect main.run("--seed 7", "tudor o a") == main.run("--seed 7", "tudor o a\n")
}

test "quitting, or running out of input, says goodbye and nothing more" {
  moves: List<Text> = each([], ["roman o e before l", "roman d k after l"])
  output = play("--seed 7", moves + ["quit", "street"]).output
  expect output.ends_with("\nYour move?\nYou slip home, and leave history unfinished.\n")
  expect play("--seed 7", moves).output == output

  // Her CANE may be on a sign by now, and so be named as the way to my LIME, but nowhere else.
  prose = output.lines()
    .filter(line => not line.starts_with("|"))
    .join("\n")
    .replace("LIME (from CANE)", "LIME")
  expect not Game.new(7).targets(:computer).any(word => prose.contains(word))
}
