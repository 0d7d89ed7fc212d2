// Typing moves and questions, making mistakes, and quitting.
import server/scenarios
import ../game { Game }
import ../main
import ../narration
import ../sample_duels
import ./session { play, replay }

with scenarios

test "the rules are printed at the start, and again on request" {
  expect play("--seed 7", ["help", "?"]).output.count(narration.help) == 3
}

test "mistakes, refusals, previews and questions cost nothing" {
  direct = play("--seed 7", ["tudor o a"]).output
  roundabout = play("--seed 7", [
    "", "what", "t o o", "t o t", "try r e i", "hint", "help", "street", "history", "tudor o a",
  ]).output
  for reply in ["Begin with an era", "same letter", "never catch on", "THI FIRN", "whispers"] {
    expect roundabout.contains(reply)
  }

  (_, some(from_the_move)) = direct.cut_text("Your move?") else panic("there's a prompt")
  expect roundabout.ends_with(from_the_move)
}

test "a whole game reads the same when its moves are typed in short" {
  sample = each(sample_duels.all)
  var short = sample.lines.join("\n").lower_ascii().replace(" to ", " ")
  for era in ["roman", "norman", "tudor", "victorian"] { short = short.replace(era, era[..1]) }
  expect play(sample.options(), short.lines().map(line => Text(line))) == replay(sample)
}

test "the last line needs no newline" {
  expect main.run("--seed 7", "tudor o a") == main.run("--seed 7", "tudor o a\n")
}

test "quitting, or running out of input, says goodbye and nothing more" {
  moves: List<Text> = each([], ["roman o e before l", "roman d k after l"])
  output = play("--seed 7", moves + ["quit", "street"]).output
  expect output.ends_with("\nYour move?\nYou slip home, and leave history unfinished.\n")
  expect play("--seed 7", moves).output == output

  // Her CANE may be on a sign by now, and so be named as the way to my LIME, but nowhere else.
  prose = output.lines()
    .filter(line => not line.starts_with("|"))
    .join("\n")
    .replace("LIME (from CANE)", "LIME")
  expect not Game.new(7).targets(:computer).any(word => prose.contains(word))
}
