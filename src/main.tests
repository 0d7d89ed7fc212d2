// These tests run the real main on a simulated machine. They cover its options and its loop, and
// those in end_to_end/ cover the game, a subject to a file.
import server/scenarios { CommandResult, becomes_true, run_command, start_command }
import ./end_to_end/session { play }

with scenarios

// Runs main once, on a machine of its own.
pub fn run(options: Str, input: Str = "") -> CommandResult {
  var outcome: CommandResult? = none
  scenarios.run(main, autostart: false, () => { outcome = run_command(options, input: input) })
  outcome else panic("the scene has run")
}

test "a whole game prints the street each turn, and ends by revealing both hands" {
  rival = each(Temper.all)
  var game = Game.new(7), lines = List<Text>()
  while not game.is_over() {
    move = game.suggest(:keen)
    lines.push(command.line_for(move))
    game.play(move)
    game.let_computer_wager(rival)
    game.play(game.suggest(rival))
  }

  output = play("--seed 7 --rival {rival.name}", lines).output
  expect output.count("= florist =") == 13
  expect output.count("Dr. Quill wanted") == 1
  picture = narration.picture(game.street, game.history)
  expect output.ends_with("{picture}\n{narration.ending(game)}\n")
}

test "it prompts before it reads, and stops when told" {
  scenarios.run(main, autostart: false, () => {
    process = start_command("", has_terminal: true)
    expect becomes_true(1s, () => process.terminal_output().contains("Your move?"))
    process.type_text("quit\n")
    expect process.wait_for_exit(1s) == 0
  })
}

test "a bad option is refused by name" {
  for (option, value) in [("--seed", "-1"), ("--seed", "4294967296"), ("--rival", "cruel")] {
    outcome = run("{option} {value}")
    expect outcome.exit_code == 2 and outcome.stdout == "" and outcome.stderr.contains(option)
  }
}

test "the largest seed deals a game" {
  largest = play("--seed 4294967295", ["help", "?"])
  expect largest.seed() == "4294967295"
  expect largest.wants() == ["CANE (from HARE), JOKE (from SORE), TENT (from BEST)."]
  expect largest.replies[..2] == [narration.help, narration.help]
}

test "each run has a new street, which the seed in its title brings back" {
  fresh = play("")
  expect play("--seed {fresh.seed()}").output == fresh.output
  expect play("").output != fresh.output
}
