// These tests run the real main on a simulated machine.
import server/scenarios { becomes_true, run_command, start_command }

fn with_game(scene: fn()) { scenarios.run(main, autostart: false, scene) }

fn transcript(input: Str, options: Str = "--seed 7") -> Text {
  outcome = run_command(options, input: input)
  expect outcome.exit_code == 0 and outcome.stderr == ""
  outcome.stdout
}

test "a whole game prints the street each turn, and ends by revealing both hands" with scenarios {
  rival = each(Temper.all)
  var game = Game.new(7), input = ""
  while not game.is_over() {
    move = game.suggest(:keen)
    input += "{command.line_for(move)}\n"
    game.play(move)
    game.play(game.suggest(rival))
  }

  with_game(() => {
    output = transcript(input, "--seed 7 --rival {rival.name}")
    expect output.count("= florist =") == 13
    expect output.count("Dr. Quill wanted") == 1
    expect output.ends_with("{narration.street(game)}\n{narration.ending(game)}\n")
  })
}

test "mistakes, refusals, previews and questions cost nothing" with scenarios {
  with_game(() => {
    direct = transcript("tudor o a\n")
    roundabout =
      transcript("\nwhat\nt o o\nt o t\ntry r e i\nhint\nhelp\nstreet\nhistory\ntudor o a\n")
    for reply in ["Begin with an era", "same letter", "never catch on", "THI FIRN", "whispers"] {
      expect roundabout.contains(reply)
    }

    (_, some(from_the_move)) = direct.cut_text("Your move?") else panic("there's a prompt")
    expect roundabout.ends_with(from_the_move)
  })
}

test "it prompts before it reads, and stops when told" with scenarios {
  with_game(() => {
    process = start_command("", has_terminal: true)
    expect becomes_true(1s, () => process.terminal_output().contains("Your move?"))
    process.type_text("quit\n")
    expect process.wait_for_exit(1s) == 0
  })
}

test "a bad option is refused" with scenarios {
  with_game(() => {
    for options in ["--seed -1", "--seed 4294967296", "--rival cruel"] {
      expect run_command(options).exit_code == 2
    }
  })
}
