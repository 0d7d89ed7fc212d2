// How the end-to-end tests play the game: by its options and the lines that a player would type.
import ../main
import ../sample_duels { SampleDuel }

pub data Session {
  output: Text,         // all that was printed
  replies: List<Text>,  // the trimmed reply to each line, and then to the end of the input
}

// Types each line in turn, and expects the game to end without an error.
pub fn play(options: Str, lines: [Text] = []) -> Session {
  outcome = main.run(options, lines.map(line => "{line}\n").join(""))
  expect outcome.exit_code == 0 and outcome.stderr == ""
  replies = outcome.stdout.split_text("Your move?\n").list()[1..].map(reply => Text(reply.trim()))
  Session { output: outcome.stdout, replies }
}

pub fn replay(sample: SampleDuel) -> Session { play(sample.options(), sample.lines) }

// Plays just the sample's first moves, with no wagers, and then any further lines.
pub fn replay_moves(sample: SampleDuel, rounds: Size, then: [Text] = []) -> Session {
  play(sample.options(), sample.first_moves(rounds) + then)
}

// Plays the first of each pair, and expects the second as whole lines somewhere in its reply.
pub fn check_replies(options: Str, script: [(Text, Text)]) {
  replies = play(options, script.map(((line, _)) => line)).replies
  for at, (_, expected) in script { expect "\n{replies[at]}\n".contains("\n{expected}\n") }
}

// The seed that the title names.
pub fn Session.seed(self) -> Text {
  @output.lines()[0].trim_prefix("MIND THE FERN (seed ").trim_suffix(")")
}

// What each `You want` line says, from the opening on.
pub fn Session.wants(self) -> List<Text> { @text_after("You want ") }

// The move that each hint names.
pub fn Session.hints(self) -> List<Text> { @text_after("The fern whispers: ") }

// The hands, the wagers and the verdict of a game that was played to its end.
pub fn Session.ending(self) -> Text {
  (_, some(ending)) = @output.cut_text("The ink is dry.\n") else panic("the game is over")
  ending.trim_suffix("\n")
}

// The rest of each line that starts with the prefix.
fn Session.text_after(self, prefix: Str) -> List<Text> {
  @output.lines().filter_map(line => line.strip_prefix(prefix).map(rest => Text(rest)))
}
