// Plays one duel, reading and printing whole lines.
import cli
import io
import ./command { Command }
import ./game { Game }
import ./narration
import ./search { Temper }

// A seed that's picked for the player is short enough to pass on to a friend.
const fresh_seeds = 1_000_000

// A word duel between time travelers.
data Options {
  seed: u32?,               // play the street and the secret words that have this number
  rival: Temper = :gentle,  // how hard Dr. Quill tries to spoil your words
}

Options is cli.Cli { rival as "--rival" }

fn answer(edit game: Game, order: Command, rival: Temper) {
  match order {
    :play(move) => {
      game.play(move)
      Console.print("\n{narration.last_turn(game)}")
      Console.print(narration.suspicions(game))
      game.play(game.suggest(rival)) catch _ { panic("a suggested move is allowed") }
      Console.print(narration.last_turn(game))
      Console.print(if game.is_over() { narration.ending(game) } else { narration.briefing(game) })
    }
    :preview(move) => {
      var imagined = copy game
      imagined.play(move)
      Console.print("\nJust suppose...\n{narration.last_turn(imagined)}")
    }
    :history => Console.print(narration.chronicle(game))
    :street => Console.print("{narration.street(game)}\n{narration.briefing(game)}")
    :hint => Console.print("The fern whispers: {command.line_for(game.suggest(:gentle))}")
    :help => Console.print(narration.help)
    :quit => Console.print("You slip home, and leave history unfinished.")
  }
}

fn duel(seed: u32, rival: Temper) {
  var game = Game.new(seed), input = io.stdin()
  Console.print("MIND THE FERN (seed {seed})\n\n{narration.help}")
  answer(edit game, :street, rival)
  while not game.is_over() {
    Console.print("Your move?")
    line = input.read_line() else copy "quit".bytes
    order = command.parse(line.utf8_lossy()) catch mistake {
      Console.print(mistake.message)
      continue
    }

    answer(edit game, order, rival) catch reason { Console.print(narration.refusal(reason)) }
    if order is :quit { return }
  }
}

fn main() -> u8 {
  options = cli.read<Options>("fern") catch e { return cli.report(e) }
  seed = options.seed else u32(Random.below(fresh_seeds))
  duel(seed, options.rival) catch e { return io.report(1, "fern: {e}") }
  0
}
