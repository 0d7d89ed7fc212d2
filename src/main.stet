// Plays one duel, reading and printing whole lines.
import cli
import io
import ./command
import ./deal { Deal }
import ./dialogue
import ./game { Game }
import ./narration
import ./own_shop { HeadStart, seed_suits }
import ./own_sign { OwnSign }
import ./temper { Temper }

// A seed that's picked for the player is short enough to pass on to a friend.
const fresh_seeds = 1_000_000

// A word duel between time travelers.
data Options {
  seed: u32?,               // play the street and the secret words that have this number
  rival: Temper = :gentle,  // how hard Dr. Quill tries to spoil your words
  sign: Text?,              // add a shop of your own, with one to three words on its sign
}

Options is cli.Cli { rival as "--rival" }

// The words are dealt once, and only `dialogue.answer`, which is proved to keep secrets, may look
// at the words and the wagers, play a move or make a wager.
claim before Game.new(_, _) { Game.new never called }
claim never uses Deal.from_seed except [Game.new]
claim never uses Game.targets except [dialogue.answer]
claim never uses Game.wagers except [dialogue.answer]
claim never uses Game.play except [dialogue.answer]
claim never uses Game.wager except [dialogue.answer]

fn duel(seed: u32, sign: OwnSign?, rival: Temper) {
  claim before dialogue.answer(_, _, temper) { temper == rival }

  var game = Game.new(seed, sign), input = io.stdin()
  Console.print("MIND THE FERN (seed {seed})\n\n{narration.help}")
  Console.print(dialogue.answer(edit game, :street, rival))
  while not game.is_over() {
    Console.print("Your move?")
    line = input.read_line() else copy "quit".bytes
    order = command.parse(line.utf8_lossy()) catch mistake {
      Console.print(mistake.message)
      continue
    }

    Console.print(dialogue.answer(edit game, order, rival))
    if order is :quit { return }
  }
}

// A sign isn't refused by chance. Whatever its three words, many streets have none in a window.
fn fresh_seed(sign: OwnSign?) -> u32 {
  loop {
    seed = u32(Random.below(fresh_seeds))
    if seed_suits(seed, sign) { return seed }
  }
}

fn refuse_sign(why: LogLine) -> u8 { cli.report(cli.invalid("fern", "--sign {why}")) }

fn main() -> u8 {
  options = cli.read<Options>("fern") catch e { return cli.report(e) }
  sign = options.sign.map(typed => own_sign.parse(typed)) catch flaw {
    return refuse_sign(flaw.message)
  }

  seed = options.seed else fresh_seed(sign)
  duel(seed, sign, options.rival) catch e {
    return match e {
      HeadStart(clash) =>
        refuse_sign("can't have {clash.rumor}, which is in a shop window with this seed")
      io.Error(reason) => io.report(1, "fern: {reason}")
    }
  }

  0
}
