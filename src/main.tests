// These tests run the real main on a simulated machine.
import server/scenarios { CommandResult, becomes_true, run_command, start_command }
import ./end_to_end/session { check_replies, play, replay, replay_moves }
import ./sample_duels

with scenarios

// Runs main once, on a machine of its own.
pub fn run(options: Str, input: Str = "") -> CommandResult {
  var outcome: CommandResult? = none
  scenarios.run(main, autostart: false, () => { outcome = run_command(options, input: input) })
  outcome else panic("the scene has run")
}

test "a whole game prints the street each turn, and ends by revealing both hands" {
  rival = each(Temper.all)
  var game = Game.new(7), lines = List<Text>()
  while not game.is_over() {
    move = game.suggest(:keen)
    lines.push(command.line_for(move))
    game.play(move)
    game.let_computer_wager(rival)
    game.play(game.suggest(rival))
  }

  output = play("--seed 7 --rival {rival.name}", lines).output
  expect output.count("= florist =") == 13
  expect output.count("Dr. Quill wanted") == 1
  picture = narration.picture(game.street, game.history)
  expect output.ends_with("{picture}\n{narration.ending(game)}\n")
}

test "mistakes, refusals, previews and questions cost nothing" {
  direct = play("--seed 7", ["tudor o a"]).output
  roundabout = play("--seed 7", [
    "", "what", "t o o", "t o t", "try r e i", "hint", "help", "street", "history", "tudor o a",
  ]).output
  for reply in ["Begin with an era", "same letter", "never catch on", "THI FIRN", "whispers"] {
    expect roundabout.contains(reply)
  }

  (_, some(from_the_move)) = direct.cut_text("Your move?") else panic("there's a prompt")
  expect roundabout.ends_with(from_the_move)
}

test "it prompts before it reads, and stops when told" {
  scenarios.run(main, autostart: false, () => {
    process = start_command("", has_terminal: true)
    expect becomes_true(1s, () => process.terminal_output().contains("Your move?"))
    process.type_text("quit\n")
    expect process.wait_for_exit(1s) == 0
  })
}

test "a bad option is refused" {
  for options in ["--seed -1", "--seed 4294967296", "--rival cruel"] {
    expect run(options).exit_code == 2
  }
}

test "quitting, or running out of input, says goodbye and nothing more" {
  moves: List<Text> = each([], ["roman o e before l", "roman d k after l"])
  output = play("--seed 7", moves + ["quit", "street"]).output
  expect output.ends_with("\nYour move?\nYou slip home, and leave history unfinished.\n")
  expect play("--seed 7", moves).output == output

  // Her CANE may be on a sign by now, and so be named as the way to my LIME, but nowhere else.
  prose = output.lines()
    .filter(line => not line.starts_with("|"))
    .join("\n")
    .replace("LIME (from CANE)", "LIME")
  expect not Game.new(7).targets(:computer).any(word => prose.contains(word))
}

test "the points that I'm told of are mine" {
  // That makes my ELK, which is still up after her turn. Her CANE has earned just 1.
  expect play("--seed 7", ["roman o e before l", "roman d k after l"]).output.contains("""
    Round 3 of 6. You have 2 points.
    You want ELK (it's up!), HUT (from GET), LIME (from CANE).
    """)
}

test "of the nearest words, I'm sent to one at the shop with my word in its window" {
  // RAM is in the dairy's window, and the pub's MAD is no nearer than the dairy's BAR.
  expect play("--seed 4").wants() == ["KING (from MIND), RAM (from BAR), RAT (from MAD)."]
  expect play("--seed 12").wants() == ["CAKE (from SAVE), PAW (from NOW), WASP (from MAST)."]
  expect play("--seed 512", ["victorian D to T at end", "victorian T to R after A"]).wants() == [
    "EAR (from OAT), HOOT (from GOOD), KEG (from GET).",
    "EAR (from EAT), HOOT (from GEET), KEG (from GET).",
    "EAR (it's up!), HOOT (from GEEK), KEG (from GET).",
  ]
  expect play("--seed 21 --sign Tigger", ["victorian O to I"]).wants() == [
    "MIST (from LOST), WEB (from GET), YARN (from FERN).",
    "MIST (from LIST), WEB (from GET), YARN (from BERN).",
  ]
}

test "I'm sent to the right shop as the signs change, even if that names a word twice" {
  expect play("--seed 61").wants()[0] == "CORN (from FERN), FORK (from FOLD), LIME (from FINE)."
  expect play("--seed 3", ["v f t before i"]).wants()[1]
    == "FIRE (from HARA), NEST (from FAST), PIE (from PAA)."
  expect replay_moves(sample_duels.passed_throughout, rounds: 5).wants()[5]
    == "CAKE (from SAVA), PAW (from NOW), WASP (from RAFT)."
  expect replay_moves(sample_duels.won_on_wagers, rounds: 2).wants()[2]
    == "CAKE (from SALE), CORN (from COLD), NAP (from NAK)."
  expect replay_moves(sample_duels.lost_on_wagers, rounds: 5).wants()[5]
    == "HEN (from HIG), HUG (from HIG), PIE (from PEI)."
  expect replay_moves(sample_duels.drawn_on_wagers, rounds: 5).wants()[5]
    == "KING (it's up!), RAM (from BOR), RAT (from MOD)."
  expect replay_moves(sample_duels.won_after_a_false_lead, rounds: 3).wants()[3]
    == "BELL (from BEDS), FORK (from FOND), POND (from FOND)."
  expect play("--seed 12 --sign 'Anna and Joe'", ["street"]).wants()[1]
    == "CAKE (from SAVE), PAW (from NOW), WASP (from MAST)."
  expect play("--sign 'Mike Dean Hall' --rival keen --seed 509", ["v n r at end", "v l b"])
      .wants()[2]
    == "BEAR (it's up!), ROAR (from DOOR), WIFE (from FONE)."
}

test "I'm sent to a nearer word wherever it is, even on my own sign" {
  expect play("--seed 12 --sign 'Case Pat Fish'").wants()
    == ["CAKE (from CASE), PAW (from PAT), WASP (from MAST)."]
}

test "a bluff fools Dr. Quill" {
  expect not Game.new(7).targets(:human).has("OWL")
  expect play("--seed 7", ["roman l w after o"]).output
    .contains("suspects that you want OWL (64%).\n")
}

test "a hint finishes my word, and not hers" {
  // After this round, my ELK and her CANE are each a letter away.
  opening = "roman o e before l"
  asked = play("--seed 7", [opening, "hint"])
  expect [" ELD MAPS ", " FANE "].all(sign => asked.replies[0].contains(sign))
  expect play("--seed 7", [opening, "try {asked.hints()[0]}"]).output.contains(" ELK MAPS ")
}

test "my last hint doesn't start a word that I'd have no turn to finish" {
  // Her MAZE is up, and no one change can make my JAM or my RING.
  five_rounds: List<Text> = [
    "v f l at start", "v l r before d", "t t g after n", "n m r before i", "n l r",
  ]
  hint = play("--seed 2", five_rounds + ["hint"]).hints()[0]
  ending = play("--seed 2", five_rounds + [hint]).ending()
  expect ending.lines().last()?.starts_with("You win!") == true
}

test "a keen rival spoils a word that a gentle one spares, and gentle is the default" {
  make_lord: List<Text> = ["victorian f l at start", "victorian l r before d"]
  gentle = play("--seed 2 --rival gentle", make_lord).output
  expect gentle.contains("LORD (it's up!)")
  expect play("--seed 2 --rival keen", make_lord).output.contains("LORD (from LERN)")
  expect play("--seed 2", make_lord).output == gentle
}

test "each run has a new street, which the seed in its title brings back" {
  fresh = play("")
  expect play("--seed {fresh.seed()}").output == fresh.output
  expect play("").output != fresh.output
}

test "the last line needs no newline" {
  expect run("--seed 7", "tudor o a") == run("--seed 7", "tudor o a\n")
}

test "the example in README.md is what's printed" {
  expect play("--seed 12 --rival keen", ["tudor O to A before S"]).output.contains("""
    .====== florist =======.  .====== chandler ======.  .===== locksmith ======.
    |    MIND THE FERN     |  |    MAST AND SAIL     |  |    LAST DOOR KEY     |
    |----------------------|  |----------------------|  |-----^----------------|
    |__ fork  pond  wand __|  |__ raft  salt  wasp __|  |___ den  hen  moss ___|
    """)
}

test "the rules are printed at the start, and again on request" {
  expect play("--seed 7", ["help", "?"]).output.count(narration.help) == 3
}

test "Dr. Quill passes over a move that would spell a slur" {
  rival = each(Temper.all)

  // Her strongest move is to turn every last D into a K, and the bookshop's sign has GOOD.
  output = play("--seed 360 --rival {rival.name}", ["victorian M to P", "quit"]).output
  expect output.contains("Suddenly every D after L becomes K.\n")
  expect output.contains("|    PIND THE FERN     |  |    BEST LEAN HAP     |  |    GOOD OLK PAPS ")
}

test "Dr. Quill spoils my word without making it obscene" {
  // Her strongest move is to turn the F of my FORN into a P.
  output = play("--seed 61", ["victorian E to O before R", "quit"]).output
  expect output.contains("Suddenly every F before O becomes R.\n")
  expect output.contains("You want CORN (from RORN), FORK (from RORN), LIME (from FINE).\n")
}

test "a hint passes over a move that would spell an obscenity" {
  // The strongest move is to turn every last T into an M, and the barber's sign has CUT.
  expect play("--seed 363", ["hint", "quit"]).output.contains("whispers: victorian D to F at end\n")
}

test "I may spell what I like, and Dr. Quill may leave it standing" {
  move = "victorian F to T before I"
  output = play("--seed 3", ["try {move}", move, "quit"]).output
  expect output.count("|     GET TIT HERE     |") == 2
  expect output.contains("Suddenly every E becomes A.\n")
  expect output.contains("|     GAT TIT HARA     |")
}

test "history masks a slur that Dr. Quill spelled in an older era" {
  said =
    play("--seed 512", ["victorian D to T at end", "victorian T to R after A", "history"]).replies
  expect said[2].ends_with("""
    Tudor era, 1540
      Dr. Quill: every D that ends a word becomes K.
        MIND > MINK  /  GOOD > ****  /  OLD > OLK  /  COLD > COLK
      The era ends with:
        MINK THE FERN  /  HOT OAT BUNS  /  **** OLK MAPS
        TOP HAT SALE  /  GET FIT HERE  /  COLK MILK BAR

    Victorian era, 1870
      You: every D that ends a word becomes T, but there are none.
      Dr. Quill: every O becomes E.
        HOT > HET  /  OAT > EAT  /  **** > GEEK  /  OLK > ELK
        TOP > TEP  /  COLK > CELK
      You: every T after A becomes R.
        EAT > EAR  /  HAT > HAR
      The era ends with:
        MINK THE FERN  /  HET EAR BUNS  /  GEEK ELK MAPS
        TEP HAR SALE  /  GET FIT HERE  /  CELK MILK BAR
    """)
}

test "history masks a word that I spelled, though try and the street show it" {
  move = "tudor B to P before R"
  said =
    play("--seed 12 --sign 'Brick Glass Nigel'", ["try {move}", move, "history", "street"]).replies
  shown = "BRICK GLASS NIGEL".replace("B", "P")
  expect said[..4].map(reply => reply.count(shown)) == [1, 2, 0, 1]
  expect said[2].contains("\n    BRICK > *****\n")
  expect said[2].count("\n    ***** GLASS NIGEL") == 2
}

test "a keen rival doesn't make the hint keen" {
  // A keen search would pick O to U here.
  output = play("--seed 37 --rival keen", ["victorian N to K", "hint", "quit"]).output
  expect output.contains("Suddenly every R becomes T.\n")
  expect output.contains("The fern whispers: victorian A to O\n")
}

test "a wager keeps my turn and my running score, and is listed in the briefing" {
  said = play("--seed 4242", [
    "victorian A to I",
    "wager fawn",
    "street",
    "victorian D to K after N",
    "  WAGER   Seal ",
    "street",
    "hint",
  ]).replies
  expect not said[0].contains("wager")
  expect said[1] == "Your wager on FAWN is sealed."
  expect said[2..4].all(reply => reply.contains("\nYour wagers: FAWN.\n"))
  expect said[4] == "Your wager on SEAL is sealed."
  expect said[5].ends_with("""
    Round 3 of 6. You have 2 points.
    You want DEN (from DOG), INK (it's up!), YARN (from FEWN).
    Your wagers: FAWN, SEAL.
    Room, oldest first: Roman 3, Norman 3, Tudor 2, Victorian 0. Watched: H and S.
    """)
  expect said[6] == "The fern whispers: tudor O to E"
  expect said[7] == "You slip home, and leave history unfinished."
}

test "a refused wager is told why, and costs nothing" {
  check_replies("--seed 4242", [
    ("wager", "Name one word from the shop windows."),
    ("wager fern", "Name one word from the shop windows."),
    ("wager fawn seal", "Name one word from the shop windows."),
    ("wager ink", "INK is one of your own words."),
    ("victorian C to M", "Round 2 of 6. You have 0 points."),
    ("try wager map", "Begin with an era, as in: tudor O to A before T. Or type help."),
    // This shows MAP, but doesn't close it.
    ("try tudor R to P", "Just suppose..."),
    ("wager map", "Your wager on MAP is sealed."),
    ("wager map", "You have already wagered on MAP."),
    ("tudor O to U", "The scribes are watching O this turn. Try another letter."),
    ("wager jinx", "You have already wagered this round."),
    ("tudor R to P", "Your wagers: MAP."),
    ("wager map", "You have already wagered on MAP."),
    ("wager seal", "Too late: SEAL has been on a sign."),
    ("roman A to E", "Your wagers: MAP."),
    ("wager seal", "Too late: SEAL has been on a sign."),
    ("wager fawn", "Your wager on FAWN is sealed."),
    ("street", "Your wagers: MAP, FAWN."),
  ])
}

test "I get three wagers in a game" {
  // I wager on FORK, POND and WAND, a round apart. Then I try SALT in that round and the next.
  said = replay(sample_duels.passed_throughout).replies
  expect said[0] == "Your wager on FORK is sealed."
  expect said[1].contains("\nYour wagers: FORK.\n")
  expect said[2] == "Your wager on POND is sealed."
  expect said[3].contains("\nYour wagers: FORK, POND.\n")
  expect said[4] == "Your wager on WAND is sealed."
  expect said[5] == "You have made all 3 of your wagers."
  expect said[6].contains("\nYour wagers: FORK, POND, WAND.\n")
  expect said[7] == "You have made all 3 of your wagers."
}

test "wrong wagers can leave me below zero" {
  expect replay(sample_duels.passed_throughout).ending() == """
    You wanted CAKE (0), PAW (0), WASP (0): 0 points.
    Dr. Quill wanted LARD (11), RAFT (7), WAX (0): 18 points.
    You wagered on FORK (-2), POND (-2), WAND (-2).
    Dr. Quill made no wagers.
    In all: you -6, Dr. Quill 18.
    Dr. Quill wins, and corrects your spelling on the way out.
    """
}

test "my wagers win a game that the words would draw" {
  expect replay(sample_duels.won_on_wagers).ending() == """
    You wanted CAKE (0), CORN (0), NAP (3): 3 points.
    Dr. Quill wanted FIRE (0), VEST (0), YAK (3): 3 points.
    You wagered on YAK (+2), VEST (+2).
    Dr. Quill wagered on NAP (+2), CAKE (+2), BUN (-2).
    In all: you 7, Dr. Quill 5.
    You win! Everyone agrees that it has always been spelled that way.
    """
}

test "her wagers win a game that the words would lose" {
  expect replay(sample_duels.lost_on_wagers).ending() == """
    You wanted HEN (0), HUG (0), PIE (4): 4 points.
    Dr. Quill wanted BIRD (1), CAKE (0), DAFT (0): 1 point.
    You made no wagers.
    Dr. Quill wagered on PIE (+2), HEN (+2).
    In all: you 4, Dr. Quill 5.
    Dr. Quill wins, and corrects your spelling on the way out.
    """
}

test "wagers can make a draw, and she's too late for a word that I've just made" {
  expect replay(sample_duels.drawn_on_wagers).ending() == """
    You wanted KING (3), RAM (0), RAT (0): 3 points.
    Dr. Quill wanted BULL (0), CANE (0), RING (5): 5 points.
    You wagered on BULL (+2), CANE (+2), RING (+2).
    Dr. Quill wagered on RAT (+2), RAM (+2).
    In all: you 9, Dr. Quill 9.
    It's a draw. The sign painters would like a word with you both.
    """
}

test "she passes over her own word, and wagers on the next that she suspects" {
  expect replay(sample_duels.won_after_a_false_lead).ending() == """
    You wanted BELL (0), FORK (1), POND (0): 1 point.
    Dr. Quill wanted FEET (1), FEZ (0), LAVA (1): 2 points.
    You wagered on FEET (+2), FEZ (+2).
    Dr. Quill wagered on POND (+2), DEN (-2).
    In all: you 5, Dr. Quill 2.
    You win! Everyone agrees that it has always been spelled that way.
    """
}

test "bluffs cost her the game" {
  expect replay(sample_duels.won_by_bluffing).ending() == """
    You wanted CORN (0), DOVE (0), YAK (0): 0 points.
    Dr. Quill wanted FIRE (3), LOVE (0), PAW (0): 3 points.
    You wagered on MIST (-2), LOVE (+2), PAW (+2).
    Dr. Quill wagered on MAZE (-2), COD (-2), YAM (-2).
    In all: you 2, Dr. Quill -3.
    You win! Everyone agrees that it has always been spelled that way.
    """
}

test "there's a line of clues for each change of hers" {
  said = play("--seed 4242", [
    "clues",
    "victorian A to I",
    "clues",
    "victorian D to K after N",
    "clues",
  ]).replies
  expect said[0] == "Dr. Quill has left no clues yet."
  expect said[2] == "Round 1: FAWN"
  expect said[4] == "Round 1: FAWN\nRound 2: SEAL"
}

test "a clue marks a word that has closed since, and may list nothing" {
  expect play("--seed 4242", ["v c m", "t r p", "r a e", "clues"]).replies[3] == """
    Round 1: SEAL (too late)
    Round 2: SEAL (too late)
    Round 3: FAWN
    """
  expect replay_moves(sample_duels.won_on_wagers, rounds: 5, then: ["clues"]).replies[5] == """
    Round 1: YAK (too late)
    Round 2: YAK (too late)
    Round 3: VEST
    Round 4: nothing
    Round 5: YAK (too late)
    """
  expect replay_moves(sample_duels.won_after_a_false_lead, rounds: 5, then: ["clues"]).replies[5]
    == """
      Round 1: LAVA (too late)
      Round 2: FEET (too late)
      Round 3: FEZ
      Round 4: FEET (too late)
      Round 5: FEZ
      """
}

test "my shop is alone on a third row, in the opening, try, street and history" {
  options = "--seed 12 --sign 'Anna and Joe'"
  said = play(options, ["try tudor A to E at start", "street", "history", "quit"]).replies
  expect said[0].ends_with("""
    |___ cane  mop  wax ___|  |__ cake  ink  lard ___|  |___ kilt  paw  toy ___|

    .===== your shop ======.
    |     ENNA END JOE     |
    |-----^----^-----------|
    |______________________|
    """)
  expect said[2].count("LATE FILM NOW\n    ANNA AND JOE") == 4

  shop = """
    .===== your shop ======.
    |     ANNA AND JOE     |
    |----------------------|
    |______________________|
    """
  without = play("--seed 12", ["street", "help"]).output
  expect play(options, ["street", "help"]).output == without.replace("Round 1", "{shop}\n\nRound 1")
}

test "my sign is tidied, and may then fill its board" {
  check_replies("--seed 7 --sign '  christopher   ANDERSON '", [
    ("try roman R to N at end", "| CHRISTOPHEN ANDERSON |\n|-----------^----------|"),
  ])
}

test "a word that I build on my sign is suspected, hinted at and scored" {
  said = play("--seed 15 --sign 'Kate and Mark'", [
    "street",
    "victorian K to N after R",
    "hint",
    "victorian M to Y before A",
    "history",
    "quit",
  ]).replies

  // MARK is just as near to YARN as FERN is, but comes later.
  expect said[0].contains("YARN (from FERN).\n")
  expect said[1].count("|    KATE AND MARN     |") == 2
  expect said[1].contains("Dr. Quill suspects that you want YARN (61%).\n")
  expect said[1].contains("YARN (from MARN).\n")
  expect said[2] == "The fern whispers: victorian M to Y before A"
  expect said[3].contains("""
    Round 3 of 6. You have 2 points.
    You want TOE (from TEA), WIG (from GET), YARN (it's up!).
    """)
  expect said[4].ends_with("""
    You: every M before A becomes Y.
        MARN > YARN
      The era ends with:
        MUND THE FERN  /  GET FUT HERE  /  HEEL AND SELE
        SERE FEET BALM  /  MUNT TEA REEM  /  HET EAT BUNS
        KATE AND YARN
    """)
}

test "Dr. Quill builds a word on my sign, which shows in the clues and closes it" {
  check_replies("--sign 'Mike Dean Hall' --rival keen --seed 509", [
    ("victorian N to R at end", "|    MOKE DEAR HALL    |\n|-----^----------------|"),
    ("clues", "Round 1: JOKE"),
    ("victorian L to B", "|    JOKE DEAR HABB    |\n|----^-----------------|"),
    ("clues", "Round 1: JOKE (too late)\nRound 2: JOKE (too late)"),
    ("wager joke", "Too late: JOKE has been on a sign."),
  ])
}

test "Dr. Quill passes over a move that would spell a long slur on my sign" {
  // Her strongest move is to turn every T into an N.
  said = play("--seed 21 --sign Tigger", ["hint", "victorian O to I"]).replies
  expect said[0] == "The fern whispers: victorian O to I"
  expect said[1].contains("Suddenly every F before E becomes B.\n")
  expect said[1].count("|        TIGGER        |") == 2

  // Here it's to turn every M before I into a B.
  output = play("--seed 148 --sign 'Mitch and Tucker'", ["victorian G to F before O"]).output
  expect output.contains("Suddenly every R that ends a word becomes B.\n")
  expect output.contains("|   MITCH AND TUCKEB   |")
}

test "a hint passes over a move that would spell a slur's plural on my sign" {
  // The strongest move is to turn every M before I into a K.
  check_replies("--seed 25 --sign 'Mikes Bikes'", [("hint", "The fern whispers: victorian R to L")])
}

test "a sign that can't be used is a bad option, and is told why" {
  for (typed, why) in [
    ("Christopher Henderson", "may have 20 characters at most, counting one space between words"),
    ("Tom and Jo Ltd", "has to have one to three words"),
    ("  ", "has to have one to three words"),
    ("", "has to have one to three words"),
    ("Joe's cafe", "may only have the letters A to Z, and spaces"),
    ("Blue Tit", "has a word that no sign may start out with"),
    ("The Bastards", "has a word that no sign may start out with"),
    // CAKE is mine, LARD is hers and FORK is nobody's.
    ("Cake shop", "can't have CAKE, which is in a shop window with this seed"),
    ("Lard shop", "can't have LARD, which is in a shop window with this seed"),
    ("Fork shop", "can't have FORK, which is in a shop window with this seed"),
  ] {
    outcome = run("--seed 12 --sign \"{typed}\"")
    expect outcome.exit_code == 2 and outcome.stdout == ""
    expect outcome.stderr == "fern: --sign {why} (see --help)\n"
  }
}

test "--help lists --sign" { expect play("--help").output.contains("\n  --sign ") }

test "without --seed, my sign gets a street that takes it, and that the title brings back" {
  // Each of these words is often in the florist's window.
  option = "--sign 'Barn Fawn Wink'"
  for _ in 0..30 {
    fresh = play(option)
    expect fresh.output.contains("|    BARN FAWN WINK    |")
    expect play("{option} --seed {fresh.seed()}").output == fresh.output
  }
}

test "a whole game reads the same when its moves are typed in short" {
  sample = each(sample_duels.all)
  var short = sample.lines.join("\n").lower_ascii().replace(" to ", " ")
  for era in ["roman", "norman", "tudor", "victorian"] { short = short.replace(era, era[..1]) }
  expect play(sample.options(), short.lines().map(line => Text(line))) == replay(sample)
}
