// These tests run the real main on a simulated machine.
import server/scenarios { becomes_true, run_command, start_command }

fn with_game(scene: fn()) { scenarios.run(main, autostart: false, scene) }

fn transcript(input: Str, options: Str = "--seed 7") -> Text {
  outcome = run_command(options, input: input)
  expect outcome.exit_code == 0 and outcome.stderr == ""
  outcome.stdout
}

// What's printed in answer to each line of the input, and then to its end.
fn replies(input: Str, options: Str) -> List<Text> {
  transcript(input, options).split_text("Your move?\n").list()[1..].map(reply => Text(reply.trim()))
}

// Types each line in turn, and expects the lines beside it somewhere in its reply.
fn check_replies(options: Str, script: [(Str, Str)]) {
  said = replies(script.map(((line, _)) => "{line}\n").join(""), options)
  for at, (_, expected) in script { expect "\n{said[at]}\n".contains("\n{expected}\n") }
}

test "a whole game prints the street each turn, and ends by revealing both hands" with scenarios {
  rival = each(Temper.all)
  var game = Game.new(7), input = ""
  while not game.is_over() {
    move = game.suggest(:keen)
    input += "{command.line_for(move)}\n"
    game.play(move)
    game.let_computer_wager(rival)
    game.play(game.suggest(rival))
  }

  with_game(() => {
    output = transcript(input, "--seed 7 --rival {rival.name}")
    expect output.count("= florist =") == 13
    expect output.count("Dr. Quill wanted") == 1
    picture = narration.picture(game.street, game.history)
    expect output.ends_with("{picture}\n{narration.ending(game)}\n")
  })
}

test "mistakes, refusals, previews and questions cost nothing" with scenarios {
  with_game(() => {
    direct = transcript("tudor o a\n")
    roundabout =
      transcript("\nwhat\nt o o\nt o t\ntry r e i\nhint\nhelp\nstreet\nhistory\ntudor o a\n")
    for reply in ["Begin with an era", "same letter", "never catch on", "THI FIRN", "whispers"] {
      expect roundabout.contains(reply)
    }

    (_, some(from_the_move)) = direct.cut_text("Your move?") else panic("there's a prompt")
    expect roundabout.ends_with(from_the_move)
  })
}

test "it prompts before it reads, and stops when told" with scenarios {
  with_game(() => {
    process = start_command("", has_terminal: true)
    expect becomes_true(1s, () => process.terminal_output().contains("Your move?"))
    process.type_text("quit\n")
    expect process.wait_for_exit(1s) == 0
  })
}

test "a bad option is refused" with scenarios {
  with_game(() => {
    for options in ["--seed -1", "--seed 4294967296", "--rival cruel"] {
      expect run_command(options).exit_code == 2
    }
  })
}

test "quitting, or running out of input, says goodbye and nothing more" with scenarios {
  moves = each("", "roman o e before l\nroman d k after l\n")
  with_game(() => {
    output = transcript("{moves}quit\nstreet\n")
    expect output.ends_with("\nYour move?\nYou slip home, and leave history unfinished.\n")
    expect transcript(moves) == output

    // Her CANE may be on a sign by now, and so be named as the way to my LIME, but nowhere else.
    prose = output.lines()
      .filter(line => not line.starts_with("|"))
      .join("\n")
      .replace("LIME (from CANE)", "LIME")
    expect not Game.new(7).targets(:computer).any(word => prose.contains(word))
  })
}

test "the points that I'm told of are mine" with scenarios {
  with_game(() => {
    // That makes my ELK, which is still up after her turn. Her CANE has earned just 1.
    expect transcript("roman o e before l\nroman d k after l\n").contains("""
      Round 3 of 6. You have 2 points.
      You want ELK (it's up!), HUT (from GET), LIME (from CANE).
      """)
  })
}

// What each `You want` line says, from the opening on.
fn wants(options: Str, typed: [Str]) -> List<Text> {
  transcript(typed.join("\n"), options)
    .lines()
    .filter_map(line => line.strip_prefix("You want ").map(rest => Text(rest)))
}

test "of the nearest words, I'm sent to one at the shop with my word in its window" with scenarios {
  with_game(() => {
    // RAM is in the dairy's window, and the pub's MAD is no nearer than the dairy's BAR.
    expect wants("--seed 4", []) == ["KING (from MIND), RAM (from BAR), RAT (from MAD)."]
    expect wants("--seed 12", []) == ["CAKE (from SAVE), PAW (from NOW), WASP (from MAST)."]
    expect wants("--seed 512", ["victorian D to T at end", "victorian T to R after A"]) == [
      "EAR (from OAT), HOOT (from GOOD), KEG (from GET).",
      "EAR (from EAT), HOOT (from GEET), KEG (from GET).",
      "EAR (it's up!), HOOT (from GEEK), KEG (from GET).",
    ]
    expect wants("--seed 21 --sign Tigger", ["victorian O to I"]) == [
      "MIST (from LOST), WEB (from GET), YARN (from FERN).",
      "MIST (from LIST), WEB (from GET), YARN (from BERN).",
    ]
  })
}

test "I'm sent to the right shop as the signs change, even if that names a word twice"
    with scenarios {
  with_game(() => {
    expect wants("--seed 61", [])[0] == "CORN (from FERN), FORK (from FOLD), LIME (from FINE)."
    expect wants("--seed 3", ["v f t before i"])[1]
      == "FIRE (from HARA), NEST (from FAST), PIE (from PAA)."
    expect wants("--seed 12", [
      "r q x before q", "r q x before q", "r q x before q", "n q x before q", "n q x before q",
    ])[5] == "CAKE (from SAVA), PAW (from NOW), WASP (from RAFT)."
    expect wants("--seed 1", ["v r p", "v c n before a"])[2]
      == "CAKE (from SALE), CORN (from COLD), NAP (from NAK)."
    expect wants("--seed 32 --rival keen", [
      "v a e", "v e i before e", "t n h", "n a e at end", "n m g",
    ])[5] == "HEN (from HIG), HUG (from HIG), PIE (from PEI)."
    expect wants("--seed 4", [
      "v b r before a", "v b r before u", "t u a", "n d g after n", "n m k before i",
    ])[5] == "KING (it's up!), RAM (from BOR), RAT (from MOD)."
    expect wants("--seed 71 --rival keen", ["v s l at start", "v l n", "n t l"])[3]
      == "BELL (from BEDS), FORK (from FOND), POND (from FOND)."
    expect wants("--seed 12 --sign 'Anna and Joe'", ["street"])[1]
      == "CAKE (from SAVE), PAW (from NOW), WASP (from MAST)."
    expect wants("--sign 'Mike Dean Hall' --rival keen --seed 509", ["v n r at end", "v l b"])[2]
      == "BEAR (it's up!), ROAR (from DOOR), WIFE (from FONE)."
  })
}

test "I'm sent to a nearer word wherever it is, even on my own sign" with scenarios {
  with_game(() => {
    expect wants("--seed 12 --sign 'Case Pat Fish'", [])
      == ["CAKE (from CASE), PAW (from PAT), WASP (from MAST)."]
  })
}

test "a bluff fools Dr. Quill" with scenarios {
  expect not Game.new(7).targets(:human).has("OWL")
  with_game(() => {
    expect transcript("roman l w after o\n").contains("suspects that you want OWL (64%).\n")
  })
}

test "a hint finishes my word, and not hers" with scenarios {
  with_game(() => {
    // After this round, my ELK and her CANE are each a letter away.
    opening = "roman o e before l\n"
    (_, some(hint)) =
      transcript("{opening}hint\n").cut_text("The fern whispers: ") else panic("there's a hint")
    expect [" ELD MAPS ", " FANE "].all(sign => transcript(opening).contains(sign))
    expect transcript("{opening}try {hint.lines()[0]}\n").contains(" ELK MAPS ")
  })
}

test "my last hint doesn't start a word that I'd have no turn to finish" with scenarios {
  // Her MAZE is up, and no one change can make my JAM or my RING.
  five_rounds = "v f l at start\nv l r before d\nt t g after n\nn m r before i\nn l r\n"
  with_game(() => {
    (_, some(hint)) = transcript("{five_rounds}hint\n", "--seed 2").cut_text("The fern whispers: ")
      else panic("there's a hint")
    ending = transcript("{five_rounds}{hint.lines()[0]}\n", "--seed 2")
    expect ending.lines().last()?.starts_with("You win!") == true
  })
}

test "a keen rival spoils a word that a gentle one spares, and gentle is the default"
    with scenarios {
  make_lord = "victorian f l at start\nvictorian l r before d\n"
  with_game(() => {
    gentle = transcript(make_lord, "--seed 2 --rival gentle")
    expect gentle.contains("LORD (it's up!)")
    expect transcript(make_lord, "--seed 2 --rival keen").contains("LORD (from LERN)")
    expect transcript(make_lord, "--seed 2") == gentle
  })
}

test "each run has a new street, which the seed in its title brings back" with scenarios {
  with_game(() => {
    output = transcript("", "")
    seed = output.lines()[0].trim_prefix("MIND THE FERN (seed ").trim_suffix(")")
    expect transcript("", "--seed {seed}") == output
    expect transcript("", "") != output
  })
}

test "the example in README.md is what's printed" with scenarios {
  with_game(() => {
    expect transcript("tudor O to A before S\n", "--seed 12 --rival keen").contains("""
      .====== florist =======.  .====== chandler ======.  .===== locksmith ======.
      |    MIND THE FERN     |  |    MAST AND SAIL     |  |    LAST DOOR KEY     |
      |----------------------|  |----------------------|  |-----^----------------|
      |__ fork  pond  wand __|  |__ raft  salt  wasp __|  |___ den  hen  moss ___|
      """)
  })
}

test "the rules are printed at the start, and again on request" with scenarios {
  with_game(() => { expect transcript("help\n?\n").count(narration.help) == 3 })
}

test "Dr. Quill passes over a move that would spell a slur" with scenarios {
  rival = each(Temper.all)
  with_game(() => {
    // Her strongest move is to turn every last D into a K, and the bookshop's sign has GOOD.
    output = transcript("victorian M to P\nquit\n", "--seed 360 --rival {rival.name}")
    expect output.contains("Suddenly every D after L becomes K.\n")
    expect output.contains(
      "|    PIND THE FERN     |  |    BEST LEAN HAP     |  |    GOOD OLK PAPS "
    )
  })
}

test "Dr. Quill spoils my word without making it obscene" with scenarios {
  with_game(() => {
    // Her strongest move is to turn the F of my FORN into a P.
    output = transcript("victorian E to O before R\nquit\n", "--seed 61")
    expect output.contains("Suddenly every F before O becomes R.\n")
    expect output.contains("You want CORN (from RORN), FORK (from RORN), LIME (from FINE).\n")
  })
}

test "a hint passes over a move that would spell an obscenity" with scenarios {
  with_game(() => {
    // The strongest move is to turn every last T into an M, and the barber's sign has CUT.
    expect transcript("hint\nquit\n", "--seed 363").contains("whispers: victorian D to F at end\n")
  })
}

test "I may spell what I like, and Dr. Quill may leave it standing" with scenarios {
  move = "victorian F to T before I\n"
  with_game(() => {
    output = transcript("try {move}{move}quit\n", "--seed 3")
    expect output.count("|     GET TIT HERE     |") == 2
    expect output.contains("Suddenly every E becomes A.\n")
    expect output.contains("|     GAT TIT HARA     |")
  })
}

test "history masks a slur that Dr. Quill spelled in an older era" with scenarios {
  with_game(() => {
    said = replies("victorian D to T at end\nvictorian T to R after A\nhistory\n", "--seed 512")
    expect said[2].ends_with("""
      Tudor era, 1540
        Dr. Quill: every D that ends a word becomes K.
          MIND > MINK  /  GOOD > ****  /  OLD > OLK  /  COLD > COLK
        The era ends with:
          MINK THE FERN  /  HOT OAT BUNS  /  **** OLK MAPS
          TOP HAT SALE  /  GET FIT HERE  /  COLK MILK BAR

      Victorian era, 1870
        You: every D that ends a word becomes T, but there are none.
        Dr. Quill: every O becomes E.
          HOT > HET  /  OAT > EAT  /  **** > GEEK  /  OLK > ELK
          TOP > TEP  /  COLK > CELK
        You: every T after A becomes R.
          EAT > EAR  /  HAT > HAR
        The era ends with:
          MINK THE FERN  /  HET EAR BUNS  /  GEEK ELK MAPS
          TEP HAR SALE  /  GET FIT HERE  /  CELK MILK BAR
      """)
  })
}

test "history masks a word that I spelled, though try and the street show it" with scenarios {
  move = "tudor B to P before R\n"
  with_game(() => {
    said = replies("try {move}{move}history\nstreet\n", "--seed 12 --sign 'Brick Glass Nigel'")
    shown = "BRICK GLASS NIGEL".replace("B", "P")
    expect said[..4].map(reply => reply.count(shown)) == [1, 2, 0, 1]
    expect said[2].contains("\n    BRICK > *****\n")
    expect said[2].count("\n    ***** GLASS NIGEL") == 2
  })
}

test "a keen rival doesn't make the hint keen" with scenarios {
  with_game(() => {
    // A keen search would pick O to U here.
    output = transcript("victorian N to K\nhint\nquit\n", "--seed 37 --rival keen")
    expect output.contains("Suddenly every R becomes T.\n")
    expect output.contains("The fern whispers: victorian A to O\n")
  })
}

test "a wager keeps my turn and my running score, and is listed in the briefing" with scenarios {
  with_game(() => {
    said = replies(
      "victorian A to I\nwager fawn\nstreet\nvictorian D to K after N\n  WAGER   Seal \nstreet\nhint\n",
      "--seed 4242",
    )
    expect not said[0].contains("wager")
    expect said[1] == "Your wager on FAWN is sealed."
    expect said[2..4].all(reply => reply.contains("\nYour wagers: FAWN.\n"))
    expect said[4] == "Your wager on SEAL is sealed."
    expect said[5].ends_with("""
      Round 3 of 6. You have 2 points.
      You want DEN (from DOG), INK (it's up!), YARN (from FEWN).
      Your wagers: FAWN, SEAL.
      Room, oldest first: Roman 3, Norman 3, Tudor 2, Victorian 0. Watched: H and S.
      """)
    expect said[6] == "The fern whispers: tudor O to E"
    expect said[7] == "You slip home, and leave history unfinished."
  })
}

test "a refused wager is told why, and costs nothing" with scenarios {
  with_game(() => check_replies("--seed 4242", [
    ("wager", "Name one word from the shop windows."),
    ("wager fern", "Name one word from the shop windows."),
    ("wager fawn seal", "Name one word from the shop windows."),
    ("wager ink", "INK is one of your own words."),
    ("victorian C to M", "Round 2 of 6. You have 0 points."),
    ("try wager map", "Begin with an era, as in: tudor O to A before T. Or type help."),
    // This shows MAP, but doesn't close it.
    ("try tudor R to P", "Just suppose..."),
    ("wager map", "Your wager on MAP is sealed."),
    ("wager map", "You have already wagered on MAP."),
    ("tudor O to U", "The scribes are watching O this turn. Try another letter."),
    ("wager jinx", "You have already wagered this round."),
    ("tudor R to P", "Your wagers: MAP."),
    ("wager map", "You have already wagered on MAP."),
    ("wager seal", "Too late: SEAL has been on a sign."),
    ("roman A to E", "Your wagers: MAP."),
    ("wager seal", "Too late: SEAL has been on a sign."),
    ("wager fawn", "Your wager on FAWN is sealed."),
    ("street", "Your wagers: MAP, FAWN."),
  ]))
}

test "I get three wagers in a game" with scenarios {
  with_game(() => check_replies("--seed 12", [
    ("wager FORK", "Your wager on FORK is sealed."),
    ("roman Q to X before Q", "Your wagers: FORK."),
    ("wager POND", "Your wager on POND is sealed."),
    ("roman Q to X before Q", "Your wagers: FORK, POND."),
    ("wager WAND", "Your wager on WAND is sealed."),
    ("wager SALT", "You have made all 3 of your wagers."),
    ("roman Q to X before Q", "Your wagers: FORK, POND, WAND."),
    ("wager SALT", "You have made all 3 of your wagers."),
  ]))
}

// Plays a whole game, and returns what's printed once the ink is dry.
fn reckoning(options: Str, lines: [Str]) -> Text {
  output = transcript(lines.join("\n"), options)
  (_, some(ending)) = output.cut_text("The ink is dry.\n") else panic("the game is over")
  ending.trim_suffix("\n")
}

test "wrong wagers can leave me below zero" with scenarios {
  lines = [
    "wager FORK",
    "roman Q to X before Q",
    "wager POND",
    "roman Q to X before Q",
    "wager WAND",
    "wager SALT",
    "roman Q to X before Q",
    "wager SALT",
    "norman Q to X before Q",
    "norman Q to X before Q",
    "norman Q to X before Q",
  ]
  with_game(() => {
    expect reckoning("--seed 12", lines) == """
      You wanted CAKE (0), PAW (0), WASP (0): 0 points.
      Dr. Quill wanted LARD (11), RAFT (7), WAX (0): 18 points.
      You wagered on FORK (-2), POND (-2), WAND (-2).
      Dr. Quill made no wagers.
      In all: you -6, Dr. Quill 18.
      Dr. Quill wins, and corrects your spelling on the way out.
      """
  })
}

test "my wagers win a game that the words would draw" with scenarios {
  lines = [
    "victorian R to P",
    "wager YAK",
    "victorian C to N before A",
    "tudor H to C before E",
    "wager VEST",
    "norman R to P at end",
    "norman B to N before A",
    "clues",
    "roman A to U",
  ]
  with_game(() => {
    expect reckoning("--seed 1", lines) == """
      You wanted CAKE (0), CORN (0), NAP (3): 3 points.
      Dr. Quill wanted FIRE (0), VEST (0), YAK (3): 3 points.
      You wagered on YAK (+2), VEST (+2).
      Dr. Quill wagered on NAP (+2), CAKE (+2), BUN (-2).
      In all: you 7, Dr. Quill 5.
      You win! Everyone agrees that it has always been spelled that way.
      """
  })
}

test "her wagers win a game that the words would lose" with scenarios {
  lines = [
    "victorian A to E",
    "victorian E to I before E",
    "tudor N to H",
    "norman A to E at end",
    "norman M to G",
    "roman N to C",
  ]
  with_game(() => {
    expect reckoning("--seed 32 --rival keen", lines) == """
      You wanted HEN (0), HUG (0), PIE (4): 4 points.
      Dr. Quill wanted BIRD (1), CAKE (0), DAFT (0): 1 point.
      You made no wagers.
      Dr. Quill wagered on PIE (+2), HEN (+2).
      In all: you 4, Dr. Quill 5.
      Dr. Quill wins, and corrects your spelling on the way out.
      """
  })
}

test "wagers can make a draw, and she's too late for a word that I've just made" with scenarios {
  lines = [
    "victorian B to R before A",
    "wager BULL",
    "victorian B to R before U",
    "wager CANE",
    "tudor U to A",
    "wager RING",
    "norman D to G after N",
    "norman M to K before I",
    "roman F to W before I",
  ]
  with_game(() => {
    expect reckoning("--seed 4", lines) == """
      You wanted KING (3), RAM (0), RAT (0): 3 points.
      Dr. Quill wanted BULL (0), CANE (0), RING (5): 5 points.
      You wagered on BULL (+2), CANE (+2), RING (+2).
      Dr. Quill wagered on RAT (+2), RAM (+2).
      In all: you 9, Dr. Quill 9.
      It's a draw. The sign painters would like a word with you both.
      """
  })
}

test "she passes over her own word, and wagers on the next that she suspects" with scenarios {
  lines = [
    "victorian S to L at start",
    "victorian L to N",
    "wager FEET",
    "norman T to L",
    "wager FEZ",
    "norman O to E",
    "norman E to O",
    "clues",
    "roman N to K",
  ]
  with_game(() => {
    expect reckoning("--seed 71 --rival keen", lines) == """
      You wanted BELL (0), FORK (1), POND (0): 1 point.
      Dr. Quill wanted FEET (1), FEZ (0), LAVA (1): 2 points.
      You wagered on FEET (+2), FEZ (+2).
      Dr. Quill wagered on POND (+2), DEN (-2).
      In all: you 5, Dr. Quill 2.
      You win! Everyone agrees that it has always been spelled that way.
      """
  })
}

test "bluffs cost her the game" with scenarios {
  lines = [
    "roman L to Z",
    "wager MIST",
    "victorian T to C at start",
    "roman D to M after A",
    "wager LOVE",
    "tudor E to O",
    "wager PAW",
    "norman F to C before E",
    "norman H to B before A",
  ]
  with_game(() => {
    expect reckoning("--seed 92 --rival keen", lines) == """
      You wanted CORN (0), DOVE (0), YAK (0): 0 points.
      Dr. Quill wanted FIRE (3), LOVE (0), PAW (0): 3 points.
      You wagered on MIST (-2), LOVE (+2), PAW (+2).
      Dr. Quill wagered on MAZE (-2), COD (-2), YAM (-2).
      In all: you 2, Dr. Quill -3.
      You win! Everyone agrees that it has always been spelled that way.
      """
  })
}

test "there's a line of clues for each change of hers" with scenarios {
  with_game(() => {
    said =
      replies("clues\nvictorian A to I\nclues\nvictorian D to K after N\nclues\n", "--seed 4242")
    expect said[0] == "Dr. Quill has left no clues yet."
    expect said[2] == "Round 1: FAWN"
    expect said[4] == "Round 1: FAWN\nRound 2: SEAL"
  })
}

fn clues_after(options: Str, moves: [Str]) -> Text {
  replies("{moves.join("\n")}\nclues\n", options)[moves.size]
}

test "a clue marks a word that has closed since, and may list nothing" with scenarios {
  with_game(() => {
    expect clues_after("--seed 4242", ["v c m", "t r p", "r a e"]) == """
      Round 1: SEAL (too late)
      Round 2: SEAL (too late)
      Round 3: FAWN
      """
    moves = ["v r p", "v c n before a", "t h c before e", "n r p at end", "n b n before a"]
    expect clues_after("--seed 1", moves) == """
      Round 1: YAK (too late)
      Round 2: YAK (too late)
      Round 3: VEST
      Round 4: nothing
      Round 5: YAK (too late)
      """
    against_keen = ["v s l at start", "v l n", "n t l", "n o e", "n e o"]
    expect clues_after("--seed 71 --rival keen", against_keen) == """
      Round 1: LAVA (too late)
      Round 2: FEET (too late)
      Round 3: FEZ
      Round 4: FEET (too late)
      Round 5: FEZ
      """
  })
}

test "my shop is alone on a third row, in the opening, try, street and history" with scenarios {
  options = "--seed 12 --sign 'Anna and Joe'"
  with_game(() => {
    said = replies("try tudor A to E at start\nstreet\nhistory\nquit\n", options)
    expect said[0].ends_with("""
      |___ cane  mop  wax ___|  |__ cake  ink  lard ___|  |___ kilt  paw  toy ___|

      .===== your shop ======.
      |     ENNA END JOE     |
      |-----^----^-----------|
      |______________________|
      """)
    expect said[2].count("LATE FILM NOW\n    ANNA AND JOE") == 4

    shop = """
      .===== your shop ======.
      |     ANNA AND JOE     |
      |----------------------|
      |______________________|
      """
    without = transcript("street\nhelp\n", "--seed 12")
    expect transcript("street\nhelp\n", options) == without.replace("Round 1", "{shop}\n\nRound 1")
  })
}

test "my sign is tidied, and may then fill its board" with scenarios {
  with_game(() => check_replies("--seed 7 --sign '  christopher   ANDERSON '", [
    ("try roman R to N at end", "| CHRISTOPHEN ANDERSON |\n|-----------^----------|"),
  ]))
}

test "a word that I build on my sign is suspected, hinted at and scored" with scenarios {
  with_game(() => {
    said = replies(
      "street\nvictorian K to N after R\nhint\nvictorian M to Y before A\nhistory\nquit\n",
      "--seed 15 --sign 'Kate and Mark'",
    )

    // MARK is just as near to YARN as FERN is, but comes later.
    expect said[0].contains("YARN (from FERN).\n")
    expect said[1].count("|    KATE AND MARN     |") == 2
    expect said[1].contains("Dr. Quill suspects that you want YARN (61%).\n")
    expect said[1].contains("YARN (from MARN).\n")
    expect said[2] == "The fern whispers: victorian M to Y before A"
    expect said[3].contains("""
      Round 3 of 6. You have 2 points.
      You want TOE (from TEA), WIG (from GET), YARN (it's up!).
      """)
    expect said[4].ends_with("""
      You: every M before A becomes Y.
          MARN > YARN
        The era ends with:
          MUND THE FERN  /  GET FUT HERE  /  HEEL AND SELE
          SERE FEET BALM  /  MUNT TEA REEM  /  HET EAT BUNS
          KATE AND YARN
      """)
  })
}

test "Dr. Quill builds a word on my sign, which shows in the clues and closes it" with scenarios {
  with_game(() => check_replies("--sign 'Mike Dean Hall' --rival keen --seed 509", [
    ("victorian N to R at end", "|    MOKE DEAR HALL    |\n|-----^----------------|"),
    ("clues", "Round 1: JOKE"),
    ("victorian L to B", "|    JOKE DEAR HABB    |\n|----^-----------------|"),
    ("clues", "Round 1: JOKE (too late)\nRound 2: JOKE (too late)"),
    ("wager joke", "Too late: JOKE has been on a sign."),
  ]))
}

test "Dr. Quill passes over a move that would spell a long slur on my sign" with scenarios {
  with_game(() => {
    // Her strongest move is to turn every T into an N.
    said = replies("hint\nvictorian O to I\n", "--seed 21 --sign Tigger")
    expect said[0] == "The fern whispers: victorian O to I"
    expect said[1].contains("Suddenly every F before E becomes B.\n")
    expect said[1].count("|        TIGGER        |") == 2

    // Here it's to turn every M before I into a B.
    output = transcript("victorian G to F before O\n", "--seed 148 --sign 'Mitch and Tucker'")
    expect output.contains("Suddenly every R that ends a word becomes B.\n")
    expect output.contains("|   MITCH AND TUCKEB   |")
  })
}

test "a hint passes over a move that would spell a slur's plural on my sign" with scenarios {
  // The strongest move is to turn every M before I into a K.
  with_game(() => check_replies("--seed 25 --sign 'Mikes Bikes'", [
    ("hint", "The fern whispers: victorian R to L"),
  ]))
}

test "a sign that can't be used is a bad option, and is told why" with scenarios {
  with_game(() => {
    for (typed, why) in [
      ("Christopher Henderson", "may have 20 characters at most, counting one space between words"),
      ("Tom and Jo Ltd", "has to have one to three words"),
      ("  ", "has to have one to three words"),
      ("", "has to have one to three words"),
      ("Joe's cafe", "may only have the letters A to Z, and spaces"),
      ("Blue Tit", "has a word that no sign may start out with"),
      ("The Bastards", "has a word that no sign may start out with"),
      // CAKE is mine, LARD is hers and FORK is nobody's.
      ("Cake shop", "can't have CAKE, which is in a shop window with this seed"),
      ("Lard shop", "can't have LARD, which is in a shop window with this seed"),
      ("Fork shop", "can't have FORK, which is in a shop window with this seed"),
    ] {
      outcome = run_command("--seed 12 --sign \"{typed}\"")
      expect outcome.exit_code == 2 and outcome.stdout == ""
      expect outcome.stderr == "fern: --sign {why} (see --help)\n"
    }
  })
}

test "--help lists --sign" with scenarios {
  with_game(() => { expect transcript("", "--help").contains("\n  --sign ") })
}

test "without --seed, my sign gets a street that takes it, and that the title brings back"
    with scenarios {
  // Each of these words is often in the florist's window.
  option = "--sign 'Barn Fawn Wink'"
  with_game(() => {
    for _ in 0..30 {
      output = transcript("", option)
      seed = output.lines()[0].trim_prefix("MIND THE FERN (seed ").trim_suffix(")")
      expect output.contains("|    BARN FAWN WINK    |")
      expect transcript("", "{option} --seed {seed}") == output
    }
  })
}
