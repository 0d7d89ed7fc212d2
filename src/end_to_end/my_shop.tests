// Games with `--sign`.
import server/scenarios
import ../main
import ./session { check_replies, play }

with scenarios

test "my shop is alone on a third row, in the opening, try, street and history" {
  options = "--seed 12 --sign 'Anna and Joe'"
  said = play(options, ["try tudor A to E at start", "street", "history", "quit"]).replies
  expect said[0].ends_with("""
    |___ cane  mop  wax ___|  |__ cake  ink  lard ___|  |___ kilt  paw  toy ___|

    .===== your shop ======.
    |     ENNA END JOE     |
    |-----^----^-----------|
    |______________________|
    """)
  expect said[2].count("LATE FILM NOW\n    ANNA AND JOE") == 4

  shop = """
    .===== your shop ======.
    |     ANNA AND JOE     |
    |----------------------|
    |______________________|
    """
  without = play("--seed 12", ["street", "help"]).output
  expect play(options, ["street", "help"]).output == without.replace("Round 1", "{shop}\n\nRound 1")
}

test "my sign is tidied, and may then fill its board" {
  check_replies("--seed 7 --sign '  christopher   ANDERSON '", [
    ("try roman R to N at end", "| CHRISTOPHEN ANDERSON |\n|-----------^----------|"),
  ])
}

test "a word that I build on my sign is suspected, hinted at and scored" {
  said = play("--seed 15 --sign 'Kate and Mark'", [
    "street",
    "victorian K to N after R",
    "hint",
    "victorian M to Y before A",
    "history",
    "quit",
  ]).replies

  // MARK is just as near to YARN as FERN is, but comes later.
  expect said[0].contains("YARN (from FERN).\n")
  expect said[1].count("|    KATE AND MARN     |") == 2
  expect said[1].contains("Dr. Quill suspects that you want YARN (61%).\n")
  expect said[1].contains("YARN (from MARN).\n")
  expect said[2] == "The fern whispers: victorian M to Y before A"
  expect said[3].contains("""
    Round 3 of 6. You have 2 points.
    You want TOE (from TEA), WIG (from GET), YARN (it's up!).
    """)
  expect said[4].ends_with("""
    You: every M before A becomes Y.
        MARN > YARN
      The era ends with:
        MUND THE FERN  /  GET FUT HERE  /  HEEL AND SELE
        SERE FEET BALM  /  MUNT TEA REEM  /  HET EAT BUNS
        KATE AND YARN
    """)
}

test "a word that's on my sign and another scores once" {
  said =
    play("--seed 7 --sign 'Old Tom'", ["roman O to E before L", "roman D to K after L"]).replies
  expect ["GOOD ELK MAPS", "ELK TOM"].all(sign => said[1].count(sign) == 2)
  expect said[1].contains("Round 3 of 6. You have 2 points.\n")
}

test "Dr. Quill builds a word on my sign, which shows in the clues and closes it" {
  check_replies("--sign 'Mike Dean Hall' --rival keen --seed 509", [
    ("victorian N to R at end", "|    MOKE DEAR HALL    |\n|-----^----------------|"),
    ("clues", "Round 1: JOKE"),
    ("victorian L to B", "|    JOKE DEAR HABB    |\n|----^-----------------|"),
    ("clues", "Round 1: JOKE (too late)\nRound 2: JOKE (too late)"),
    ("wager joke", "Too late: JOKE has been on a sign."),
  ])
}

test "a sign that can't be used is a bad option, and is told why" {
  for (typed, why) in [
    ("Christopher Henderson", "may have 20 characters at most, counting one space between words"),
    ("Tom and Jo Ltd", "has to have one to three words"),
    ("  ", "has to have one to three words"),
    ("", "has to have one to three words"),
    ("Joe's cafe", "may only have the letters A to Z, and spaces"),
    ("Blue Tit", "has a word that no sign may start out with"),
    ("The Bastards", "has a word that no sign may start out with"),
    // CAKE is mine, LARD is hers and FORK is nobody's.
    ("Cake shop", "can't have CAKE, which is in a shop window with this seed"),
    ("Lard shop", "can't have LARD, which is in a shop window with this seed"),
    ("Fork shop", "can't have FORK, which is in a shop window with this seed"),
    ("the Pond", "can't have POND, which is in a shop window with this seed"),
  ] {
    outcome = main.run("--seed 12 --sign \"{typed}\"")
    expect outcome.exit_code == 2 and outcome.stdout == ""
    expect outcome.stderr == "fern: --sign {why} (see --help)\n"
  }
}

test "--help lists --sign" { expect play("--help").output.contains("\n  --sign ") }

test "without --seed, my sign gets a street that takes it, and that the title brings back" {
  // Each of these words is often in the florist's window.
  option = "--sign 'Barn Fawn Wink'"
  for _ in 0..30 {
    fresh = play(option)
    expect fresh.output.contains("|    BARN FAWN WINK    |")
    expect play("{option} --seed {fresh.seed()}").output == fresh.output
  }
}
