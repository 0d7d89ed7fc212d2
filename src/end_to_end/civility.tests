// Unprintable words: she and the hint spell none, and `history` masks them.
import server/scenarios
import ../temper { Temper }
import ./session { check_replies, play }

with scenarios

test "Dr. Quill passes over a move that would spell a slur" {
  rival = each(Temper.all)

  // Her strongest move is to turn every last D into a K, and the bookshop's sign has GOOD.
  output = play("--seed 360 --rival {rival.name}", ["victorian M to P", "quit"]).output
  expect output.contains("Suddenly every D after L becomes K.\n")
  expect output.contains("|    PIND THE FERN     |  |    BEST LEAN HAP     |  |    GOOD OLK PAPS ")
}

test "Dr. Quill spoils my word without making it obscene" {
  // Her strongest move is to turn the F of my FORN into a P.
  output = play("--seed 61", ["victorian E to O before R", "quit"]).output
  expect output.contains("Suddenly every F before O becomes R.\n")
  expect output.contains("You want CORN (from RORN), FORK (from RORN), LIME (from FINE).\n")
}

test "Dr. Quill passes over a move that would spell a long slur on my sign" {
  // Her strongest move is to turn every T into an N.
  said = play("--seed 21 --sign Tigger", ["hint", "victorian O to I"]).replies
  expect said[0] == "The fern whispers: victorian O to I"
  expect said[1].contains("Suddenly every F before E becomes B.\n")
  expect said[1].count("|        TIGGER        |") == 2

  // Here it's to turn every M before I into a B.
  output = play("--seed 148 --sign 'Mitch and Tucker'", ["victorian G to F before O"]).output
  expect output.contains("Suddenly every R that ends a word becomes B.\n")
  expect output.contains("|   MITCH AND TUCKEB   |")
}

test "a hint passes over a move that would spell an obscenity" {
  // The strongest move is to turn every last T into an M, and the barber's sign has CUT.
  expect play("--seed 363", ["hint", "quit"]).output.contains("whispers: victorian D to F at end\n")
}

test "a hint passes over a move that would spell a slur's plural on my sign" {
  // The strongest move is to turn every M before I into a K.
  check_replies("--seed 25 --sign 'Mikes Bikes'", [("hint", "The fern whispers: victorian R to L")])
}

test "I may spell what I like, and Dr. Quill may leave it standing" {
  move = "victorian F to T before I"
  output = play("--seed 3", ["try {move}", move, "quit"]).output
  expect output.count("|     GET TIT HERE     |") == 2
  expect output.contains("Suddenly every E becomes A.\n")
  expect output.contains("|     GAT TIT HARA     |")
}

test "You want may repeat an unprintable word that I spelled" {
  spelled = "TORN".replace("T", "P")
  expect play("--seed 1 --sign Torn", ["victorian T to P"]).wants()[1]
    == "CAKE (from SALE), CORN (from {spelled}), NAP (from HAP)."
}

test "history masks a slur that Dr. Quill spelled in an older era" {
  said =
    play("--seed 512", ["victorian D to T at end", "victorian T to R after A", "history"]).replies
  expect said[2].ends_with("""
    Tudor era, 1540
      Dr. Quill: every D that ends a word becomes K.
        MIND > MINK  /  GOOD > ****  /  OLD > OLK  /  COLD > COLK
      The era ends with:
        MINK THE FERN  /  HOT OAT BUNS  /  **** OLK MAPS
        TOP HAT SALE  /  GET FIT HERE  /  COLK MILK BAR

    Victorian era, 1870
      You: every D that ends a word becomes T, but there are none.
      Dr. Quill: every O becomes E.
        HOT > HET  /  OAT > EAT  /  **** > GEEK  /  OLK > ELK
        TOP > TEP  /  COLK > CELK
      You: every T after A becomes R.
        EAT > EAR  /  HAT > HAR
      The era ends with:
        MINK THE FERN  /  HET EAR BUNS  /  GEEK ELK MAPS
        TEP HAR SALE  /  GET FIT HERE  /  CELK MILK BAR
    """)
}

test "history masks a word that I spelled, though try and the street show it" {
  move = "tudor B to P before R"
  said =
    play("--seed 12 --sign 'Brick Glass Nigel'", ["try {move}", move, "history", "street"]).replies
  shown = "BRICK GLASS NIGEL".replace("B", "P")
  expect said[..4].map(reply => reply.count(shown)) == [1, 2, 0, 1]
  expect said[2].contains("\n    BRICK > *****\n")
  expect said[2].count("\n    ***** GLASS NIGEL") == 2
}
