# Notes

## Rules that must always hold
1. Every sign, mine included, is exactly its original text, passed through all the changes in era
   order. A change rewrites every letter that it describes, and touches nothing else.
2. The deal is fair: nobody starts with a word on the street, each word can be made in two changes,
   and no hand needs the same word of the signs twice.
3. The seed alone settles the six shops, their windows and the secret words, with or without my
   sign. Nobody's words change once the game has begun.
4. We take turns to leave one change each, and until the game ends there's a move that I can make.
   No change is ever lost, and one that's refused costs me nothing.
5. The computer never peeks: it infers my words only from the changes that I've made. Its wagers,
   suspicions and moves never depend on my words or my wagers.
6. The computer's words, score and wagers stay hidden until the end, and quitting reveals none of
   them. Until then, nothing that I'm told depends on its wagers, or on whether mine are right.
7. No wager alters a hint, `try` or `history`, and the rival's temper doesn't alter a hint.
8. A wager is final. Nobody makes one on a word that has been on a sign at the end of any turn, or
   makes more than one a round, three a game or one on a word.
9. Neither the computer nor a hint ever turns a word on any sign into one of the 114 unprintable
   ones, and no original sign or window has one. `history` never prints one, whoever made it.
10. `You want` always names a nearest word, from the shop with my word in its window whenever that
    shop has one.

## Other rules
- A change that alters no sign is allowed. It serves as a pass, a bluff or a trap.
- In a move, `to`, `>` or `->` may stand only between the two letters. So `T to D` lacks an era, and
  its T isn't short for tudor.
- A word that's on two signs scores once, and a word keeps its points after it's spoiled.
- If either hand would need the same word of the signs twice, both are dealt again, from the same
  street and windows.
- My sign may have any number of spaces around and between its words, but no tab or other blank.
- My sign may be just one letter from a secret word, or hold a window word inside a longer one.
- The computer's guess starts from just what I know of its words: they're three of the 18 in the
  windows, from three different shops. It doesn't rule out the computer's own words, so saying it
  aloud gives nothing away.
- The computer's guess, like a clue, judges a change by the street just before and just after it. So
  later changes alter nothing in a clue's line but the `(too late)` marks.
- The computer compares its suspicions by the whole percent that it would say aloud, and a tie goes
  to the first in window order. It may wager on a word that isn't among the three that it names.
- A hint costs nothing, and uses only what I know. In the last round, it gives no credit for getting
  near a word of mine.
- The computer and the hint may not make a second copy of an unprintable word that I made, or turn
  it into another. They pass if every change that alters a letter would spell one.
- A refused wager gets the first reason that applies: it isn't one word from the windows, it's my
  own word, I've wagered on it, it's closed, I've made all three, or I've wagered this round.
- A wager stands if its word closes later, and both travelers may wager on the same word.
- The end of the input is the same as `quit`, and exits with 0. Input that can't be read exits
  with 1, a bad option with 2, output that can't be written with 101, and a closed pipe with 141.
