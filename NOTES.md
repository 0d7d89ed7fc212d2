# Notes

## Open questions
None.

## Rules that must always hold
1. Every sign, mine included, is exactly its original text, passed through all the changes in era
   order.
2. A change rewrites every letter that it describes, and touches nothing else.
3. Nobody's secret words change once the game has begun.
4. The computer never peeks: it infers my words only from the changes that I've made. Its wagers,
   suspicions and moves never depend on my words or my wagers.
5. We take turns to leave one change each. No change is ever lost, and one that's refused costs
   me nothing.
6. I'm never stuck: until the game ends there's a move that I can make.
7. The deal is fair: nobody starts with a word on the street, and each word can be made in two
   changes.
8. The computer's words and score stay hidden until the end, and aren't shown if I quit.
9. Neither the computer nor a hint ever turns a word on any sign into one of the 114 unprintable
   ones, and no original sign or rumor has one. `history` never prints one, whoever made it.
10. No hand needs the same word of the signs twice.
11. The hint doesn't depend on the rival's temper.
12. A wager is final. Nobody makes one on a word that has been on a sign at the end of any turn, or
    makes more than one a round, three a game or one on a word.
13. Wagers are sealed. Until the end, nothing that I'm told depends on the computer's wagers, or on
    whether mine are right, and quitting reveals neither.
14. No wager alters the computer's changes, its spoken suspicions, a hint, `try` or `history`.
15. A game with my sign has the same six shops, windows and secret words that its seed gives without
    one.
16. `You want` always names a nearest word, from the shop with my word in its window whenever that
    shop has one.

## Other rules
- A change turns one letter into another, and never adds or drops one.
- A word appears when it's a whole word on any sign.
- At the start, the computer knows of my words only what I know of its words: they're three of the
  18 rumors in the shop windows, from three different shops.
- The travelers never want the same word, though they may fight over the same sign.
- If either hand would need the same word of the signs twice, both are dealt again, from the same
  street and rumors. Any other seed keeps its first deal.
- My sign may have any number of spaces around and between its words, but no tab or other blank.
- My sign may be just one letter from a secret word, or hold a window word inside a longer one.
- Without `--seed`, the game picks a seed whose windows have no word of my sign, so a sign is never
  refused by chance.
- A word that's on two signs scores once, and a word keeps its points after it's spoiled.
- A change that alters no sign is allowed. It serves as a pass, a bluff or a trap.
- The computer judges each change of mine by the street just before and just after it, so its
  earlier changes may alter what my later ones tell it.
- The seed is in the title, since that's how a street is shared, though finishing the same seed in
  another run shows the computer's words.
- The computer's guess doesn't rule out its own words, so saying it aloud gives nothing away.
- The rival is gentle unless I ask for `--rival keen`, who is readier to give up progress on her own
  words to spoil mine.
- A hint costs nothing, and uses only what I know. In the last round, it gives no credit for getting
  near a word of mine.
- An unprintable word that I made may stay where it is, but the computer and the hint may not make
  a second copy of it, or turn it into another listed word.
- If every change that alters a letter would spell an unprintable word, the computer passes, and so
  does the hint.
- A refused wager changes nothing, and gets the first reason that applies: it isn't one word from
  the windows, it's my own word, I've wagered on it, it's closed, I've made all three, or I've
  wagered this round.
- A wager stands if its word closes later, and both travelers may wager on the same word.
- The computer compares its suspicions by the whole percent that it would say aloud, and a tie goes
  to the first in window order. It may wager on a word that isn't among the three that it names.
- A clue judges the computer's change by the street just before and just after it, so later changes
  alter nothing in its line but the `(too late)` marks.
- In a move, `to`, `>` or `->` may stand only between the two letters. So `T to D` lacks an era, and
  its T isn't short for tudor.
- The end of the input is the same as `quit`, and exits with 0. Input that can't be read exits
  with 1, a bad option with 2, output that can't be written with 101, and a closed pipe with 141.
