# Reviews

## 2027-01-08, at 9553815
No bug found.

### For the owner to decide
Each of these follows the rules as they're written. The worst is first.
1. **With `--sign`, Dr. Quill can spell slurs that the list doesn't have.** Its 39 words have three
   or four letters, like the game's own signs, but a player's words may be longer. With
   `--seed 21 --sign Tigger`, play the first hint, `victorian O to I`. She answers T to N, and the
   sign becomes a racial slur. With `--seed 148 --sign "Mitch and Tucker"`, she answers
   `victorian G to F before O` with M to B before I. Taking every hint on seeds 0 to 299, that sign
   turned obscene in 16 games. The game is meant to be fit for a child, so should the list have
   longer words too?
2. **`You want` may name one word of the signs for two of mine.** Seed 4 opens with `RAM (from MAD),
   RAT (from MAD)`. The deal is sound, since BAR would serve for either, but it reads like a hand
   that fights itself. That's so for 1,185 of seeds 0 to 9,999. Should it name different words?
3. **Some well-formed signs are refused,** as NOTES.md asks about. `--sign "Dick and Jane"` exits
   with 2, and so does `--seed 12 --sign "the Pond"`. CAT or DOG is in a window on 18% of streets.
4. **A sign can give a head start.** `--seed 12 --sign "Case Pat Wash"` puts each of my words one
   letter away. It takes knowing the seed, and the title is the same as without the sign.

### What was tried
- 2,000 whole duels on 1,000 seeds from the whole range, at random and by the hints, against both
  rivals. Four in five had a sign: one letter, 20 letters, a word three times, a copy of another
  sign, or words a letter from a rumor or a listed word. The referee of test/duels.py judged them,
  with added checks of the `^` marks, the feeds, starves and cancels lines, and the respellings in
  `history`. All agreed.
- The openings of seeds 0 to 9,999. The 18 rumors differ, none is up, and each can be made in two
  changes. My hand comes from three shops and three different words.
- Options at and past their limits, empty, repeated, unquoted and not UTF-8. Commands cut short, a
  byte-order mark, CR LF, a repeated wager, and an early change that cancels a later one.

### What's called proved
In a scratch copy, `stet prove` still passed with these slips in `dialogue.answer`. The committed
code has none of them.
- Dr. Quill wagers on my first secret word, just before her turn.
- The reply adds that she suspects my first secret word.
- `try` refuses every allowed move, with a false reason.

So "She can't peek" and "Refusals" in README.md said more than their claims do.
