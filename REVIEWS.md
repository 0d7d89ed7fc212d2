# Reviews
The owner has answered every question in the two reviews below. README.md and NOTES.md have the
rules as they now stand.

## 2027-01-08, at 9553815
No bug found.

### For the owner to decide
Each of these follows the rules as they're written. The worst is first.
1. **With `--sign`, Dr. Quill can spell slurs that the list doesn't have.** Its 39 words have three
   or four letters, like the game's own signs, but a player's words may be longer. With
   `--seed 21 --sign Tigger`, play the first hint, `victorian O to I`. She answers T to N, and the
   sign becomes a racial slur. With `--seed 148 --sign "Mitch and Tucker"`, she answers
   `victorian G to F before O` with M to B before I. Taking every hint on seeds 0 to 299, that sign
   turned obscene in 16 games. The game is meant to be fit for a child, so should the list have
   longer words too?
2. **`You want` may name one word of the signs for two of mine.** Seed 4 opens with `RAM (from MAD),
   RAT (from MAD)`. The deal is sound, since BAR would serve for either, but it reads like a hand
   that fights itself. That's so for 1,185 of seeds 0 to 9,999. Should it name different words?
3. **Some well-formed signs are refused,** as NOTES.md asks about. `--sign "Dick and Jane"` exits
   with 2, and so does `--seed 12 --sign "the Pond"`. CAT or DOG is in a window on 18% of streets.
4. **A sign can give a head start.** `--seed 12 --sign "Case Pat Wash"` puts each of my words one
   letter away. It takes knowing the seed, and the title is the same as without the sign.

### What was tried
- 2,000 whole duels on 1,000 seeds from the whole range, at random and by the hints, against both
  rivals. Four in five had a sign: one letter, 20 letters, a word three times, a copy of another
  sign, or words a letter from a rumor or a listed word. The referee of test/duels.py judged them,
  with added checks of the `^` marks, the feeds, starves and cancels lines, and the respellings in
  `history`. All agreed.
- The openings of seeds 0 to 9,999. The 18 rumors differ, none is up, and each can be made in two
  changes. My hand comes from three shops and three different words.
- Options at and past their limits, empty, repeated, unquoted and not UTF-8. Commands cut short, a
  byte-order mark, CR LF, a repeated wager, and an early change that cancels a later one.

### What's called proved
In a scratch copy, `stet prove` still passed with these slips in `dialogue.answer`. The committed
code has none of them.
- Dr. Quill wagers on my first secret word, just before her turn.
- The reply adds that she suspects my first secret word.
- `try` refuses every allowed move, with a false reason.

So "She can't peek" and "Refusals" in README.md said more than their claims do.

## 2027-01-08, at 88ae1d2
No bug found. This review looked where the one above didn't.

### For the owner to decide
Each of these follows the rules as they're written. The worst is first. The counts are from taking
every hint on seeds 0 to 999, with no `--sign`.
1. **`history` prints listed slurs that Dr. Quill or the hint made.** With `--seed 512`, play the
   hints `victorian D to T at end` and `victorian T to R after A`, and type `history`. Her Tudor
   change turns GOOD into the very slur that was reported on seed 360. It's printed three times,
   though today's sign says GEEK. `history` showed a listed word in 34 games against the gentle
   rival, and 41 against the keen one. Older spellings were exempted on purpose, but the aim was a
   game fit for a child. Should they count, or be masked?
2. **Near spellings of listed words reach today's signs, even without `--sign`.** With `--seed 111`,
   the first hint, `victorian D to K at end`, makes COD sound like a listed word. That spelling
   appeared in 25 gentle games and 16 keen ones. With `--rival keen`, her fifth change on seed 871
   makes a listed word's plural, and her last on seed 14 makes one with K for C. Should the list
   have such forms?
3. **A beginner who trusts the hints mostly loses, by her wagers.** Against the gentle rival, the
   hints lead on words in 512 games and trail in 418, but win 291 and lose 638. They never bluff or
   suggest a wager, and 1,485 of her 1,518 wagers were right. Also wagering each round on the word
   that `clues` lists most makes it about even: 136 won and 149 lost, of 300. Should `hint` mention
   wagers?

### What was tried
- **How well she and the hint choose.** In 240 duels, half with a sign, a separate model weighed
  every allowed change and a pass, by the search's own values. None beat any of the 2,880 choices.
  I played by the hints, at random, or by wearing the vowels away. Every `try` showed just what the
  move then did, or the same refusal.
- **What the tickets said must stay as it was,** against builds of older commits. 400 random duels
  print the same as before `--sign`, and have the same changes, suspicions, hints and streets as
  before wagers. Of seeds 0 to 1,499, just the five with a hand that fought itself were dealt again,
  on the same streets. All 22 given cases pass.
- **A real terminal:** Ctrl-D on an empty line and in mid-line, Ctrl-C, stopping and resuming, a
  hang-up, arrow keys and pasted lines.
- **Pipes and files:** the game piped into itself, a non-blocking input, closed input and output, a
  full disk and a closed pipe. The exit codes are those in NOTES.md.
- **Long sessions:** 1,000 hints (32 ms each), 60,000 other questions and two million empty lines.
- **Passing every turn and only wagering,** which lost all 600 games.
