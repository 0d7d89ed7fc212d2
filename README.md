# Mind the Fern

Mind the Fern is a word game that you play in a terminal against the computer, Dr. Quill. You're
both time travelers, who meddle with the spelling of the past to rewrite the shop signs on a street
of today.

Each shop has three words in its window, called *rumors*, which its sign could come to show. You and
Dr. Quill each secretly want three of the street's 18 rumors, and score while they're on a sign. You
take turns to visit an era and leave one spelling change there. All the changes then replay from
oldest to newest, so an early one can feed or cancel a later one. She guesses your words from your
changes, and tries to spoil them. You can each wager on the other's words, so it pays to read her,
and to bluff.

## A first game
Build the game, and start it on street number 12:

    stet build
    tmp/main --seed 12

It prints a title and the rules in brief, and then this:

    .====== florist =======.  .====== chandler ======.  .===== locksmith ======.
    |    MIND THE FERN     |  |    MAST AND SAIL     |  |    LOST DOOR KEY     |
    |----------------------|  |----------------------|  |----------------------|
    |__ fork  pond  wand __|  |__ raft  salt  wasp __|  |___ den  hen  moss ___|

    .======== pub =========.  .======== bank ========.  .======= cinema =======.
    |     THE MAD HARE     |  |    LEND AND SAVE     |  |    LATE FILM NOW     |
    |----------------------|  |----------------------|  |----------------------|
    |___ cane  mop  wax ___|  |__ cake  ink  lard ___|  |___ kilt  paw  toy ___|

    Round 1 of 6. You have 0 points.
    You want CAKE (from SAVE), PAW (from NOW), WASP (from MAST).
    Room, oldest first: Roman 3, Norman 3, Tudor 3, Victorian 3.
    Your move?

Your secret words are CAKE, PAW and WASP, and the chandler's MAST is two letters from WASP. Type:

    tudor M to W before A

The game shows your turn and then hers, with a `^` under each letter that changed:

    You visited the Tudor era, in 1540. A printer drops his type.
    Suddenly every M before A becomes W.

    .====== florist =======.  .====== chandler ======.  .===== locksmith ======.
    |    MIND THE FERN     |  |    WAST AND SAIL     |  |    LOST DOOR KEY     |
    |----------------------|  |----^-----------------|  |----------------------|
    |__ fork  pond  wand __|  |__ raft  salt  wasp __|  |___ den  hen  moss ___|

    .======== pub =========.  .======== bank ========.  .======= cinema =======.
    |     THE WAD HARE     |  |    LEND AND SAVE     |  |    LATE FILM NOW     |
    |---------^------------|  |----------------------|  |----------------------|
    |___ cane  mop  wax ___|  |__ cake  ink  lard ___|  |___ kilt  paw  toy ___|

    Dr. Quill suspects that you want WASP (47%), WAX (47%).
    Dr. Quill visited the Victorian era, in 1870. A telegraph key sticks.
    Suddenly every D after A becomes X.

    .====== florist =======.  .====== chandler ======.  .===== locksmith ======.
    |    MIND THE FERN     |  |    WAST AND SAIL     |  |    LOST DOOR KEY     |
    |----------------------|  |----------------------|  |----------------------|
    |__ fork  pond  wand __|  |__ raft  salt  wasp __|  |___ den  hen  moss ___|

    .======== pub =========.  .======== bank ========.  .======= cinema =======.
    |     THE WAX HARE     |  |    LEND AND SAVE     |  |    LATE FILM NOW     |
    |-----------^----------|  |----------------------|  |----------------------|
    |___ cane  mop  wax ___|  |__ cake  ink  lard ___|  |___ kilt  paw  toy ___|

    Round 2 of 6. You have 0 points.
    You want CAKE (from SAVE), PAW (from NOW), WASP (from WAST).
    Room, oldest first: Roman 3, Norman 3, Tudor 2, Victorian 2. Watched: D and X.
    Your move?

Now type `tudor T to P after S`. That makes WASP and earns you a point, but she goes further back in
time to undo it. Between the two streets in the reply, you'll read:

    Dr. Quill suspects that you want WASP (90%).
    Dr. Quill visited the Norman era, in 1086. A Domesday clerk nods off.
    Suddenly every S before T becomes F.
    That cancels a Tudor change: every T after S becomes P.

There are four rounds still to play, or you can type `quit`.

## Commands and options
| Type | To |
|-|-|
| `tudor O to A` | leave a change in the `roman`, `norman`, `tudor` or `victorian` era. To narrow it, add `before T`, `after T`, `at start` or `at end`. `t o a` is short for it |
| `try tudor O to A` | see what a change would do, unseen by Dr. Quill |
| `wager FAWN` | bet that she wants FAWN, and still take your turn |
| `clues` | see which words each change of hers brought nearer |
| `history` | see what every change did, and how each era spells the signs |
| `street`, `hint`, `help`, `quit` | see the street again, ask for a move, read the rules or stop |

| Start with | To |
|-|-|
| no options | play a new street against a gentle Dr. Quill |
| `--seed 12` | play the street and the secret words that have this number. The title gives each game's seed, so that you can share it |
| `--rival keen` | make Dr. Quill readier to give up progress on her own words to spoil yours |
| `--sign "Anna and Joe"` | add a shop of your own |

## The rules
There are six rounds, and you go first in each. After every turn, yours or hers, each secret word
that's a whole word on any sign earns its owner 1 point. After the last turn it earns 3. Then the
wagers are settled, and the higher total wins.

A change turns one letter into another, within these limits:
- A vowel becomes a vowel, and a consonant a consonant. Y is a consonant.
- After a change such as O to A, the next one may neither change nor make an O or an A. The game
  lists those two letters after `Watched`.
- An era holds three changes, which replay in the order that they were left. `Room` says how many
  more each can take. Once the late eras are full, you have to work through the changes in them.

Your three words, like hers, can be made from three differently spelled words of the six original
signs, each two letters from the word that's wanted. The two of you never want the same word, but
you may need the same word of a sign.

For each of your words, `You want` names a word of today's signs that's fewest letters from it. Of
several, it names the first at the shop with your word in its window, or if that has none, the first
on the street. Later in a game, or with your own sign, it may name one word twice.

`hint` only suggests a change. It never bluffs or advises a wager.

### Wagers and clues
A wager is a sealed bet that the other traveler wants a word in the windows. At the end it earns 2
points if it's right, and costs 2 if it's wrong, so a total may be negative. Your running score
leaves wagers out.
- Each traveler gets one a round and three a game, but never two on one word, or one on a word of
  their own. A wager doesn't use your turn, and can't be withdrawn.
- A word is closed to new wagers for good once any turn, yours or hers, has ended with it on a sign.
  Showing in a `try`, or in an older era's spelling, doesn't close it.
- Dr. Quill may wager after each change of yours, and before hers. Of the words that she may wager
  on, she takes the one that she suspects most, if that's at least 60% when she's gentle, or 50%
  when she's keen. She says nothing of it until the end, and `quit` reveals nothing.

`clues` costs nothing. For each change of hers, it lists the window words, other than yours, that
were fewer letters from the signs just after it than just before. A word that's closed is marked:

    Round 1: FAWN, SEAL (too late)
    Round 2: nothing

### Unprintable words
The game has a list of 114 slurs and obscenities, which this page calls *unprintable*. They're the
62 in src/manners.stet, and each of those that has four letters or more with an S added. No list can
catch every rude word, so this one is final, and near spellings and other rude words can still
appear.

Neither Dr. Quill nor a hint turns a word on today's signs into an unprintable one. Only whole words
on the modern street count, so an older era's spelling doesn't limit her or the hint.

Your own moves may spell anything, and she may leave that standing. The street and `try` show what
you spell, and `You want` may repeat an unprintable word that you spelled, as the street does.
`history` shows any unprintable word as one `*` for each letter, in every era and whoever made it.

### Your own shop
`--sign "Anna and Joe"` adds a seventh shop, with nothing in its window:

    .===== your shop ======.
    |     ANNA AND JOE     |
    |----------------------|
    |______________________|

It's a sign like the others, and comes after them. Every change rewrites it, and a word that's made
on it scores for whoever wants it, and closes to wagers. The other six shops and the secret words
are those that the seed gives without it.

A sign has one to three words of the letters A to Z, in either case. It's shown in capitals with one
space between words, and may then have 20 characters at most. Any other sign is a bad option: the
game says why, and exits with 2. So is a sign that has:
- **a word from the shop windows,** whether or not anyone wants it, since nobody may start with a
  word up. Try another seed, or leave out `--seed` and the game picks one that suits your sign.
- **an unprintable word,** since no sign starts out with one.

## What's proved
Stet's prover shows that each of these holds in every game, provided that the game doesn't crash or
hang. The next section says where each proof stops.

**The signs**
- Every sign, yours included, is its original text passed through all the changes in era order.
- A change rewrites every letter that it describes, and nothing else.

**The deal**
- The secret words are dealt once, and no command alters them or the original signs.
- Each traveler gets three words from the shop windows, and none of them is on a sign at the start.
- Every deal is checked for a traveler who would need the same word of the signs twice, and no game
  starts with a deal that fails the check.

**Your own shop**
- Your shop comes last. The other six, their windows and the secret words are those that the seed
  gives without it.
- Your sign starts out with no secret word and no unprintable one.
- A street refuses your sign just when it has a word from the windows, whoever wants that word.

**Turns**
- You go first. An allowed move adds just your change and then one of hers, which the rules allow
  too. No change is ever lost.
- A wager keeps your turn. A refused move, or any other command, changes nothing.
- A move is refused just when it turns a letter into itself, mixes a vowel with a consonant, changes
  or makes a watched letter, or visits a full era. Whether you play such a move or `try` it, you're
  told a rule that it really breaks.
- The game is over after twelve turns, and until then there's an allowed move.

**Dr. Quill can't peek**
- Her move depends on nothing but the street, the changes so far, her own words and `--rival`.
- She works out her suspicions and chooses her wager from just those things and her earlier wagers,
  so never from your words or wagers.
- A change of hers leaves her guess at your words as it was. It can still alter what your later
  changes do to the signs, and so what they tell her.

**Nor can you**
- Until the game is over, no reply depends on her wagers, and none depends on her words except
  through the moves that she makes. So none says whether a wager of yours is right. That covers
  `wager`, `clues`, `hint`, `try`, `quit`, a refusal and your running score. It leaves out the
  title, whose seed would deal the same words in another run.
- Given the same street, words and changes, the hint is the same whichever `--rival` you chose.

**Wagers and the score**
- No wager is ever withdrawn or altered.
- Nobody wagers on a word that a turn has left on a sign, or makes more than three wagers a game,
  one a round or one on a word.
- Your wager is recorded unless it breaks a rule under "Wagers and clues". Then it changes nothing,
  and you're told a rule that it breaks.
- Whatever anyone has wagered, her moves, `hint`, `try`, `history` and `clues` are the same.
- Each word's points, each traveler's total with and without wagers, and who wins are worked out as
  the rules above say.

**Unprintable words,** taking the list as given
- Neither her move nor the move that a hint names turns a word on today's signs into an unprintable
  one, directly or through later changes.
- The game's stock of signs and rumors has no unprintable word.
- `history` never prints one. It puts a `*` for each letter of such a word, and masks nothing else.

**`You want`**
- The word that's picked for one of yours is on today's signs. It's as near as any there that has
  the same length and its vowels in the same places, since no other could become yours.
- It's from a shop with your word in its window, whenever such a shop has one that near.

## What's only tested
Tests try these on many games, but no proof covers them.
- **The program.** Only tests show that it doesn't crash, reads commands and options correctly and
  exits with the right code.
- **What's printed.** Only tests check the wording of every reply, the drawing of the signs, the
  printing of the scores and of `You want`, and what `try` and `clues` show. They also check all
  that `history` shows besides its stars.
- **The deal.** Only tests show that the check on a deal is right, and that dealing again comes to
  an end. They also show that all six secret words differ, that each can be made in two changes,
  that a traveler's three come from three shops, that the windows and your own words don't give hers
  away, and that a street draws on nothing but the game's stock.
- **Your own shop.** Only tests cover checking and tidying your sign's form, which word a refusal
  names, and picking a seed to suit the sign.
- **Turns.** Only tests show that `try` accepts every allowed move, and that Dr. Quill always finds
  a move.
- **Her guess.** Only tests show that she reads your changes sensibly, and that she speaks, wagers
  and plays by that guess. They also show that the game prints no other suspicions, and places no
  other wager for her.
- **Her play and the hints.** Only tests cover how well she plays, when she wagers and on which
  word, and that she's more spiteful when she's keen. They also show that a hint helps, and that she
  and the hint choose the best of the moves that spell nothing unprintable.
- **`You want`.** Only tests show that it names the first, when several words would do.

## Working on the game
`stet prove` checks the proofs, and `stet test --scripts` runs all the tests. NOTES.md has the rules
that must always hold, and the fine points that this page leaves out.

| Start at | For |
|-|-|
| src/main.stet, src/dialogue.stet | the options, and what each command does |
| src/fair_play.stet | the proofs that neither traveler can peek |
| src/deal.stet | how a seed becomes a street and the secret words |
| src/game.stet, src/rules.stet, src/wagers.stet | the turns, the score and what's allowed |
| src/spelling.stet, src/timeline.stet, src/street.stet | how changes rewrite the signs |
| src/guess.stet, src/search.stet | how Dr. Quill guesses and chooses |
| src/narration.stet | what the game says |
| src/end_to_end/ | tests that type lines into the game, through `play` in session.tests |
| test/duels.py | whole games against the built program |

test/duels.py plays 40 streets, with and without `--sign`, asking questions and wagering between the
moves. Its referee works out every street, score, refusal, clue and wager by rules of its own. It
also tempts Dr. Quill and the hint with a sign that's one letter from each unprintable word.
