# Mind the Fern

A word duel between time travelers, for the terminal. You and the computer, Dr. Quill, each secretly
want three of the words in the shop windows to appear on the signs. You take turns to visit an era
and leave one spelling change. All the changes then replay from oldest to newest, so an early one
can feed or cancel a later one. She guesses your words from your changes, and tries to spoil them.
You can each wager on the other's words, so it pays to read her, and to bluff.

    stet build
    tmp/main                          # a new street
    tmp/main --seed 12 --rival keen   # a street by its number, and a more spiteful Dr. Quill
    tmp/main --sign "Anna and Joe"    # a street with a shop of your own

On street 12, `tudor O to A before S` turns the first three shops into:

    .====== florist =======.  .====== chandler ======.  .===== locksmith ======.
    |    MIND THE FERN     |  |    MAST AND SAIL     |  |    LAST DOOR KEY     |
    |----------------------|  |----------------------|  |-----^----------------|
    |__ fork  pond  wand __|  |__ raft  salt  wasp __|  |___ den  hen  moss ___|

## Playing
| Type | To |
|-|-|
| `tudor O to A` | leave a change in the `roman`, `norman`, `tudor` or `victorian` era. To narrow it, add `before T`, `after T`, `at start` or `at end`. `t o a` is short for it |
| `try tudor O to A` | see what a change would do, unseen by Dr. Quill |
| `wager FAWN` | bet that she wants FAWN, and still take your turn |
| `clues` | see which words each change of hers brought nearer |
| `history` | see what every change did, and how each era spells the signs |
| `street`, `hint`, `help`, `quit` | see the street again, ask for a move, read the rules or stop |

- There are six rounds, and you go first. After every turn, yours or hers, each secret word that's
  on a sign earns its owner 1 point. After the last turn it earns 3. Then the wagers are settled,
  and the higher total wins.
- A hand's three words come from three differently spelled words of the six original signs, each two
  letters from the word that's wanted. You and Dr. Quill may still need the same word of a sign.
- For each of your words, `You want` names a word of today's signs that's fewest letters from it.
  Of several, it names the first at the shop with your word in its window, or if that has none, the
  first on the street. Later in a game, or with your own sign, it may name one word twice.
- A vowel becomes a vowel, and a consonant a consonant. Y is a consonant.
- After a change such as O to A, the next one may neither change nor make an O or an A.
- An era holds three changes, which replay in the order that they were left. Once the late eras are
  full, you have to work through the changes that are in them.
- `hint` only suggests a change. It never bluffs or advises a wager.
- Neither Dr. Quill nor a hint turns a word on today's signs into one of 114 slurs and obscenities:
  the 62 in src/manners.stet, and each of those that has four letters or more with an S added. No
  list can catch every rude word, so this one is final, and near spellings and other rude words can
  still appear. Your own moves may spell anything, and she may leave that standing. Only whole words
  on the modern street count, so an older era's spelling doesn't limit her or the hint.
- `history` shows any of those words as one `*` for each letter, in every era and whoever made it.
  The street and `try` show what you spell.

## Wagers and clues
A wager is a sealed bet that the other traveler wants a word in the windows. At the end it earns 2
points if it's right, and costs 2 if it's wrong, so a total may be negative. Your running score
leaves wagers out.
- Each traveler gets one a round and three a game, but never two on one word, or one on a word of
  their own. A wager doesn't use your turn, and can't be withdrawn.
- A word is closed to new wagers for good once any turn, yours or hers, has ended with it on a sign.
  Showing in a `try`, or in an older era's spelling, doesn't close it.
- Dr. Quill may wager after each change of yours, and before hers. Of the words that she may wager
  on, she takes the one that she suspects most, if that's at least 60% when she's gentle, or 50%
  when she's keen. She says nothing of it until the end, and `quit` reveals nothing.

`clues` costs nothing. For each change of hers, it lists the window words, other than yours, that
were fewer letters from the signs just after it than just before. A word that's closed is marked:

    Round 1: FAWN, SEAL (too late)
    Round 2: nothing

## Your own shop
`--sign "Anna and Joe"` adds a seventh shop, with nothing in its window:

    .===== your shop ======.
    |     ANNA AND JOE     |
    |----------------------|
    |______________________|

It's a sign like the others, and comes after them. Every change rewrites it, and a word that's made
on it scores for whoever wants it, and closes to wagers. The other six shops and the secret words
are those that the seed gives without it.

A sign has one to three words of the letters A to Z, in either case. It's shown in capitals with one
space between words, and may then have 20 characters at most. Any other sign is a bad option: the
game says why, and exits with 2. So is a sign that has:
- **a word from the shop windows,** whether or not anyone wants it, since nobody may start with a
  word up. Try another seed, or leave out `--seed` and the game picks one that suits your sign.
- **one of the 114 listed words,** since no sign starts out with one.

## What's proved, and what's tested
These are proved, provided that the game doesn't crash or hang. Each says where its proof stops.
- **Signs.** Every sign, yours included, is its original text passed through all the changes in era
  order. A change rewrites every letter that it describes, and nothing else. Drawing the signs is
  only tested.
- **The deal.** The words are dealt once, and no command alters them or the original signs. Each
  traveler gets three words from the shop windows, none of them on a sign at the start. Every deal
  is checked for a hand that needs the same word of the signs twice, and no game starts with one
  that fails. It's only tested that this check is right, that dealing again ends, that all six words
  differ, that a hand comes from three shops, that each word can be made in two changes, and that
  the windows and your own hand don't give hers away.
- **Your shop.** A game with your sign has the same six shops, windows and secret words as its seed
  gives without one, and your shop comes last. Your sign starts out with no secret word, and none of
  the 114 listed words. A street refuses it just when it has a word from the windows, whoever wants
  that word. Checking and tidying its form, which word a refusal names, and picking a seed to suit
  it are only tested.
- **She can't peek.** Dr. Quill's move depends on nothing but the street, the changes so far, her
  own words and her temper. She works out her suspicions and chooses her wager from just those and
  her earlier wagers, so never from your words or wagers. It's only tested that the game prints no
  other suspicions, and places no other wager for her.
- **Nor can you.** Until the game is over, no reply to a command depends on her words, except
  through the moves that she makes. So none says whether a wager of yours is right, and none depends
  on her wagers either. That includes `wager`, `clues`, `hint`, `try`, `quit`, a refusal and your
  running score. It leaves out the title, whose seed would deal both hands again in another run.
- **Her guess.** A change of hers leaves her guess at your words as it was, though it can alter what
  your later changes do to the signs, and so what they tell her. It's only tested that she reads
  your changes sensibly, and that she speaks, wagers and plays by this guess.
- **Wagers.** No wager is ever withdrawn or altered. Nobody makes one on a word that a turn has left
  on a sign, or more than three a game, one a round or one on a word. Yours is recorded unless it
  breaks a rule under "Wagers and clues". Then it changes nothing, and you're told a rule that it
  breaks. Whatever anyone has wagered, her moves, `hint`, `try`, `history` and `clues` are the same.
  When she wagers, and which word she picks, is only tested.
- **Hints.** Given the same street, words and changes, the hint is the same whichever `--rival` you
  chose.
- **Turns.** You go first. An allowed move adds just that change and then one of hers, which the
  rules allow too. A wager keeps your turn. A refused move, or any other command, changes nothing.
  No change is ever lost.
- **Refusals.** A move is refused just when it turns a letter into itself, mixes a vowel with a
  consonant, changes or makes one of the last change's two letters, or visits an era that has three
  changes. Whether you play such a move or `try` it, you're told a rule that it really breaks. It's
  only tested that `try` accepts every other move.
- **Civility.** Neither her move nor the move that a hint names turns a word on today's signs into a
  listed one, directly or through later changes. None of the game's stock of signs and rumors has a
  listed word. The proofs take the list as given. It's only tested that a street draws on nothing
  but that stock, and that she and the hint choose the best of the moves that are left.
- **History.** `history` never prints a listed word. Masking puts a `*` for each letter of such a
  word, and alters nothing else.
- **`You want`.** The word that's picked for one of yours is on today's signs, and is as near as
  any there of the same length with its vowels in the same places, since no other could become
  yours. It's from a shop with your word in its window whenever such a shop has one that near. Which
  of the rest wins a tie, and printing the line, are only tested.
- **The end.** The game is over after twelve turns, and until then there's an allowed move. That her
  search always finds one is only tested.
- **The score.** Each word's points, each traveler's total with and without wagers, and who wins are
  as the rules above say. Printing them is only tested.

These are only tested too: how well she plays, that `--rival keen` is more spiteful than `gentle`,
that a hint helps, what `try` and `clues` show, what else `history` shows, reading commands and
options, the wording of every reply, the exit codes, and that nothing crashes. test/duels.py plays
whole games against the built program on 40 streets, with and without `--sign`, asking questions and
wagering between the moves, and works out every street, score, refusal, clue and wager for itself.
It also tempts her and the hint with a sign that's one letter from each of the 114 words.
