# Mind the Fern

A word duel between time travelers, for the terminal. You and the computer, Dr. Quill, each secretly
want three of the words in the shop windows to appear on the signs. You take turns to visit an era
and leave one spelling change. All the changes then replay from oldest to newest, so an early one
can feed or cancel a later one. She guesses your words from your changes, and tries to spoil them.

    stet build
    tmp/main                          # a new street
    tmp/main --seed 12 --rival keen   # a street by its number, and a more spiteful Dr. Quill

On that street, `tudor O to A before S` turns the first three shops into:

    .====== florist =======.  .====== chandler ======.  .===== locksmith ======.
    |    MIND THE FERN     |  |    MAST AND SAIL     |  |    LAST DOOR KEY     |
    |----------------------|  |----------------------|  |-----^----------------|
    |__ fork  pond  wand __|  |__ raft  salt  wasp __|  |___ den  hen  moss ___|

## Playing
| Type | To |
|-|-|
| `tudor O to A` | leave a change in the `roman`, `norman`, `tudor` or `victorian` era. To narrow it, add `before T`, `after T`, `at start` or `at end`. `t o a` is short for it |
| `try tudor O to A` | see what a change would do, unseen by Dr. Quill |
| `history` | see what every change did, and how each era spells the signs |
| `street`, `hint`, `help`, `quit` | see the street again, ask for a move, read the rules or stop |

- There are six rounds, and you go first. After every turn, yours or hers, each secret word that's
  on a sign earns its owner 1 point. After the last turn it earns 3. The higher score wins.
- A vowel becomes a vowel, and a consonant a consonant. Y is a consonant.
- After a change such as O to A, the next one may neither change nor make an O or an A.
- An era holds three changes, which replay in the order that they were left. Once the late eras are
  full, you have to work through the changes that are in them.

## What's proved, and what's tested
These are proved, for calls that return:
- Every sign is its original text passed through all the changes in era order. A change rewrites
  every letter that it describes, and nothing else. Drawing the signs is only tested.
- Playing a move never alters the secret words or the original signs.
- The computer's move depends on nothing but the street, the changes so far, its own words and
  `--rival`, so it can't peek at yours. It's always a move that the rules allow.
- An allowed move adds just that change and passes the turn, and a refused one changes nothing. No
  era holds more than three changes. The rules about letters are only tested.
- Until the game is over, there's an allowed move.

These are only tested: the deal (no word starts on the street, and each can be made in two changes),
the score, that the computer's guess follows your changes and not its own, how well it plays,
reading commands, everything that's printed, and that nothing panics. test/duels.py plays 40 whole
games against the built program, and works out every street and score for itself.
