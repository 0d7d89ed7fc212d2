#!/bin/sh
# Gives the built program, $PROGRAM, input that no player would type.
set -eu

"$PROGRAM" < /dev/null > out
grep -q 'MIND THE FERN' out
grep -q 'You slip home' out

# Bytes that aren't text, then a line of ten million letters, and then a move with no newline.
{
  printf '\377\376\000\033[2J\n'
  head -c 10000000 /dev/zero | tr '\000' x
  printf '\nroman F to B'
} | "$PROGRAM" --seed 1 > out
[ "$(grep -c 'Begin with an era' out)" = 2 ]
grep -q 'MIND THE BERN' out

# Wagers on bytes that aren't text, and on five million words.
{
  printf 'wager \377\033[2J\nwager '
  yes x | head -c 10000000 | tr '\n' ' '
} | "$PROGRAM" --seed 1 > out
[ "$(grep -cx 'Name one word from the shop windows.' out)" = 2 ]

# A sign that's nearly as long as an argument can be, and then some that can't be used.
gap=$(printf '%100000s' '')
"$PROGRAM" --sign "Anna${gap}Joe" < /dev/null > out
grep -qx '|       ANNA JOE       |' out
for sign in "$gap" "$(echo "$gap" | tr ' ' x)" "$(printf 'Jo\377')"; do
  status=0
  "$PROGRAM" --sign "$sign" < /dev/null > out 2> error || status=$?
  [ "$status" = 2 ]
  [ ! -s out ]
  grep -q '^fern: --sign ' error
done

# A folder can't be read. That's an error, and not the same as quitting.
status=0
"$PROGRAM" < . > out 2> error || status=$?
[ "$status" = 1 ]
grep -q '^fern: .*standard input' error
[ "$(tail -n 1 out)" = 'Your move?' ]
