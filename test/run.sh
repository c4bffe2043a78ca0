#!/bin/sh
# Runs the built program, $PROGRAM, with its C library. It starts in an empty folder.
set -eu

# A name needn't be UTF-8. The byte 351, in octal, is é in Latin-1.
printf 'caf\351 10\ncaf\351 2\n' > latin1
printf 'caf\351 2\ncaf\351 10\n' > expected
"$PROGRAM" sort latin1 | cmp - expected
"$PROGRAM" sort - < latin1 | cmp - expected

"$PROGRAM" steps latin1 | "$PROGRAM" replay - latin1 | cmp - expected

code=0
"$PROGRAM" sort latin1 > /dev/full 2> errors || code=$?
test "$code" = 3
grep -q 'the output is incomplete' errors

# A file's name needn't be UTF-8 either, and it's escaped just once.
odd=$(printf 'l\351\033')
cp latin1 "$odd"
"$PROGRAM" moves "$odd" > moves
test "$(head -n 1 moves)" = 'list "l\xe9\x1b"'
