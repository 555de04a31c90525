#!/bin/sh
# Tries the built program, $PROGRAM. It runs in an empty folder.
set -e

"$PROGRAM" book > book
grep -q 'great green dragon' book

# A month of letting everything pass changes our version, and leaves the book alone.
for night in $(seq 30); do
  yes '' | "$PROGRAM" --save dad --seed "$night" > tonight
  grep -q "night $night\$" tonight
done
"$PROGRAM" --save dad book | cmp - book
"$PROGRAM" --save dad ours > ours
if cmp -s ours book; then echo "no slip was kept"; exit 1; fi

# A megabyte of shouting, and bytes that aren't text, change nothing.
{ yes 'no dragon' | head -c 1000000 | tr '\n' ' '; printf '\n\377\000\n'; } > shouting
"$PROGRAM" --save dad < shouting > tonight
"$PROGRAM" --save dad ours | cmp - ours
