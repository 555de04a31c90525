#!/bin/sh
# Tries the built program, $PROGRAM. It runs in an empty folder.
set -e

"$PROGRAM" book > book
grep -q 'great green dragon' book

# A month of letting everything pass changes our version, and leaves the book alone.
for night in $(seq 30); do
  yes '' | "$PROGRAM" --save dad --seed "$night" > tonight
  grep -q "night $night\$" tonight
done
"$PROGRAM" --save dad book | cmp - book
"$PROGRAM" --save dad ours > ours
if cmp -s ours book; then echo "no slip was kept"; exit 1; fi

# A megabyte of shouting, and bytes that aren't text, change nothing.
{ yes 'no dragon' | head -c 1000000 | tr '\n' ' '; printf '\n\377\000\n'; } > shouting
"$PROGRAM" --save dad < shouting > tonight
"$PROGRAM" --save dad ours | cmp - ours

# Nor does a megabyte of whispering, and a whisper after it is still waiting tomorrow.
{ printf 'whisper '; cat shouting; echo 'whisper pug'; } | "$PROGRAM" --save ear > tonight
grep -q "Dad doesn't catch that" tonight
echo whisper | "$PROGRAM" --save ear > tonight
grep -q "(In Dad's ear: pug.)" tonight
"$PROGRAM" --save ear ours | cmp - book

# A memory that can't be opened stops both `ours` and the game, and leaves the book readable.
mkdir -p stuck/memory.json
echo x > stuck/memory.json/keep
for command in ours play; do
  status=0
  yes '' | "$PROGRAM" --save stuck "$command" > tonight 2> complaint || status=$?
  test "$status" = 1
  test ! -s tonight
  grep -q memory.json complaint
done
test "$(cat stuck/memory.json/keep)" = x
"$PROGRAM" --save stuck book | cmp - book

# Sending Dad back for ever sends him to sleep, and on the first line it changes nothing.
yes "$(printf '\nagain')" | "$PROGRAM" --save back --seed 3 > tonight
grep -q 'he begins to snore' tonight
yes again | head -n 10000 | "$PROGRAM" --save back --seed 3 > tonight
test "$(grep -c '^Dad z\.* *Once upon a time' tonight)" = 10001
"$PROGRAM" --save back ours | cmp - book

# A game stops, unanswered, if its folder is replaced by another game's before it keeps a slip.
mkfifo replies
for replace in 'rm -r den' 'mv den den.old' 'mv den den.older; mkdir other; ln -s other den'; do
  rm -rf den first
  "$PROGRAM" --save den --seed 3 < replies > first 2> complaint &
  game=$!
  exec 3> replies
  until grep -qs 'Once upon a time' first; do kill -0 "$game"; sleep 0.1; done
  sh -c "$replace"
  echo | "$PROGRAM" --save den --seed 9 > second
  printf '\n\n\n\n' >&3
  exec 3>&-
  status=0
  wait "$game" || status=$?
  test "$status" = 1
  grep -q memory.json complaint
  tail -n 1 first | grep -q "He said 'budget'"
  "$PROGRAM" --save den ours | grep -q 'brave moose'
done
