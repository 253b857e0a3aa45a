#!/bin/sh
# Runs the built program, $PROGRAM, in an empty folder.
set -eu

# A sheet with a random seed can be made again from the seed in its name.
"$PROGRAM" first > first.txt
seed=$(sed -n 's/^Saved medium-\([0-9]*\)-puzzles.svg$/\1/p' first.txt)
"$PROGRAM" again --seed "$seed" > again.txt
diff first.txt again.txt
diff -r first again

# Making it again replaces its two files, and leaves another sheet's alone.
for page in again/*; do echo damaged > "$page"; done
echo kept | tee first/easy-1-key.svg > again/easy-1-key.svg
"$PROGRAM" again --seed "$seed" > again.txt
diff -r first again

# With no seed, it makes a new sheet. One pair of runs in a million would match, so it gets
# a second try.
"$PROGRAM" other > other.txt
if cmp -s first.txt other.txt; then "$PROGRAM" other > other.txt; fi
if cmp -s first.txt other.txt; then echo "it keeps making the same sheet"; exit 1; fi

# It exits with 1 if it can't print, or can't save a page.
status=0
"$PROGRAM" full --seed 1 > /dev/full 2> errors.txt || status=$?
test "$status" = 1
mkdir -p blocked/medium-1-key.svg
status=0
"$PROGRAM" blocked --seed 1 > blocked.txt 2> errors.txt || status=$?
test "$status" = 1
grep -q medium-1-key.svg errors.txt
test "$(cat blocked.txt)" = "Saved medium-1-puzzles.svg"

"$PROGRAM" --help | grep -q usage
