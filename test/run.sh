#!/bin/sh
# Runs the built program, $PROGRAM, in an empty folder.
set -eu

# A sheet with a random seed can be made again from the seed in its name.
"$PROGRAM" first > first.txt
seed=$(sed -n 's/^Saved medium-\([0-9]*\)-puzzles.svg$/\1/p' first.txt)
"$PROGRAM" again --seed "$seed" > again.txt
diff first.txt again.txt
diff -r first again

"$PROGRAM" --help | grep -q usage
