#!/bin/sh
# Runs the built program, $PROGRAM, in an empty folder.
set -eu

# A sheet with a random seed can be made again from the seed in its name.
"$PROGRAM" first > first.txt
seed=$(sed -n 's/^Saved medium-\([0-9]*\)-puzzles.svg$/\1/p' first.txt)
"$PROGRAM" again --seed "$seed" > again.txt
diff first.txt again.txt
diff -r first again

# Making it again replaces its two files, and leaves another sheet's alone.
for page in again/*; do echo damaged > "$page"; done
echo kept | tee first/easy-1-key.svg > again/easy-1-key.svg
"$PROGRAM" again --seed "$seed" > again.txt
diff -r first again

# With no seed, it makes a new sheet. One pair of runs in a million would match, so it gets
# a second try.
"$PROGRAM" other > other.txt
if cmp -s first.txt other.txt; then "$PROGRAM" other > other.txt; fi
if cmp -s first.txt other.txt; then echo "it keeps making the same sheet"; exit 1; fi

# If it can't print, it still replaces both pages, and exits with 1.
for page in again/medium-*; do echo old > "$page"; done
status=0
"$PROGRAM" again --seed "$seed" > /dev/full 2> errors.txt || status=$?
test "$status" = 1
diff -r first again

for page in again/medium-*; do echo old > "$page"; done
status=0
"$PROGRAM" again --seed "$seed" >&- 2> errors.txt || status=$?
test "$status" = 1
diff -r first again

# If a folder has one page's name, it exits with 1, prints nothing and leaves the other page alone.
for pages in "key puzzles" "puzzles key"; do
  set -- $pages
  mkdir -p "$1/medium-1-$1.svg"
  echo old > "$1/medium-1-$2.svg"
  status=0
  "$PROGRAM" "$1" --seed 1 > blocked.txt 2> errors.txt || status=$?
  test "$status" = 1
  grep -q "medium-1-$1.svg" errors.txt
  test ! -s blocked.txt
  test "$(cat "$1/medium-1-$2.svg")" = old
  test "$(ls -A "$1" | wc -l)" = 2
done

# Runs that save different names can share a folder at the same time.
for name in a b c d e f; do
  printf 'figure\ncircle 0,0 1,0\n' > "$name.txt"
  "$PROGRAM" in-turn --figures "$name.txt" > /dev/null
done
for name in a b c d e f; do "$PROGRAM" at-once --figures "$name.txt" > /dev/null & done
wait
diff -r in-turn at-once

"$PROGRAM" --help | grep -q usage
