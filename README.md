# How Few Brush Strokes

Makes tracing puzzles that lead children to discover why some figures can't be drawn in one go.

A sheet has three rows of three figures, made of overlapping circles, polygons and straight lines.
The figures in a row differ by only a few short pieces, yet each needs a different number of
strokes. The key rings the junctions where an odd number of lines meet, shows each stroke in its own
color with rounded turns and arrows, and explains the rule.

## Running it

    stet build
    tmp/main sheets --level easy --seed 7

That saves two A4 pages, `sheets/easy-7-puzzles.svg` and `sheets/easy-7-key.svg`, and prints the
answers. Open the pages in a browser to print them.

- `--level` is `easy` (designs of 9 to 20 lines, up to 3 strokes), `medium` (16 to 30 lines, up to 4
  strokes) or `hard` (26 to 43 lines, up to 4 strokes). It's `medium` if you leave it out.
- `--seed` is a whole number from 0 up. Leave it out to get a new sheet. The level and the seed are
  printed on both pages, so you can make a lost key again.

It exits with 1 if it can't save or print, and with 2 if the command line is wrong.

## How sure it is

These are about a figure as the program holds it, which is a list of points and the lines between
them.

- **Proved:** no way of drawing a figure without retracing takes fewer strokes than the answer has.
- **Proved:** the list of odd junctions has all the points where an odd number of lines meet, and no
  others.
- **Checked on every figure, by checks that are proved:** the answer goes over every line exactly
  once and never jumps, the figure is connected, and its junctions are at least 6 mm apart. A figure
  that isn't connected or is crowded is dropped for another. A wrong answer would stop the program.
- **Checked at run time:** each row has a one-stroke figure, and three different stroke counts.
- **Only tested:** finding the junctions of overlapping shapes, keeping lines clear of each other,
  that a row's figures look alike, that the search always finds a sheet and its answers, and all of
  the drawing. test/pages.py reads the saved pages and checks the rules again from them alone.
