# How Few Brush Strokes

This program makes tracing puzzles that lead children to discover why some figures can't be drawn in
one go. A sheet has three rows of three figures. Those in a row look alike, yet each needs a
different number of strokes. The key rings the junctions where an odd number of lines meet, shows
each stroke in its own color, and explains the rule.

## Making and printing a sheet

In this folder, build the program once, and then run it:

    stet build
    tmp/main sheets --level easy --seed 7

It saves two pages in the folder `sheets`, and prints their names and the answers:

    Saved easy-7-puzzles.svg
    Saved easy-7-key.svg
    1a  2 strokes, 4 odd junctions
    1b  1 stroke, 0 odd junctions
    1c  3 strokes, 6 odd junctions
    2a  2 strokes, 4 odd junctions
    2b  3 strokes, 6 odd junctions
    2c  1 stroke, 2 odd junctions
    3a  3 strokes, 6 odd junctions
    3b  2 strokes, 4 odd junctions
    3c  1 stroke, 2 odd junctions

Open each page in a browser, and print it on A4 at its true size. Only Chromium has been tried.

- `--level` is `easy` (designs of 9 to 20 lines, up to 3 strokes), `medium` (16 to 30 lines, up to 4
  strokes) or `hard` (26 to 43 lines, up to 4 strokes). It's `medium` if you leave it out.
- `--seed` is a whole number from 0 up. Leave it out to get a new sheet. The level and the seed are
  on both pages, so you can make a lost key again.

The program exits with 1 if it refuses your figures or can't save or print, and with 2 if the
command line is wrong.

## Your own figures

Put this in `week2/start.txt`:

    # The house, and two like it
    figure
    polygon 0,0 6,0 6,6 0,6
    line 0,0 6,6 3,9 0,6 6,0
    alike 2
    alike 3

    figure  # a star in a ring
    circle 0,0 0,5
    regular 3 0,0 0,5
    regular 3 0,0 0,-5

Then run:

    tmp/main sheets --figures week2/start.txt

It prints:

    Saved own-start-puzzles.svg
    Saved own-start-key.svg
    1a  1 stroke, 2 odd junctions
    1b  2 strokes, 4 odd junctions
    1c  3 strokes, 6 odd junctions
    2a  1 stroke, 0 odd junctions

Each `figure` or `alike` takes the next of the nine places. A point is `x,y` with no space, in
decimals from -1000 to 1000, and y is upward. Two points in succession must differ.

| Instruction | What it does |
|-|-|
| `figure` | Begins a figure, which has 1 to 100 circles and straight sides. |
| `line` | Joins two or more points in order. |
| `polygon` | Joins three or more points and closes, whether or not you repeat the first. |
| `circle` | Has its center, then a point on it. |
| `regular N` | Has a center, then one corner, for 3 to 12 sides. |
| `alike N` | Adds a look-alike of the last `figure` that needs N strokes, from 1 to 6. No shapes follow. |

Write one instruction on each line. Blank lines and anything after `#` are ignored. A line ends at
LF, CRLF, a lone CR, a vertical tab, a form feed, U+0085, U+2028 or U+2029. Outside a comment, a
no-break space or a byte order mark in mid-file is refused with its line, though you may see nothing
wrong there.

Each figure is centered, and scaled until its longer dimension is 54 mm. Only its ink counts, so you
may split, order or repeat its lines as you like. At that size it has to keep these rules, as a
seed's figures do:

- It's all in one piece, has no loose end, and needs at most six strokes.
- Junctions and corners are at least 6 mm apart, and odd junctions at least 9 mm.
- At most six lines meet at a junction, and a circle's radius is at least 2 mm.
- Lines stay 4 mm apart, unless they leave the same point. Then they part at about 26 degrees or
  more until they're 4 mm apart. Each stretch between junctions counts as its own line, so two lines
  that cross 3.75 mm above a side are refused.
- It isn't the same as another figure on the sheet, even turned or mirrored.

A look-alike keeps those rules, stays in its figure's square, and differs from it by at most three
pieces. So N has to be within three of half the figure's odd junctions, and it can't be what the
figure already needs. A crowded figure may have no look-alike, and can take ten seconds or so to
search. That's for each look-alike, and not for the sheet.

If anything is wrong, no page is saved, and a message says where and what to mend. Nothing is
nudged, so lines have to meet exactly. If an end, corner or junction misses by under 1 mm on the
page, you're given both points, so that you can copy either into your file:

    strokes: 1a: 4.33,2.5 just misses 4.330127019,2.5 by under 1 mm on the page. To make the lines meet, use the same point for both

A line's nearest point is only given if no corner or junction is that near. A point can be beyond
1000. It's given as it is, and you have to use the other point, or move or shrink your figure.

### Filling the rest of your sheet

Add `--fill --level easy --seed 7` to that command, and the places that are left, 2b to 3c, get the
figures that easy 7 has there. The pages are named `own-start-easy-7`, and say so. You may leave out
the level or the seed as usual, but `--figures` only takes them with `--fill`. If your seed would
repeat one of your figures or look-alikes, the sheet is refused. Choose another, or leave it out to
get one that fits.

## Limits

- Where shapes lie along each other, the program counts one line as several. So a design can look
  simpler than its level says, or than the row above.
- An older printout may have a tiny circle or a repeated figure, and such a row is now replaced. It
  differs from a new key, but its answers still hold. A new key may also draw its strokes
  differently.
- Figures of different sizes count as different. On your own sheets, filled or not, a copy is found
  if no point is over 0.3 mm out, and may be missed from there to 0.35 mm. Past that, the figures
  count as different. A seed's sheet can miss a turned copy that's as little as 0.2 mm out.
- Splitting a line within a hair of a corner that bends by under a thousandth of a degree can break
  a limit that the figure is exactly at.
- A run that can't print the answers still saves both pages. One that can't save both prints no
  answers. The old pages usually stay, but if the disk fails at the last moment, only a key may be
  left.
- Two runs at once that save the same names can leave one's puzzles beside the other's key. Run them
  in turn, or into different folders.

## How sure it is

The proofs are about a figure as the program holds it, which is a list of points and the lines
between them. They don't reach the shapes that it came from, or the pages.

**These are proved.**
- Nobody can draw a figure a whole line at a time in fewer strokes than its answer has. That's half
  its odd junctions, or one if it has none. The list of odd junctions is exactly right.
- Each level keeps to its lines and strokes, and its designs have more lines from row to row. The
  second row's design has at least four odd junctions. A one-stroke figure has none in the first
  row, and two in the others.
- A seed's row is only replaced for a tiny circle or a repeat that was found, and its answers stay
  in their places.
- Your sheet has a place for each `figure` and `alike` that was read, and none needs over six
  strokes. A look-alike needs the strokes that you asked for, and has two odd junctions for each.
- A filled sheet has your puzzles in their places, and the seed's in the rest. Filling is only
  refused if a repeat is found in a filled place.
- Nothing is printed as saved until saving has ended without an error.

**These are checked on every run.** The first two checks are themselves proved.
- Each figure is in one piece and has no loose end. Its junctions and corners are far enough apart,
  at most six lines meet at each, and no circle is too small. One that fails isn't printed.
- Each answer goes over every line exactly once, and never jumps. A wrong one stops the program.
- Each of a seed's rows has a one-stroke figure and three different answers, or the program stops.
- A sheet isn't saved with two figures that the program finds to be the same.

**Everything else is only tested,** partly by scripts that measure the saved pages. That includes:
- reading your file, finding junctions and near misses, and keeping lines 4 mm apart
- comparing two figures, on which every rule about repeats relies
- that the pages show the right figures and answers, with exactly your ink, and are clear to read,
  though the size of text is only estimated
- that look-alikes look alike, and that lifting the pencil partway along a line doesn't help
- that a sheet is ever found, and that a good file is accepted, however its lines are split
- that the command uses your level and seed, and that an old seed keeps its sheet
- that both pages are saved, and that no new page is left beside an old one
