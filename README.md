# How Few Brush Strokes

Makes tracing puzzles that lead children to discover why some figures can't be drawn in one go.

A sheet has three rows of three figures, made of overlapping circles, polygons and straight lines.
The figures in a row differ by only a few short pieces, yet each needs a different number of
strokes. The key rings the junctions where an odd number of lines meet, shows each stroke in its own
color with rounded turns and arrows, and explains the rule. You can also make a sheet from your own
figures.

## Running it

    stet build
    tmp/main sheets --level easy --seed 7

That saves two A4 pages, `sheets/easy-7-puzzles.svg` and `sheets/easy-7-key.svg`, and prints the
answers. Open the pages in a browser to print them.

- `--level` is `easy` (designs of 9 to 20 lines, up to 3 strokes), `medium` (16 to 30 lines, up to 4
  strokes) or `hard` (26 to 43 lines, up to 4 strokes). It's `medium` if you leave it out. Where
  shapes lie along each other, one line on the page can count as several.
- `--seed` is a whole number from 0 up. Leave it out to get a new sheet. The level and the seed are
  printed on both pages, so you can make a lost key again.

No figure has a circle too small to trace, and no sheet has the same figure twice. Older printouts
could have either fault, and such a row is now replaced. So a rare row on an older printout may
differ from its key, but its answers still hold.

It exits with 1 if it refuses your figures or can't save or print, and with 2 if the command line is
wrong. A run that can't print still saves both pages. One that can't save both prints no answers,
and leaves no new page beside an old one. The old pages usually stay, but if the disk fails at the
last moment, only a key may be left.

Two runs at once that save the same names aren't safe. They can leave one's puzzles beside the
other's key, so run them in turn, or into different folders.

## Your own figures

Put this in `week2/start.txt`:

    # The house, and two like it
    figure
    polygon 0,0 6,0 6,6 0,6
    line 0,0 6,6 3,9 0,6 6,0
    alike 2
    alike 3

    figure  # a star in a ring
    circle 0,0 0,5
    regular 3 0,0 0,5
    regular 3 0,0 0,-5

Then `tmp/main sheets --figures week2/start.txt` saves `sheets/own-start-puzzles.svg` and
`sheets/own-start-key.svg`, and prints the answers. The same file always gives the same pages.
`--figures` can only be given with `--level` or `--seed` if you add `--fill`, which is described
below.

The file has one instruction per line. Blank lines and anything after `#` are ignored. A line ends
at LF, CRLF, a lone CR, a vertical tab, a form feed, U+0085, U+2028 or U+2029.

| Instruction | What it does |
|-|-|
| `figure` | Begins a figure. Its shapes follow: 1 to 100 circles and straight sides in all. |
| `line` | Joins two or more points in order. |
| `polygon` | Joins three or more points and closes, whether or not you repeat the first. |
| `circle` | Has its center, then a point on it. |
| `regular N` | Has a center, then one corner, for 3 to 12 sides. |
| `alike N` | Adds a look-alike of the last `figure` that needs N strokes, from 1 to 6. No shapes follow. |

A point is `x,y` with no space, in decimals from -1000 to 1000, and y is upward. Two points in
succession must differ. Each `figure` or `alike` takes the next place, from 1a to 3c, so there are
one to nine of them.

Each figure is centered, and scaled until its longer dimension is 54 mm. Only its ink counts, so you
may split, order or repeat its lines as you like. Nothing is nudged, so lines that should meet have
to meet exactly. At that size:

- It's all in one piece, has no loose end, and needs at most six strokes.
- Junctions and corners are at least 6 mm apart, which is a ninth of the longer dimension. Odd
  junctions are at least 9 mm apart, which is a sixth.
- At most six lines meet at a junction.
- Lines stay 4 mm apart, unless they leave the same point. Then they part at about 26 degrees or
  more until they're 4 mm apart, so a circle can't just graze a line.
- A circle's radius is at least 2 mm.
- It isn't the same as another figure on the sheet, even turned or mirrored.

A look-alike keeps those rules, and differs from its figure by at most three pieces. Each piece adds
or removes at most two odd junctions, so N has to be within three of half the figure's odd
junctions. It can't be what the figure already needs. A crowded figure may have no look-alike, and
can take ten seconds or so to search.

If anything is wrong, no page is saved, and a message gives the line or the place, and what to mend:

    strokes: 1b: there's a loose end at 20,53. A line has to end on another

A loose end, corner or junction that's under 1 mm on the page from a corner, junction or line that
it isn't on is a near miss. You're given both points, exactly enough to copy either one into your
file. A line's nearest point is only given if no corner or junction is that near.

    strokes: 1a: 4.33,2.5 just misses 4.330127019,2.5 by under 1 mm on the page. To make the lines meet, use the same point for both

## Filling the rest of your sheet

    tmp/main sheets --figures week2/start.txt --fill --level easy --seed 7

Your places come first, just as they are without `--fill`. Each place that's left gets the figure
that's in that place on the sheet of that level and seed. The file above has four places, so 2b to
3c are easy 7's 2b to 3c. If you use all nine, nothing is added.

That saves `sheets/own-start-easy-7-puzzles.svg` and `sheets/own-start-easy-7-key.svg`, and prints
all nine answers. Both pages say "own start easy 7", and the same file, level and seed always give
the same pages. As usual, the level is `medium` if you leave it out, and the seed is a new one.

No sheet has the same figure twice. So if your seed would fill a place with a figure or a look-alike
that you already have, no page is saved, and a message names both places. Choose another seed, or
leave `--seed` out to get one that fits.

## How sure it is

The proofs are about a figure as the program holds it, which is a list of points and the lines
between them. They don't show that this list matches the shapes, or that the pages show it. Nor do
they show that the search ever finds a sheet, or that a good file of yours is accepted.

Several rules rely on comparing two figures, to see whether they're the same. That comparison is
only tested. It takes figures of different sizes to be different. On a sheet of your own, filled or
not, it finds any copy that has no point over 0.3 mm out, at any angle, mirrored or not. It can miss
one that's from 0.3 to 0.35 mm out, and past that the figures count as different. Sheets by level
and seed keep a simpler comparison, so that their pages don't change. That one can miss a turned
copy whose lines are off by as little as 0.2 mm.

**Proved**
- No way of drawing a figure a whole line at a time, without retracing, takes fewer strokes than the
  answer has. That's half as many strokes as it has odd junctions, or one if it has none. That it
  doesn't help to lift the pencil partway along a line is only tested.
- The list of odd junctions has all the points where an odd number of lines meet, and no others.
- By level and seed, the designs have more lines from row to row, and each level keeps to its lines
  and strokes above. Those are the lines in the program's list. A reader may count fewer, and then
  neither rule about lines need hold. That a row's figures are made from its design is only tested.
- The second row's design has at least four odd junctions. That it's one of the row's figures is
  only tested.
- On those sheets, a one-stroke figure has no odd junctions in the first row, and two in the others.
- A seed's row is only replaced if it has too small a circle, or the comparison finds one of its
  figures in a row above. The new row has the same answers in the same places. That a seed starts
  from the rows that it always did is only tested.
- A sheet of your own has one place for each `figure` and `alike` that was read, and no figure needs
  more than six strokes. A look-alike needs the strokes that you asked for, and has two odd
  junctions for each stroke. Reading the file is only tested, and so is that each place shows the
  figure that you gave, or one that looks like it.
- A filled sheet has nine figures. Yours and their answers are unchanged and in their places, and
  every other place has the figure and the answer that the seed's sheet has there. Filling is only
  refused if the comparison finds a repeat in a filled place. That the command uses the level and
  the seed that you gave, and prints them on the pages, is only tested.
- The files' names and the answers are only printed once saving has ended without an error. That
  it saves both pages is only tested.

**Checked on every figure, by checks that are proved**
- The answer goes over every line exactly once and never jumps. A wrong one would stop the program.
- The figure is connected and has no loose end, and at most six lines meet at a junction. Junctions
  and corners are at least 6 mm apart, and odd junctions 9 mm. A figure that fails is dropped for
  another, or refused if it's yours.
- No circle or part of one has a radius under 2 mm. A row that fails is replaced, and a figure of
  yours is refused.

**Checked at run time**
- By level and seed, each row has a one-stroke figure, and three different stroke counts.
- No figure is in two rows, or twice on a sheet of your own, filled or not, as far as the
  comparison can tell. It's proved that every sheet passes it.

**Only tested**
- Finding the junctions of overlapping shapes, and that a design is symmetrical and has a circle and
  a polygon.
- The rules as a reader meets them. test/pages.py reads 24 saved sheets, and checks from them alone:
  - each figure and its answer, and that its lines keep clear of each other
  - that no circle grazes a line, and that no two figures on a sheet are the same
  - that a row's figures differ by at most three short pieces, and come in no fixed order
  - that each turn in the key is smooth and stays by its junction
  - that strokes, dots, arrows and rings still show once everything is painted, and that strokes go
    over and under each other without merging
  - that figures and text keep apart and fit the paper, and that a junction's count touches no other
    ink. The size of text is an estimate.
  - that each page asks to be printed on A4 at its true size
- That an old seed still gives its old figures and answers. test/seeds.py tries 16 recorded sheets,
  and test/mended.py seven row by row, of which five have a replaced row. The key's routes and
  looks aren't recorded, so a key that's made again may be drawn differently.
- That your figures are printed with exactly your ink, and that a look-alike stays in its square and
  differs by at most three pieces. test/own.py checks that from the saved pages, along with the
  rules above that aren't about rows.
- That each place on a filled sheet's pages is drawn exactly as on your own sheet or the seed's, and
  that the same file, level and seed give the same pages. test/fill.py checks that on seven sheets,
  along with the rules above that aren't about rows.
- That splitting, ordering or repeating lines changes nothing, and that a figure exactly at a limit
  is accepted. One exception is known: a split within a hair of a corner that bends by under a
  thousandth of a degree can move that corner enough to break a limit that it's exactly at.
- That a near miss is named, and that copying its point makes the lines meet.
- That no new page is left beside an old one. A simulated disk is made to fail at each step.

slow/many_seeds.sh runs test/pages.py and test/seeds.py on about 150 sheets each, and
slow/many_figures.py runs test/own.py's checks on 100 made-up figures. slow/printing.py prints a
sheet from Chromium and measures it. No other browser has been tried.
