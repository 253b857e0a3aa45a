# Notes

## Open question

What if my line just misses a point that's beyond 1000, as a large circle's or `regular` shape's can
be? Rule 16 gives me a point to copy, but I may not type that one. For now I'm given it as it is,
and I use the other point, or move or shrink my figure.

## Rules that must always hold

1. The key goes over every line exactly once, and no stroke jumps.
2. Nobody can draw a figure in fewer strokes than the key says.
3. Every figure is all in one piece.
4. No two junctions are so close that I could take them for one, which is under 6 mm on the printed
   page.
5. The junctions that the key marks are exactly those where I count an odd number of lines on the
   puzzle page.
6. On a sheet by level and seed, the figures in a row look alike, and no two of them need the same
   number of strokes.
7. A level and a seed give the same answers that they always have, and the same figures in every row
   that doesn't break rule 8 or 9, so I can make a lost key again. Seeds change in no other way, and
   no version is printed beside them.
8. No figure has a circle too small to trace, or one that only grazes another line. No circle or
   part of one has a radius under 2 mm.
9. No sheet has the same figure twice, even moved, turned or mirrored, however its lines are cut.
10. Each figure that I give is printed with exactly my ink, scaled, or the sheet is refused.
11. Within the limits, how I split, order or repeat a figure's lines never changes its answer, or
    whether it's accepted.
12. No sheet of my own has a figure that breaks a rule, or a key with more strokes than it needs.
13. On a saved sheet, `--fill` hasn't changed or moved any figure of mine, or any look-alike.
14. Each filled place has the figure and the answer that it has on that level and seed's own sheet.
15. The same file, level and seed always give the same pages.
16. When my lines just miss, I'm given a point that I can copy to make them meet.
17. A fill that would repeat a figure is refused with both places. With no `--seed`, another seed is
    taken.
18. A single run that ends by itself, even with an error, never leaves a new page beside an old one.

## Other rules

- Two figures are the same if each one's lines would lie on the other's ink, so a difference under
  half a line's width, 0.35 mm, doesn't count. That's wherever they fit best, so moving one line by
  0.6 mm may not make a new figure. Rows may look alike if they share no figure.
- No figure has a loose end.
- Corners are kept 6 mm from each other and from junctions too, and odd junctions 9 mm apart.
- At most six lines meet at a junction.
- Lines stay 4 mm apart, unless they leave the same point. Then they part at about 26 degrees or
  more, measured about 1 mm out, so a fork with a circle may start narrower.
- A circle may have only one junction, if it grazes nothing there.
- A stretch that two shapes share is one line.
- In the key, a stroke's dot and its last arrow touch no stroke that passes by.
- A junction's count touches no other ink. Where it has no room at its usual 3 mm, it's made
  smaller, down to 1.8 mm. If even that has no room, it goes in the clearest place.
- Figures are at least 6 mm from each other, no text runs into a figure or other text, and nothing
  is within 10 mm of the paper's edge.
- A browser prints each page at its true size, on one sheet of A4.
- Running again with the same level and seed, or a file of the same name, replaces that sheet's two
  files. A filled sheet is replaced if all three are the same.

## Other rules for sheets by level and seed

- A row that would break rule 8 is replaced, and so is the lower of two rows that would share a
  figure, even if the upper one is replaced too. The new row keeps every rule for its place, has the
  same answers in the same places, and is the same on every run.
- Each row starts from a symmetrical design with at least one circle and one polygon. Two figures in
  a row differ by at most three pieces, each at most 22 mm long.
- Each row has exactly one figure that takes one stroke, and its place in the row is random. It has
  no odd junctions in the first row, and two in the other rows.
- In the second row, the design itself takes several strokes, so that neatness is no clue. The
  one-stroke figure may be symmetrical too.
- The designs have more lines from row to row, as the program counts them. It also cuts a line where
  a shape that lies along it ends, though a reader sees no junction or corner there. So a design can
  be simpler than its level says, and a last row simpler than the first.
- Guessing can beat chance. In the second row, the one-stroke figure most often has the least ink.
  In the first row it's nearly always symmetrical, and often the only one that is.
- Different seeds can share a design, mostly on `easy`, where one first-row design is on a fifth of
  the sheets.

## Other rules for my own figures

- Only a figure's ink counts, so a point where a line just goes on is no corner.
- The rules for a figure hold once it's scaled to 54 mm. A distance that's exactly at its limit is
  far enough. A figure may have no junction, and may need up to six strokes.
- Points are the same only if they're within a millionth of a millimeter on the page. So a line to
  `4.33,-2.5` misses a corner that's at 4.330127…, and is refused.
- A near miss is named ahead of any other fault in its figure, except a circle that's too small. A
  gap of exactly 1 mm isn't one. Its points are given to a hundred-millionth of a millimeter.
- Only one near miss is named at a time. A line's end and the corner that it was aimed at come
  before the crossings that it makes on the way.
- A number may have a sign and any number of decimal places, but no exponent.
- A polygon's repeated first point counts neither as one of its three points, nor as another side.
- A look-alike differs from its figure by at most three pieces of any length, and has two odd
  junctions for each stroke. It repeats no figure on the sheet, earlier or later.
- A piece is a stretch with no corner, and an added one is straight. Pieces that cross nothing are
  preferred, and then fewer pieces.
- An added piece ends at junctions, corners or twelfths of the figure's own lines. Look-alikes are
  chosen in the order of their places, and one isn't changed to make way for a later one.
- Two lines that join the same two points have to keep parting until their middles, or until they're
  4 mm apart. That's measured exactly, so it's up to 0.2 mm stricter than for a seed's figures.
- A refused sheet saves nothing, and doesn't make its folder.
- The sheet's name is the file's, without its folder and its last extension. A name that's too long
  to go beside the title goes above it, and is made smaller if it has to be.

## Other rules for `--fill`

- A filled sheet is one of my own, so the rules for rows don't apply to it. In a row that I've
  begun, the figures needn't look alike, and two may need the same number of strokes.
- A filled place keeps the rules for a seed's figures, and not the stricter gap for mine.
- A fill can't repeat a look-alike either, and its refusal also names the level and the seed. The
  seed's figures in the places that I've used aren't printed, and don't count.
- `start.txt` filled from easy 7 has the same file names as `start-easy-7.txt` without `--fill`, so
  in one folder each replaces the other.
