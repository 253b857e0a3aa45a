# Notes

"I" is the teacher. SPEC.md and README.md have the rules that aren't here.

## Rules that must always hold

A rule holds on every sheet, unless it names a kind. A sheet of my own that would break one is
refused.

1. The key goes over every line exactly once, and no stroke jumps.
2. The key has as few strokes as anybody could draw the figure in.
3. Every figure is all in one piece.
4. No two junctions are so close that I could take them for one, which is under 6 mm on the printed
   page.
5. The junctions that the key marks are exactly those where I count an odd number of lines on the
   puzzle page.
6. On a sheet by level and seed, the figures in a row look alike, and no two of them need the same
   number of strokes.
7. A seed keeps its sheet, so I can make a lost key again. A level and a seed give the same answers
   that they always have, and the same figures in every row that doesn't break rule 8 or 9. Seeds
   change in no other way, and no version is printed beside them.
8. No figure has a circle too small to trace, or one that only grazes another line. No circle or
   part of one has a radius under 2 mm.
9. No sheet has the same figure twice, even moved, turned or mirrored, however its lines are cut. A
   fill that would repeat one is refused with both places, or takes another seed if I gave none.
10. Each figure that I give is printed with exactly my ink, scaled, or the sheet is refused.
11. Within the limits, how I split, order or repeat a figure's lines never changes its answer, or
    whether it's accepted.
12. On a filled sheet, my figures and look-alikes are unchanged and in their places. Every other
    place has the figure and the answer that it has on that level and seed's own sheet.
13. The same file, level and seed always give the same pages.
14. When my lines just miss, I'm given a point that I can copy to make them meet. If it's beyond the
    1000 that I may type, I'm given it as it is, and I use the other point, or move or shrink my
    figure.
15. A single run that ends by itself, even with an error, never leaves a new page beside an old one.

## Other rules for every sheet

- Two figures are the same if each one's lines would lie on the other's ink, wherever they fit best.
  So moving one line by 0.6 mm may not make a new figure. Rows may look alike if they share no
  figure.
- The angle between two lines is measured about 1 mm from their point, so a fork with a circle may
  start narrower than 26 degrees.
- A circle may have only one junction, if it grazes nothing there.
- A stretch that two shapes share is one line.
- In the key, a stroke's dot and its last arrow touch no stroke that passes by.
- A junction's count touches no other ink. Where it has no room at its usual 3 mm, it's made
  smaller, down to 1.8 mm. If even that has no room, it goes in the clearest place.
- Figures are at least 6 mm from each other, no text runs into a figure or other text, and nothing
  is within 10 mm of the paper's edge.
- A sheet replaces any pages in its folder that have the same names, without warning. `start.txt`
  filled from easy 7 has the same names as `start-easy-7.txt` without `--fill`.

## Other rules for sheets by level and seed

- A row that would break rule 8 is replaced, and so is the lower of two rows that would share a
  figure, even if the upper one is replaced too. The new row keeps every rule for its place.
- Each row starts from a symmetrical design with at least one circle and one polygon. Two figures in
  a row differ by at most three pieces, each at most 22 mm long.
- Each row has exactly one figure that takes one stroke, and its place in the row is random.
- In the second row, the design is itself one of the figures, so that neatness is no clue. The
  one-stroke figure may be symmetrical too.
- Guessing can beat chance. In the second row, the one-stroke figure most often has the least ink.
  In the first row it's nearly always symmetrical, and often the only one that is.
- Different seeds can share a design, mostly on `easy`, where one first-row design is on a fifth of
  the sheets.

## Other rules for my own figures

- A point where a line just goes on is no corner, and a figure may have no junction.
- Two lines that join the same two points have to keep parting until their middles, or until they're
  4 mm apart. That's measured exactly, so it's up to 0.2 mm stricter than for a seed's figures, even
  those that fill my sheet.
- Points are the same only if they're within a millionth of a millimeter on the page.
- A near miss is named ahead of any other fault in its figure, except a circle that's too small. Its
  points are given to a hundred-millionth of a millimeter.
- Only one near miss is named at a time. A line's end and the corner that it was aimed at come
  before the crossings that it makes on the way.
- A number may have a sign and any number of decimal places, but no exponent.
- A polygon's repeated first point counts neither as one of its three points, nor as another side.
- A look-alike's piece is a stretch of any length with no corner. An added one is straight, and ends
  at junctions, corners or twelfths of the figure's own lines. Pieces that cross nothing are
  preferred, and then fewer pieces.
- Look-alikes are chosen in the order of their places. One avoids every figure that I gave, earlier
  or later, but isn't changed to make way for a later look-alike.
- A refused sheet doesn't make its folder.
- The sheet's name is the file's, without its folder and its last extension. A name that's too long
  to go beside the title goes above it, and is made smaller if it has to be.
- The rules for rows don't apply to a filled sheet. In a row that I've begun, the figures needn't
  look alike, and two may need the same number of strokes.
- A fill's refusal also names the level and the seed. The seed's figures in the places that I've
  used aren't printed, and don't count as repeats.
