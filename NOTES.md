# Notes

## Open questions about the spec

- **How close is "so close that a reader could mistake them for one"?** The spec gives no distance.
  It is taken to be under 6 mm on the printed A4 page, about the width of a pencil.
- **Is a loose end a junction?** One line meets there, which is odd, but a child wouldn't call it a
  junction and would then miss the rule. So no figure has a loose end.
- **Has anyone kept a sheet that was made before commit 94ea510?** That mend broke rule 7 for rare
  seeds: of 600 on each level, `easy 494` now gives other puzzles. Today's are kept, since going
  back would do the same to newer sheets. The commit before it can still make the older key.
- **May seeds change, to make better sheets?** The spec doesn't forbid any of the following, and
  mending them would break rule 7, so they're left. The alternative is to mend them for new sheets
  only, under a version that's printed beside the seed.
  - A design can be simpler than its level says, because of how lines are counted (see below).
    `medium 313` has a square in a circle, whose 8 lines count as 20. On `medium 39`, the last row
    has fewer lines than the first.
  - About one `easy` sheet in 100 has the same figure in two rows, as `easy 44` does in 1a and 2b.
  - Guessing beats chance. In the second row, the figure with the least ink is the one-stroke figure
    67% to 80% of the time, by level. In the first row, that figure is nearly always symmetrical,
    and about half of the time it's the only one that is.

## Rules that must always hold

1. The key goes over every line exactly once, and no stroke jumps.
2. Nobody can draw a figure in fewer strokes than the key says.
3. Every figure is all in one piece.
4. No two junctions are so close that I could take them for one.
5. The junctions that the key marks are exactly those where I count an odd number of lines on the
   puzzle page.
6. The figures in a row look alike, and no two of them need the same number of strokes.
7. A level and a seed give the same puzzles that they always have, so I can make a lost key again.

## Other rules

- Corners are kept 6 mm from each other and from junctions too, and odd junctions 9 mm apart.
- At most six lines meet at a junction.
- Lines stay 4 mm apart, unless they leave the same point. Then they part at about 26 degrees or
  more, so no circle just grazes a line or another circle.
- A stretch that two shapes share is one line.
- Each row starts from a symmetrical design with at least one circle and one polygon. Two figures in
  a row differ by at most three pieces, each at most 22 mm long.
- Each row has exactly one figure that takes one stroke, and its place in the row is random. It has
  no odd junctions in the first row, and two in the other rows.
- In the second row, the design itself takes several strokes, so that neatness is no clue. The
  one-stroke figure may be symmetrical too.
- The designs have more lines from row to row, as the program counts them. It also cuts a line where
  a shape that lies along it ends, though a reader sees no junction or corner there.
- Different seeds can share a design, mostly on `easy`, where one first-row design is on a fifth of
  the sheets.
- In the key, a stroke's dot and its last arrow touch no stroke that passes by.
- A junction's count touches no other ink. Where it has no room at its usual 3 mm, it's made
  smaller, down to 1.8 mm. If even that has no room, it goes in the clearest place.
- Figures are at least 6 mm from each other, no text runs into a figure or other text, and nothing
  is within 10 mm of the paper's edge.
- A browser prints each page at its true size, on one sheet of A4.
- Running again with the same level and seed replaces that sheet's two files.
