# Notes

## Open questions about the spec

- **How close is "so close that a reader could mistake them for one"?** The spec gives no distance.
  It is taken to be under 6 mm on the printed A4 page, about the width of a pencil.
- **Is a loose end a junction?** One line meets there, which is odd, but a child wouldn't call it a
  junction and would then miss the rule. So no figure has a loose end.

## Rules that must always hold

1. The key goes over every line exactly once, and no stroke jumps.
2. Nobody can draw a figure in fewer strokes than the key says.
3. Every figure is all in one piece.
4. No two junctions are so close that I could take them for one.
5. The junctions that the key marks are exactly those where I count an odd number of lines on the
   puzzle page.
6. The figures in a row look alike, and no two of them need the same number of strokes.
