import ./geometry { is_same_point }
import ./samples { house_shapes, ring }

test "a stroke's curves follow on from each other" {
  puzzle = Puzzle.solve(Figure.of(house_shapes()))
  expect puzzle.strokes.size == 1
  curves = puzzle.strokes[0].steps.map(step => curve_of(puzzle.figure, step))
  for i in 1..curves.size {
    expect is_same_point(curves[i - 1].at(1.0), curves[i].at(0.0))
  }
}
