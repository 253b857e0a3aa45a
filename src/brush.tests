import ./puzzle { Puzzle }
import ./samples { house_shapes, square, straight }

fn around(side: F64) -> Brushwork {
  steps = List.filled_by(4, line => Step { line, is_reversed: false })
  brushworks(Figure.of(square(0.0, 0.0, side)), [Stroke { steps }])[0]
}

test "a stroke has rounded corners, and an arrow on each line and at its end" {
  work = around(20.0)
  expect work.path.starts_with("M1.65 0L18.4 0C19.28 0 20 0.72 20 1.6L20 18.4C")
  expect work.path.count("C") == 3 and work.path.ends_with("L0 2.6")
  expect work.arrows.map(arrow => coordinates(arrow.heading))
    == ["1 0", "0 1", "-1 0", "0 -1", "0 -1"]
  expect work.passes.is_empty()
}

test "the shortest lines get no arrow, but the end still does" {
  expect around(6.01).arrows.size == 1
}

test "a dot and a last arrow stand clear of a stroke that turns around them" {
  // The slanted line leaves a corner between two sides, at 28 degrees to one of them.
  slanted = square(0.0, 0.0, 40.0) + [straight(0.0, 0.0, 40.0, 21.0)]
  puzzle = Puzzle.solve(Figure.of(each(house_shapes(), slanted)))
  [work] = brushworks(puzzle.figure, puzzle.strokes) else panic("one stroke")
  passing = work.passes.flat_map(pass => pass.chords)
  expect passing.all(chord => chord.distance_to(work.start) > 0.95 + 0.3)
  for corner in work.arrows[work.arrows.size - 1].corners() {
    expect passing.all(chord => chord.distance_to(corner) > 0.3)
  }
}
