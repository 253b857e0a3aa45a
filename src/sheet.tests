fn stroke_counts(row: Row) -> List<Int> { row.puzzles.map(puzzle => Int(puzzle.strokes.size)) }

test "each row has a one-stroke figure, two that need different numbers, and a larger design" {
  set_time_limit(120s)
  level = each(Level.all)
  rows = Sheet.make(level, 1).rows
  [first, second, third] = rows.map(row => stroke_counts(row).sorted()) else panic("three rows")
  expect first == [1, 2, 3] and second == [1, 2, 3]
  expect if level is :easy { third == [1, 2, 3] } else { third is [1, 2 | 3, 4] }

  one_stroke = rows.flat_map(row => row.puzzles).filter(puzzle => puzzle.strokes.size == 1)
  expect one_stroke.map(puzzle => puzzle.figure.odd_count()) == [0, 2, 2]

  sizes = rows.map(row => row.design.curves.size)
  expect sizes[0] < sizes[1] < sizes[2]
  expect rows[1].puzzles.any(puzzle => puzzle.figure == rows[1].design and puzzle.strokes.size > 1)
}

test "a seed always gives the same sheet, and another seed gives another" {
  set_time_limit(120s)
  expect Sheet.make(:easy, 5) == Sheet.make(:easy, 5)
  expect Sheet.make(:easy, 5).rows != Sheet.make(:easy, 6).rows
}

test "a row that shares a figure with a row above is replaced, even if that row is too" {
  set_time_limit(120s)
  var rng = random.new(1)
  plan = row_plans(:medium, edit rng)[0]
  top = make_row(plan, edit rng)
  bottom = in_order_of(top, make_row(plan, edit rng))
  middle = Row { ..bottom, puzzles: [top.puzzles[0], bottom.puzzles[1], bottom.puzzles[2]] }
  expect not repeats(bottom, top)

  rows = mended([top, middle, bottom], [plan, plan, plan], edit rng)
  expect rows[0] == top and rows[1] != middle and rows[2] != bottom
  expect rows.all(row => stroke_counts(row) == stroke_counts(top))
  expect not repeats(rows[1], top) and not repeats(rows[2], top) and not repeats(rows[2], rows[1])
}
