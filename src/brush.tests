import ./samples { square }

fn around(side: F64) -> Brushwork {
  steps = List.filled_by(4, line => Step { line, is_reversed: false })
  Brushwork.of(Figure.of(square(0.0, 0.0, side)), Stroke { steps })
}

test "a stroke has rounded corners, and an arrow on each line and at its end" {
  work = around(20.0)
  expect work.path.starts_with("M1.65 0L18.4 0C19.28 0 20 0.72 20 1.6L20 18.4C")
  expect work.path.count("C") == 3 and work.path.ends_with("L0 2.6")
  expect work.arrows.map(arrow => coordinates(arrow.heading))
    == ["1 0", "0 1", "-1 0", "0 -1", "0 -1"]
  expect work.passes.is_empty()
}

test "the shortest lines get no arrow, but the end still does" {
  expect around(6.01).arrows.size == 1
}
