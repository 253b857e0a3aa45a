// Her figures at each limit, and past it.
import ./lesson { outcome, outcome_of }
import ./samples { grid_lines, house_text, walls }

test "exactly 6 mm between corners is enough, and less isn't" {
  expect outcome_of("polygon 0,0 0.9,0 0.9,0.7 0.8,0.7 0.8,0.8 0.7,0.8 0.7,0.9 0,0.9")
    == "1a  1 stroke, 0 odd junctions\n"
  expect outcome_of("polygon 0,0 9,0 9,0.99999 0,0.99999").contains("6 mm")
}

test "exactly 9 mm between odd junctions is enough, and less isn't" {
  barred = "polygon 0,0 0.6,0 0.6,0.4 0,0.4\nline 0.2,0 0.2,0.4\n"
  expect outcome_of(barred + "line 0.3,0 0.3,0.4") == "1a  2 strokes, 4 odd junctions\n"
  expect outcome_of(barred + "line 0.299999,0 0.299999,0.4").contains("9 mm")
}

test "so are exactly 4 mm between lines, and a radius of 2 mm" {
  expect outcome_of("polygon 0,0 54,0 54,20 27,4 0,20") == "1a  1 stroke, 0 odd junctions\n"
  expect outcome_of("polygon 0,0 54,0 54,20 27,3.9999 0,20").contains("4 mm")
  expect outcome_of("polygon 0,0 54,0 27,27\ncircle 27,29 27,27")
    == "1a  1 stroke, 0 odd junctions\n"
  expect outcome_of("polygon 0,0 54,0 27,27\ncircle 27,28.9999 27,27").contains("2 mm")
}

test "each stretch between junctions is its own line, so a crossing can be too near a side" {
  expect outcome_of(walls + "line 22,0 54,24\nline 32,0 0,24")
    .starts_with("1a: two lines are too close near 27,3.75.")
}

test "a figure that breaks a rule is refused, with its place, the rule and the spot" {
  (shapes, expected) = each(
    (walls + "line 20,0 20,53", "there's a loose end at 20,53."),
    (walls + "circle 27,27 27,20", "it's in separate parts."),
    (walls + "line 5,0 5,54", "the junctions or corners at 0,54 and 5,54 are too close."),
    (walls + "line 20,0 20,54\nline 28,54 54,20", "the odd junctions at 20,54 and 28,54 are too"),
    (
      walls + "polygon 0,0 54,54 0,54 54,0\nline 27,0 27,54\nline 0,27 27,27",
      "too many lines meet at 27,27.",
    ),
    (walls + "circle 27,27 27,0", "two lines are too close near "),
    (walls + "circle -1,-1 0,0", "the circle around -1,-1 is too small"),
    (walls + "circle 0,0 0.5,0", "the circle around 0,0 is too small"),
    (walls + "line 20,0 20,53.001", "20,53.001 just misses 20,54 by under 1 mm"),
  )

  expect outcome("{house_text}figure\n{shapes}").starts_with("1b: {expected}")
}

test "a figure may need six strokes, but not seven" {
  expect outcome_of(grid_lines(4, 4)) == "1a  6 strokes, 12 odd junctions\n"
  expect outcome_of(grid_lines(5, 4)).starts_with("1a: it needs 7 strokes")
}

test "two arcs between the same junctions have to keep parting until their middles" {
  circles = "circle 0,4 2,3\ncircle 0,8 5,7\ncircle 1,3 7,5\ncircle 8,3 6,2"
  expect outcome_of(circles).starts_with("1a: two lines are too close near 0,")
}

test "so a lens that would leave the key no room for a dot or a last arrow is refused" {
  circles = each(
    "circle 4,0 3,2\ncircle 0,9 10,6\ncircle 9,10 12,12\ncircle 3,11 3,8",
    "circle 0,0 4,9\ncircle 8,4 7,7\ncircle 3,1 6,0",
  )

  expect outcome_of(circles).starts_with("1a: two lines are too close")
}
