import ./samples { bridges_of_konigsberg, house, network_of }

// Lines are numbered from 1 here, so that a minus sign can reverse one.
fn stroke(lines: [Int]) -> Stroke {
  Stroke { steps: lines.map(line => Step { line: line.abs() - 1, is_reversed: line < 0 }) }
}

fn triangle() -> Network { network_of([(0, 1), (1, 2), (2, 0)]) }

test "a cover may go either way, and lift the pencil" {
  expect is_cover(triangle(), [stroke([1, 2, 3])])
  expect is_cover(triangle(), [stroke([-2, -1]), stroke([3])])
}

test "a cover can't miss a line, retrace one, invent one or jump" {
  expect not is_cover(triangle(), [])
  expect not is_cover(triangle(), [stroke([1, 2])])
  expect not is_cover(triangle(), [stroke([1, 2, -2])])
  expect not is_cover(triangle(), [stroke([1, 2, 3]), stroke([1])])
  expect not is_cover(triangle(), [stroke([1, 2, 4])])
  expect not is_cover(triangle(), [stroke([1, 3, 2])])
  expect not is_cover(triangle(), [stroke([1, -2, 3])])
}

test "well-known figures need their well-known numbers of strokes" {
  expect fewest_strokes(network_of([])) == 0
  expect fewest_strokes(triangle()) == 1
  expect fewest_strokes(house()) == 1
  expect fewest_strokes(bridges_of_konigsberg()) == 2
}
