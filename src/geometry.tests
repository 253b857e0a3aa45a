fn are_at(points: [Point], expected: [(F64, F64)]) -> Bool {
  points.size == expected.size
    and expected.all(((x, y)) => points.any(point => is_same_point(point, vec2(x, y))))
}

fn level_line(y: F64) -> Curve { segment(vec2(-9.0, y), vec2(9.0, y)) }

fn ring(x: F64) -> Curve { circle(vec2(x, 0.0), 5.0) }

test "segments cross, touch, stop short or run side by side" {
  upright = segment(vec2(1.0, 0.0), vec2(1.0, 4.0))
  expect are_at(crossings(upright, level_line(2.0)), [(1.0, 2.0)])
  expect are_at(crossings(upright, level_line(4.0)), [(1.0, 4.0)])
  expect crossings(upright, level_line(4.1)).is_empty()
  expect crossings(level_line(1.0), level_line(2.0)).is_empty()
}

test "a line crosses a circle twice, touches it once or misses it" {
  expect are_at(crossings(ring(0.0), level_line(3.0)), [(-4.0, 3.0), (4.0, 3.0)])
  expect are_at(crossings(level_line(5.0), ring(0.0)), [(0.0, 5.0)])
  expect crossings(ring(0.0), level_line(6.0)).is_empty()
}

test "circles cross twice, touch once or miss each other" {
  expect are_at(crossings(ring(0.0), ring(8.0)), [(4.0, -3.0), (4.0, 3.0)])
  expect are_at(crossings(ring(0.0), ring(10.0)), [(5.0, 0.0)])
  expect crossings(ring(0.0), ring(11.0)).is_empty()
  expect crossings(ring(0.0), circle(vec2(1.0, 0.0), 2.0)).is_empty()
}

test "an arc is only its own part of the circle, whichever way it runs" {
  quarter = each(ring(0.0).part(0.0, 0.25), ring(0.0).part(0.25, 0.0))
  expect are_at(crossings(quarter, level_line(3.0)), [(4.0, 3.0)])
  expect quarter.distance_to(vec2(5.0, -2.0)).is_near(2.0, 1e-9)
  expect quarter.distance_to(vec2(-3.0, 5.0)).is_near(3.0, 1e-9)
}

test "a curve's heading is the way that it moves" {
  curve = each(level_line(1.0), ring(2.0).part(0.1, 0.4), ring(2.0).part(0.9, 0.2))
  moved = (curve.at(0.3001) - curve.at(0.2999)) / (0.0002 * curve.length())
  expect distance(curve.heading(0.3), moved) < 1e-4
}
