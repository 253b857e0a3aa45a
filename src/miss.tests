import vectors { vec2 }
import ./geometry { is_same_point }
import ./samples { ring, square, straight }

fn is_found(shapes: [Curve], from: (F64, F64), to: (F64, F64)) -> Bool {
  near_miss(shapes) is some(miss)
    and is_same_point(miss.from, vec2(from.0, from.1))
    and is_same_point(miss.to, vec2(to.0, to.1))
}

fn boxed(shapes: [Curve]) -> List<Curve> { square(0.0, 0.0, 40.0) + shapes }

test "a miss is under 1 mm, and over the tolerance for a point" {
  y = each(39.001, 39.99999, 40.00001, 40.999)
  expect is_found(boxed([straight(20.0, 0.0, 20.0, y)]), (20.0, y), (20.0, 40.0))
  expect [39.0, 39.9999999, 40.0, 41.0].all(end => {
    near_miss(boxed([straight(20.0, 0.0, 20.0, end)])) is none
  })
}

test "a line's nearest point is only given if no corner or junction is that near" {
  expect is_found(boxed([straight(0.0, 0.0, 39.1, 39.9)]), (39.1, 39.9), (40.0, 40.0))
  expect is_found(boxed([straight(0.0, 0.0, 38.9, 39.9)]), (38.9, 39.9), (38.9, 40.0))
}

test "a line that goes too far misses its goal, and not a crossing that it makes" {
  expect is_found(boxed([straight(0.0, 0.0, 40.1, 39.5)]), (40.1, 39.5), (40.0, 40.0))
  cross = [straight(0.0, 0.0, 40.0, 40.0), straight(0.0, 40.0, 40.0, 0.0)]
  expect is_found(boxed(cross + [straight(20.0, 0.0, 20.3, 20.5)]), (20.3, 20.5), (20.0, 20.0))
}

test "a corner or a junction can miss too" {
  expect is_found(boxed([ring(0.0, -10.5, 10.0)]), (0.0, 0.0), (0.0, -0.5))
  shallow = [straight(-20.0, -6.0, 20.0, 6.0), straight(-20.0, 6.0, 20.0, -6.0)]
  expect is_found(shallow + [straight(-20.0, 0.5, 20.0, 0.5)], (0.0, 0.0), (0.0, 0.5))
}

test "two ends that don't quite close a shape miss each other" {
  open = [
    straight(0.0, 0.0, 40.0, 0.0),
    straight(40.0, 0.0, 20.0, 30.0),
    straight(20.0, 30.0, 0.3, 0.2),
  ]
  expect is_found(open, (0.0, 0.0), (0.3, 0.2))
}

test "a point that doesn't show misses nothing" {
  expect near_miss([ring(0.0, 0.0, 20.0), ring(0.0, 0.0, 20.5)]) is none
  expect near_miss(boxed([straight(0.0, 0.0, 0.5, 0.0), straight(0.5, 0.0, 40.0, 0.0)])) is none
}

test "a dot can miss a line" {
  size = each(0.0, 1e-12, 1e-7)
  expect is_found(boxed([straight(20.0, 0.5, 20.0 + size, 0.5)]), (20.0, 0.5), (20.0, 0.0))
}
