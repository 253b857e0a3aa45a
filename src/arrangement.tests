import math { tau }
import ./samples { house_shapes, ring, square, straight }

fn counts(shapes: [Curve]) -> List<Int> {
  network = arrange(shapes).network
  List.filled_by(network.point_count, point => network.lines_meeting_at(point)).sorted()
}

test "finds the junctions of overlapping shapes, and counts their lines" {
  expect counts([ring(0.0, 0.0, 9.0), ring(9.0, 0.0, 9.0)]) == [4, 4]
  expect counts([ring(0.0, 0.0, 9.0), straight(-9.0, 0.0, 9.0, 0.0)]) == [3, 3]
  expect counts(square(0.0, 0.0, 9.0) + [ring(0.0, 0.0, 4.0)]) == [2, 2, 2, 2, 4, 4]
}

test "three lines through one point make one junction" {
  lines = [
    straight(-1.0, 0.0, 1.0, 0.0),
    straight(0.0, -1.0, 0.0, 1.0),
    straight(-1.0, -0.7, 1.0, 0.7),
  ]
  expect counts(lines) == [1, 1, 1, 1, 1, 1, 6]
}

test "a stretch that two shapes share is one line" {
  expect counts(house_shapes()) == [2, 3, 3, 4, 4, 4]
  expect counts([straight(0.0, 0.0, 6.0, 0.0), straight(9.0, 0.0, 3.0, 0.0)]) == [1, 1, 2, 2]
  expect counts([ring(0.0, 0.0, 9.0), ring(0.0, 0.0, 9.0)]) == [2]
}

test "a circle that meets nothing is a part of its own" {
  expect not arrange(square(0.0, 0.0, 9.0) + [ring(4.0, 4.0, 1.0)]).network.is_connected()
}

// A coarse grid makes for many shared points, tangents and overlaps.
type Coordinate = Int where 0 <= it <= 5

data Doodle { x: Coordinate, y: Coordinate, to_x: Coordinate, to_y: Coordinate, is_round: Bool }

type Doodles = List<Doodle> where it.size <= 8

fn Doodle.shape(self) -> Curve {
  if @is_round { return ring(F64(@x), F64(@y), F64(@to_x + 1)) }
  straight(F64(@x), F64(@y), F64(@to_x), F64(@to_y))
}

test "the lines lie on the shapes once each, and meet only at points" (doodles: Doodles) {
  shapes = doodles.map(doodle => doodle.shape()).filter(shape => shape.length() > 0.0)
  Arrangement { network, points, curves } = arrange(shapes)
  for shape in shapes {
    // These places are irrational, so they fall on no junction.
    for place in [1.0 / tau, 3.0 / tau, 5.0 / tau] {
      expect curves.count(curve => curve.passes_through(shape.at(place))) == 1
    }
  }

  for i, curve in curves {
    ends = [points[network.lines[i].from], points[network.lines[i].to]]
    expect is_same_point(curve.at(0.0), ends[0]) and is_same_point(curve.at(1.0), ends[1])
    for other in curves[..i] {
      expect crossings(curve, other).all(point => ends.any(end => is_same_point(point, end)))
    }
  }
}

// A look-alike is made by arranging a figure's own lines again.
test "arranging the lines again changes nothing" (doodles: Doodles) {
  shapes = doodles.map(doodle => doodle.shape()).filter(shape => shape.length() > 0.0)
  expect counts(arrange(shapes).curves) == counts(shapes)
}

test "a circle with just one junction isn't lost when the lines are arranged again" {
  shapes = [ring(0.0, 0.0, 2.0), straight(0.0, 1.0, 2.0, 1.0)]
  expect counts(arrange(shapes).curves) == [1, 1, 4]
}
