import vectors { vec2 }
import ./samples { house_shapes, ring, square, straight }

// A square whose top and bottom are joined by two more lines.
fn ladder(first_x: F64, second_x: F64) -> List<Curve> {
  square(0.0, 0.0, 40.0)
    + [straight(first_x, 0.0, first_x, 40.0), straight(second_x, 0.0, second_x, 40.0)]
}

test "clear figures are accepted" {
  expect Figure.of(house_shapes()).curves.size == 10
  expect Figure.of([ring(0.0, 0.0, 15.0), ring(15.0, 0.0, 15.0)]).curves.size == 4
}

test "junctions have to be 6 mm apart" {
  expect Figure.of(ladder(10.0, 16.01)).points.size == 8
  expect Figure.of(ladder(10.0, 15.99)) fails Flaw.crowded_points(_, _)
}

test "three lines that nearly meet at one point are rejected" {
  cross = square(0.0, 0.0, 40.0) + [straight(0.0, 0.0, 40.0, 40.0), straight(40.0, 0.0, 0.0, 40.0)]
  expect Figure.of(cross + [straight(20.0, 0.0, 20.0, 40.0)]).points.size == 7
  x = each(20.0001, 20.1, 23.0)
  expect Figure.of(cross + [straight(x, 0.0, x, 40.0)]) fails Flaw.crowded_points(_, _)
}

test "a figure in two parts is rejected" {
  expect Figure.of(square(0.0, 0.0, 40.0) + [ring(20.0, 20.0, 9.0)]) fails Flaw.not_connected
}

test "a loose end is rejected" {
  expect Figure.of([ring(0.0, 0.0, 15.0), straight(-15.0, 0.0, 25.0, 0.0)]) fails Flaw.loose_end(_)
}

test "a circle that touches or nearly touches a line is rejected" {
  divided = square(0.0, 0.0, 40.0) + [straight(20.0, 0.0, 20.0, 40.0)]
  expect Figure.of(divided + [ring(20.0, 15.0, 8.0)]).points.size == 8
  expect Figure.of(divided + [ring(12.0, 20.0, 8.0)]) fails Flaw.crowded_lines(_)
  expect Figure.of(divided + [ring(14.0, 20.0, 13.0)]) fails Flaw.crowded_lines(_)
}

test "a narrow fork is rejected" {
  expect Figure.of(square(0.0, 0.0, 40.0) + [straight(0.0, 0.0, 40.0, 22.0)]).points.size == 5
  expect Figure.of(
    square(0.0, 0.0, 40.0) + [straight(0.0, 0.0, 40.0, 12.0)]
  ) fails Flaw.crowded_lines(_)
}

test "six lines may meet at a junction, but not seven" {
  diagonals = [straight(0.0, 0.0, 40.0, 40.0), straight(40.0, 0.0, 0.0, 40.0)]
  six = square(0.0, 0.0, 40.0) + diagonals + [straight(20.0, 0.0, 20.0, 40.0)]
  expect Figure.of(six).odd_count() == 6
  expect Figure.of(six + [straight(20.0, 20.0, 40.0, 20.0)]) fails Flaw.busy_junction(_)
}

fn flaw_of(shapes: [Curve]) -> Flaw? {
  _ = Figure.of(shapes) catch flaw { return flaw }
  none
}

test "a flaw says where it is" {
  expect flaw_of(ladder(10.0, 15.0)) == :crowded_points(vec2(10.0, 0.0), vec2(15.0, 0.0))
  narrow = square(0.0, 0.0, 40.0) + [straight(40.0, 40.0, 0.0, 28.0)]
  expect flaw_of(narrow) is some(:crowded_lines(spot)) and distance(spot, vec2(40.0, 40.0)) < 9.0
}

test "a line that overshoots, or a part that's just apart, isn't taken for close junctions" {
  expect flaw_of(square(0.0, 0.0, 40.0) + [straight(20.0, 0.0, 20.0, 41.0)])
    == :loose_end(vec2(20.0, 41.0))
  expect flaw_of([ring(0.0, 0.0, 27.0), ring(0.0, 0.0, 22.0)]) == :not_connected
}

// A square with a circle outside it, whose one junction is the square's corner.
fn bauble(radius: F64) -> Figure {
  offset = -radius * 0.5.sqrt()
  Figure.of(square(0.0, 0.0, 40.0) + [ring(offset, offset, radius)])
}

test "a circle with one junction is fine, down to a radius of 2 mm" {
  expect not bauble(each(2.0, 3.4, 12.0)).has_speck()
  expect bauble(each(0.2, 1.5, 1.99)).has_speck()
}

fn can_be_on_a_sheet(shapes: [Curve]) -> Bool {
  figure = Figure.of(shapes) catch _ { return false }
  not figure.has_speck()
}

// Here a circle touches a square, and another circle from outside and from inside.
fn can_graze(radius: F64, other_radius: F64) -> Bool {
  can_be_on_a_sheet([ring(-radius, 0.0, radius)] + square(0.0, -20.0, 40.0))
    or can_be_on_a_sheet([ring(-radius, 0.0, radius), ring(other_radius, 0.0, other_radius)])
    or can_be_on_a_sheet([ring(radius, 0.0, radius), ring(27.0, 0.0, 27.0)])
}

// In hundredths of a millimeter.
type Radius = Int where 10 <= it <= 2600

test "no circle of any size can graze a line or a circle" (one: Radius, other: Radius) {
  expect not can_graze(F64(one) / 100.0, F64(other) / 100.0)
}

test "nor can the circles that curl away fastest, on either side of 2 mm" {
  radius = F64(each(150..250)) / 100.0
  expect not can_graze(radius, radius) and not can_graze(radius, 2.0)
}

test "a point where a line just goes on is no corner" {
  shapes = square(0.0, 0.0, 40.0) + [straight(1.0, 0.0, 2.0, 0.0)]
  expect Figure.of(shapes) fails Flaw.crowded_points(_, _)
  expect Figure.of_own(shapes).points.size == 4
}

test "a dot or a speck is never just left out" {
  size = each(0.0, 1e-12, 1e-7, 1e-3)
  (x, y) = each((20.0, 20.0), (60.0, 60.0))
  expect Figure.of_own(square(0.0, 0.0, 40.0) + [straight(x, y, x + size, y)]) fails Flaw.loose_end(
    _
  )
  expect Figure.of_own(square(0.0, 0.0, 40.0) + [ring(0.0, y, size)]) fails Flaw.speck(_)
}

test "odd junctions have to be 9 mm apart" {
  barred = square(0.0, 0.0, 40.0) + [straight(10.0, 0.0, 10.0, 40.0)]
  expect Figure.of_own(barred + [straight(19.0, 0.0, 19.0, 40.0)]).odd_count() == 4
  expect Figure.of_own(barred + [straight(18.99, 0.0, 18.99, 40.0)]) fails Flaw.crowded_marks(_, _)
}

// A circle on a diagonal, whose nearest point to the square's top is between all the samples.
fn bead(gap: F64) -> List<Curve> {
  square(0.0, 0.0, 40.0) + [straight(0.0, 0.0, 40.0, 40.0), ring(15.5, 15.5, 15.5 - gap)]
}

test "a line stays 4 mm from a circle all along" {
  expect Figure.of_own(bead(4.0001)).odd_count() == 2
  expect Figure.of(bead(3.9999)).odd_count() == 2
  expect Figure.of_own(bead(3.9999)) fails Flaw.crowded_lines(_)
}
