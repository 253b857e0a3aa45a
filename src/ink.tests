import random
import ./geometry { is_same_point }
import ./samples { house_shapes, ring, rule, square }

test "parts of a line become one line, unless there's a gap or a bend between them" {
  whole = rule(0.0, 0.0, 9.0, 3.0)
  expect merged([rule(9.0, 3.0, 3.0, 1.0), rule(0.0, 0.0, 6.0, 2.0)]) == [whole]
  expect merged([rule(3.0, 1.0, 6.0, 2.0), whole, whole]) == [whole]
  expect merged([rule(0.0, 0.0, 3.0, 0.0), rule(3.0001, 0.0, 9.0, 0.0)]).size == 2
  expect merged([rule(0.0, 0.0, 3.0, 0.0), rule(3.0, 0.0, 9.0, 0.0001)]).size == 2
}

test "a circle that's given twice, or in arcs, is one circle" {
  whole = ring(1.0, 2.0, 9.0)
  expect merged([whole, whole]) == [whole]
  expect merged([whole, ring(1.0, 2.0, 9.0001)]).size == 2
  expect merged([whole.part(0.0, 0.25), whole.part(0.5, 0.75)]).size == 2
  arcs = [whole.part(0.0, 0.25), whole.part(0.75, 1.0), whole.part(0.25, 0.75)]
  expect merged(arcs) is [only] and only.is_circle()
}

test "a tiny part at a corner doesn't move the corner" {
  bent = [rule(0.0, 0.0, 40.0, 0.0), rule(40.0, 0.0, 60.0, 10.0)]
  expect merged([bent[0], bent[1].part(0.0, 8e-8), bent[1].part(8e-8, 1.0)]) == bent
}

test "the lines are the same however they're split, ordered or repeated" (seed: u32) {
  var rng = random.new(seed), parts = List<Curve>()
  shapes = house_shapes() + square(15.0, 10.0, 15.0)

  // With a high power, some parts are far shorter than the tolerance.
  power = each(1, 30)
  for shape in shapes {
    cuts = List.filled_by(3, _ => rng.float().powi(power)).sorted_by(cut => cut)
    parts += [shape.part(0.0, cuts[0]), shape.part(cuts[2], cuts[0]), shape.part(cuts[1], 1.0)]
  }

  rng.shuffle(edit parts)
  expected = merged(shapes)
  found = merged(parts)

  // The house has eight lines. The shed shares its wall, and continues its floor.
  expect expected.size == 10 and found.size == 10
  for i, line in found {
    expect [0.0, 1.0].all(place => is_same_point(line.at(place), expected[i].at(place)))
  }
}

test "a point where a line just goes on is no corner" {
  shapes = square(0.0, 0.0, 40.0) + [rule(1.0, 0.0, 2.0, 0.0)]
  expect Figure.of(shapes) fails Flaw.crowded_points(_, _)
  expect figure_of(shapes).points.size == 4
}

test "a dot or a speck is never just left out" {
  size = each(0.0, 1e-12, 1e-7, 1e-3)
  (x, y) = each((20.0, 20.0), (60.0, 60.0))
  expect figure_of(square(0.0, 0.0, 40.0) + [rule(x, y, x + size, y)]) fails Flaw.loose_end(_)
  expect figure_of(square(0.0, 0.0, 40.0) + [ring(0.0, y, size)]) fails Flaw.speck(_)
}

test "odd junctions have to be 9 mm apart" {
  barred = square(0.0, 0.0, 40.0) + [rule(10.0, 0.0, 10.0, 40.0)]
  expect figure_of(barred + [rule(19.0, 0.0, 19.0, 40.0)]).odd_count() == 4
  expect figure_of(barred + [rule(18.99, 0.0, 18.99, 40.0)]) fails Flaw.crowded_marks(_, _)
}

// A circle on a diagonal, whose nearest point to the square's top is between all the samples.
fn bead(gap: F64) -> List<Curve> {
  square(0.0, 0.0, 40.0) + [rule(0.0, 0.0, 40.0, 40.0), ring(15.5, 15.5, 15.5 - gap)]
}

test "a line stays 4 mm from a circle all along" {
  expect figure_of(bead(4.0001)).odd_count() == 2
  expect Figure.of(bead(3.9999)).odd_count() == 2
  expect figure_of(bead(3.9999)) fails Flaw.crowded_lines(_)
}
