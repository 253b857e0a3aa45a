import random
import ./geometry { is_same_point }
import ./samples { house_shapes, ring, square, straight }

test "parts of a line become one line, unless there's a gap or a bend between them" {
  whole = straight(0.0, 0.0, 9.0, 3.0)
  expect merged([straight(9.0, 3.0, 3.0, 1.0), straight(0.0, 0.0, 6.0, 2.0)]) == [whole]
  expect merged([straight(3.0, 1.0, 6.0, 2.0), whole, whole]) == [whole]
  expect merged([straight(0.0, 0.0, 3.0, 0.0), straight(3.0001, 0.0, 9.0, 0.0)]).size == 2
  expect merged([straight(0.0, 0.0, 3.0, 0.0), straight(3.0, 0.0, 9.0, 0.0001)]).size == 2
}

test "a circle that's given twice, or in arcs, is one circle" {
  whole = ring(1.0, 2.0, 9.0)
  expect merged([whole, whole]) == [whole]
  expect merged([whole, ring(1.0, 2.0, 9.0001)]).size == 2
  expect merged([whole.part(0.0, 0.25), whole.part(0.5, 0.75)]).size == 2
  arcs = [whole.part(0.0, 0.25), whole.part(0.75, 1.0), whole.part(0.25, 0.75)]
  expect merged(arcs) is [only] and only.is_circle()
}

test "a tiny part at a corner doesn't move the corner" {
  bent = [straight(0.0, 0.0, 40.0, 0.0), straight(40.0, 0.0, 60.0, 10.0)]
  expect merged([bent[0], bent[1].part(0.0, 8e-8), bent[1].part(8e-8, 1.0)]) == bent
}

test "the lines are the same however they're split, ordered or repeated" (seed: u32) {
  var rng = random.new(seed), parts = List<Curve>()
  shapes = house_shapes() + square(15.0, 10.0, 15.0)

  // With a high power, some parts are far shorter than the tolerance.
  power = each(1, 30)
  for shape in shapes {
    cuts = List.filled_by(3, _ => rng.float().powi(power)).sorted_by(cut => cut)
    parts += [shape.part(0.0, cuts[0]), shape.part(cuts[2], cuts[0]), shape.part(cuts[1], 1.0)]
  }

  rng.shuffle(edit parts)
  expected = merged(shapes)
  found = merged(parts)

  // The house has eight lines. The shed shares its wall, and continues its floor.
  expect expected.size == 10 and found.size == 10
  for i, line in found {
    expect [0.0, 1.0].all(place => is_same_point(line.at(place), expected[i].at(place)))
  }
}
