import random

fn some_design(seed: Int) -> Figure {
  var rng = random.new(seed)
  for _ in 0..100 {
    if try_design(12, 20, edit rng) is some(figure) { return figure }
  }

  panic("no design in 100 attempts")
}

test "a design has the lines that were asked for, both round and straight" {
  curves = some_design(each(0..8)).curves
  expect 12 <= curves.size <= 20
  expect curves.any(curve => curve is :arc(_)) and curves.any(curve => curve is :segment(_))
}

test "a design fills its square" {
  samples = some_design(each(0..8)).curves.flat_map(curve => curve.samples(0.5))
  reach = samples.map(point => point.max_abs_component()).max_by(each => each) else 0.0
  expect reach.is_near(figure_width / 2.0, 0.02)
}
