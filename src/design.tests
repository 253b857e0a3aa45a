import random

fn some_design(seed: Int) -> Figure {
  var rng = random.new(seed)
  for _ in 0..100 {
    if try_design(12, 20, edit rng) is some(figure) { return figure }
  }

  panic("no design in 100 attempts")
}

test "a design has the lines that were asked for, both round and straight" {
  curves = some_design(each(0..8)).curves
  expect 12 <= curves.size <= 20
  expect curves.any(curve => curve is :arc(_)) and curves.any(curve => curve is :segment(_))
}

test "a design fills its square" {
  samples = some_design(each(0..8)).curves.flat_map(curve => curve.samples(0.5))
  reach = samples.map(point => point.max_abs_component()).max_by(each => each) else 0.0
  expect reach.is_near(figure_width / 2.0, 0.02)
}

test "a design is the same in a mirror, or after half a turn" {
  curves = some_design(each(0..8)).curves
  samples = curves.flat_map(curve => curve.samples(5.0))
  expect [vec2(-1.0, 1.0), vec2(-1.0, -1.0)].any(flip => {
    samples.all(point => curves.any(curve => curve.passes_through(point.times(flip))))
  })
}

fn shapes_of(chosen: [Kind]) -> List<Shape> {
  chosen.map(kind => Shape { kind, origin: vec2(0.0, 0.0), tip: vec2(1.0, 0.0) })
}

test "a design needs both a circle and a polygon, and a line stands in for neither" {
  expect is_varied(shapes_of([:polygon(3), :circle]))
  expect not is_varied(shapes_of([:circle, :line, :circle]))
  expect not is_varied(shapes_of([:polygon(3), :line, :polygon(4)]))
}
