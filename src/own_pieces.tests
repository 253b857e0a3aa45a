import vectors { vec2 }
import ./samples { house_shapes, ring, square, straight }

fn removed(shapes: [Curve]) -> List<(Int, Bool)> {
  Stock.of(Figure.of(shapes)).pieces.filter_map(piece => {
    if piece.change is :remove(lines) { (Int(lines.size), piece.crosses) } else { none }
  })
}

test "any line can be removed, and so can a run of them that has no corner" {
  house = removed(house_shapes())
  expect house.size == 12 and house.count(each => each == (1, false)) == 10
  expect house.count(each => each == (2, true)) == 2

  // The ring is in four arcs, and a run takes one, two or three of them.
  wheel = removed([
    ring(0.0, 0.0, 20.0),
    straight(-20.0, 0.0, 20.0, 0.0),
    straight(0.0, -20.0, 0.0, 20.0),
  ])
  expect [1, 2, 3, 4].map(size => wheel.count(each => each.0 == size)) == [8, 6, 4, 0]
}

test "an added piece joins its landings, adds ink all along, and knows whether it crosses a line" {
  figure = Figure.of(square(0.0, 0.0, 24.0) + [straight(12.0, 0.0, 12.0, 24.0)])
  stock = Stock.of(figure)
  for piece in stock.pieces {
    :add(added) = piece.change else continue
    (from, to) = (stock.landings[piece.ends.from].point, stock.landings[piece.ends.to].point)
    expect added == segment(from, to)
    expect not figure.curves.any(curve => curve.passes_through(added.at(0.37)))
    expect piece.crosses == (min(from.x, to.x) < 12.0 < max(from.x, to.x))
  }
}

test "the neatest piece for a tall box is a bar across its middle" {
  box = geometry.polygon([vec2(0.0, 0.0), vec2(20.0, 0.0), vec2(20.0, 50.0), vec2(0.0, 50.0)])
  added = Stock.of(Figure.of(box)).pieces.filter(piece => piece.change is :add(_))
  expect added[0].change == :add(straight(0.0, 25.0, 20.0, 25.0))
}
