import random
import ./geometry { distance }
import ./samples { house_shapes, ring, square, straight }

// Nine squares in a block. It has eight odd junctions around its edge.
fn grid() -> Figure {
  bars = [15.0, 30.0].flat_map(at => [straight(at, 0.0, at, 45.0), straight(0.0, at, 45.0, at)])
  Figure.of(square(0.0, 0.0, 45.0) + bars)
}

// A square with a circle on each corner. It has no odd junction.
fn wheels() -> Figure {
  rings = [0.0, 36.0].flat_map(x => [ring(x, 0.0, 9.0), ring(x, 36.0, 9.0)])
  Figure.of(square(0.0, 0.0, 36.0) + rings)
}

// The length of the lines of `one` that `other` lacks.
fn ink_missing(one: Figure, other: Figure) -> F64 {
  var total = 0.0
  for curve in one.curves {
    if not other.curves.any(each => each.passes_through(curve.at(0.4))) { total += curve.length() }
  }

  total
}

// An attempt can leave two odd junctions too far apart to be joined.
fn some_chain(base: Figure, fewest: Size, most: Size, seed: Int) -> List<Figure> {
  var rng = random.new(seed)
  for _ in 0..10 {
    if seed_look_alikes(base, fewest, most, edit rng) is some(chain) { return chain }
  }

  panic("no chain in 10 attempts")
}

test "each look-alike has two more odd junctions than the last, and differs by one short piece" {
  chain = some_chain(each(grid(), wheels()), 0, 8, each(0..5))
  expect chain.map(figure => figure.odd_count()) == [0, 2, 4, 6, 8]
  for i in 1..chain.size {
    changes = [ink_missing(chain[i - 1], chain[i]), ink_missing(chain[i], chain[i - 1])]
    expect changes.has(0.0) and changes.any(length => 6.0 <= length <= 22.0)
  }
}

test "only the counts that were asked for are returned" {
  chain = some_chain(each(grid(), wheels()), 2, 4, 1)
  expect chain.map(figure => figure.odd_count()) == [2, 4]
}

test "odd junctions that are far apart can't be evened by a short piece" {
  var rng = random.new(1)
  expect seed_look_alikes(Figure.of(house_shapes()), 0, 2, edit rng) is none
}

test "odd junctions are never so close that their marks would crowd each other" {
  var rng = random.new(1)
  narrow = Figure.of(
    square(0.0, 0.0, 20.0) + [straight(6.0, 0.0, 6.0, 20.0), straight(14.0, 0.0, 14.0, 20.0)]
  )
  expect seed_look_alikes(narrow, 4, 4, edit rng) is none

  for figure in some_chain(wheels(), 0, 8, each(0..5)) {
    odd = figure.network.odd_points().map(point => figure.points[point])
    for i, point in odd { expect odd[..i].all(other => distance(point, other) >= 9.0) }
  }
}
