import vectors { vec2 }
import ./geometry { polygon }
import ./ink
import ./samples { house_shapes, ring, square, straight }

// The lines of `one` that `other` lacks, each as long as it goes on.
fn missing(one: Figure, other: Figure) -> List<Curve> {
  ink.merged(
    one.curves.filter(curve => not other.curves.any(each => each.passes_through(curve.at(0.37))))
  )
}

fn found(base: Figure, odd_count: Int, taken: [Figure] = []) -> Figure {
  figure = own_look_alike(base, odd_count, taken) else panic("there's a look-alike")
  expect figure.odd_count() == odd_count
  figure
}

// How many pieces were added, and how many were removed.
fn changes(base: Figure, odd_count: Int) -> (Int, Int) {
  figure = found(base, odd_count)
  (missing(figure, base).size, missing(base, figure).size)
}

fn envelope() -> List<Curve> {
  square(0.0, 0.0, 54.0) + [straight(0.0, 0.0, 54.0, 54.0), straight(0.0, 54.0, 54.0, 0.0)]
}

test "it takes a piece for every two odd junctions, and no more than three" {
  house = Figure.of_own(house_shapes())
  pieces = each(1, 2, 3)
  (added, removed) = changes(house, 2 + 2 * pieces)
  expect added + removed == pieces
  expect own_look_alike(house, 10, []) is none
}

test "a piece may be long" { expect changes(Figure.of_own(envelope()), 2) == (0, 1) }

test "a figure with no junction, or no corner, has look-alikes too" {
  base = Figure.of_own(each(square(0.0, 0.0, 54.0), [ring(0.0, 0.0, 27.0)]))
  expect changes(base, 4) == (2, 0) and changes(base, 6) == (3, 0)
}

test "each look-alike is new" {
  house = Figure.of_own(house_shapes())
  var taken = List<Figure>()
  for _ in 0..8 {
    figure = found(house, 4, taken)
    expect not taken.any(other => is_same_on_own_sheet(other, figure))
    taken.push(figure)
  }
}

test "a figure that's too small for another piece has none" {
  strip = polygon([vec2(0.0, 0.0), vec2(12.0, 0.0), vec2(12.0, 6.0), vec2(0.0, 6.0)])
  expect own_look_alike(Figure.of_own(strip), 4, []) is none
}
