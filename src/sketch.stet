// A figure as the teacher gives it, and how her coordinates map to the page.
import big { Integer }
import decimal { Unbounded }
import vectors { vec2 }
import ./figure { figure_width }
import ./geometry { Curve, Point, tolerance }
import ./shapes { Fit, Kind, Shape, all_curves }

// Her figures are a hair larger than their square, by under a hundred-millionth of a millimeter, so
// that rounding can't bring a distance that's exactly at its limit below it.
const width = figure_width * (1.0 + 1e-10)

// A point in her coordinates, exactly as she wrote it. y is upward.
pub data Position { x: Unbounded, y: Unbounded }

// A `Shape` in her coordinates.
pub data GivenShape { kind: Kind, origin: Position, tip: Position } where origin != tip

// `curves` fill the figure's square. Her coordinates get there by `grid`, and then by `fit`.
pub type Sketch { pub readonly curves: List<Curve>, grid: Grid, fit: Fit }

pub fn Sketch.of(given: [GivenShape]) -> Sketch {
  require given.size > 0

  // The arithmetic is exact until the figure is about 1 wide and at (0, 0). Floats would distort
  // one that's small and far from there.
  positions = given.flat_map(shape => [shape.origin, shape.tip])
  places =
    positions.flat_map(each => [each.x.size().1, each.y.size().1]).max() else panic("a shape")
  xs = in_order(positions.map(position => whole(position.x, places)))
  ys = in_order(positions.map(position => whole(position.y, places)))
  spans = in_order([xs[xs.size - 1].sub(xs[0]), ys[ys.size - 1].sub(ys[0])])
  grid = Grid { places, left: xs[0], bottom: ys[0], span: spans[1] }

  shapes = given.map(shape => Shape {
    kind: shape.kind,
    origin: grid.point(shape.origin),
    tip: grid.point(shape.tip),
  })

  fit = Fit.of(shapes, width)
  Sketch { curves: all_curves(fit.applied_to(shapes)), grid, fit }
}

// Says where a point on the page is, as she would write it, to about a hundredth of a millimeter.
pub fn Sketch.locate(self, point: Point) -> Text { @written(point, within: 0.01) }

// The same, but so exactly that a line which is typed to end there meets the point.
pub fn Sketch.pinpoint(self, point: Point) -> Text { @written(point, within: tolerance / 100.0) }

fn Sketch.written(self, point: Point, within: F64) -> Text {
  spot = flipped(@fit.center + point / @fit.scale)
  places = @grid.places_for(within / @fit.scale)
  "{@grid.coordinate(@grid.left, spot.x, places)},{@grid.coordinate(@grid.bottom, spot.y, places)}"
}

// On the page, y is downward.
fn flipped(point: Point) -> Point { vec2(point.x, -point.y) }

// The box around a figure's positions, in units of their last decimal place.
data Grid { places: Int, left: Integer, bottom: Integer, span: Integer }

fn Grid.point(self, position: Position) -> Point {
  flipped(
    vec2(
      ratio(whole(position.x, @places).sub(@left), @span),
      ratio(whole(position.y, @places).sub(@bottom), @span),
    )
  )
}

// How many decimal places it takes to show this fraction of the span. It's at least two.
fn Grid.places_for(self, fraction: F64) -> Size {
  digits = @span.decimal().size
  power = (ratio(@span, ten_to(digits)) * fraction).log10().floor().to_int()
    else panic("a figure has a size")
  max(2, @places - digits - power)
}

// Writes the coordinate that's this fraction of the span past `start`. A float couldn't hold it, if
// the figure is small and far from (0, 0).
fn Grid.coordinate(self, start: Integer, fraction: F64, places: Size) -> Text {
  parts = Integer.from_float((fraction * 1e18).round()) else panic("a point is finite")
  exact = start.mul(ten_to(18)).add(@span.mul(parts))

  // Rounding twice keeps the float's error from breaking a tie.
  rounded = without_digits(without_digits(exact.mul(ten_to(places)), @places + 15), 3)
  digits = rounded.abs().decimal().pad_start(places + 1, '0')
  point = digits.size - places
  sign = if rounded.negative { "-" } else { "" }
  "{sign}{digits[..point]}.{digits[point..]}".without_trailing_zeros()
}

fn without_digits(number: Integer, count: Size) -> Integer {
  number.div_rounded(ten_to(count), :half_up) else panic("a power of ten isn't 0")
}

fn ten_to(power: Size) -> Integer { Integer.from_int(10).pow(power) }

fn ratio(top: Integer, bottom: Integer) -> F64 {
  top.divide_to_float(bottom) else panic("a shape has a size, and a coordinate has a limit")
}

// The number, with its point moved this many places to the right.
fn whole(number: Unbounded, places: Int) -> Integer {
  text = "{number}"
  written = decimal.split(text) else panic("that's a number")
  sign = if written.is_negative { "-" } else { "" }
  digits = "{sign}{written.digits()}{"0".repeat(places + written.scale())}"
  Integer.parse_decimal(digits, digits.size) else panic("that's a sign and digits")
}

fn in_order(take numbers: List<Integer>) -> List<Integer> {
  numbers.sort_with((one, other) => one.compare(other) < 0)
  numbers
}
