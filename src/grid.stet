// Takes the teacher's coordinates to floats that are near (0, 0), and back to decimals. The
// arithmetic is exact, since floats would distort a figure that's small and far from there.
import big { Integer }
import decimal { Unbounded }
import vectors { vec2 }
import ./geometry { Point }

// A fraction of the span is read to this many decimal places. A float has at most 17 significant
// digits, so that loses nothing that matters.
const fraction_places = 18

// A coordinate is first rounded to this many more places than are written. That removes the float's
// error, which would otherwise decide which way a tie such as 1.4375 goes.
const guard_places = 3

// A point in her coordinates, exactly as she wrote it. y is upward.
pub data Position { x: Unbounded, y: Unbounded }

// The box around a figure's positions, in units of their last decimal place. `span` is its longer
// side.
pub type Grid { places: Int, left: Integer, bottom: Integer, span: Integer }

// The positions mustn't all be the same.
pub fn Grid.around(positions: [Position]) -> Grid {
  places =
    positions.flat_map(each => [each.x.size().1, each.y.size().1]).max() else panic("a shape")
  xs = in_order(positions.map(position => whole(position.x, places)))
  ys = in_order(positions.map(position => whole(position.y, places)))
  spans = in_order([xs[xs.size - 1].sub(xs[0]), ys[ys.size - 1].sub(ys[0])])
  Grid { places, left: xs[0], bottom: ys[0], span: spans[1] }
}

// Where a position is, in spans from the box's bottom left corner.
pub fn Grid.point(self, position: Position) -> Point {
  vec2(
    ratio(whole(position.x, @places).sub(@left), @span),
    ratio(whole(position.y, @places).sub(@bottom), @span),
  )
}

// Writes such a point as she would, to within this fraction of the span.
pub fn Grid.written(self, point: Point, within: F64) -> Text {
  places = @places_for(within)
  "{@coordinate(@left, point.x, places)},{@coordinate(@bottom, point.y, places)}"
}

// How many decimal places it takes to show this fraction of the span. It's at least two.
fn Grid.places_for(self, fraction: F64) -> Size {
  digits = @span.decimal().size
  power = (ratio(@span, ten_to(digits)) * fraction).log10().floor().to_int()
    else panic("a figure has a size")
  max(2, @places - digits - power)
}

// Writes the coordinate that's this fraction of the span past `start`.
fn Grid.coordinate(self, start: Integer, fraction: F64, places: Size) -> Text {
  scaled = fraction * F64(10.pow(fraction_places))
  parts = Integer.from_float(scaled.round()) else panic("a point is finite")
  exact = start.mul(ten_to(fraction_places)).add(@span.mul(parts))
  exact_places = @places + fraction_places

  guarded = without_digits(exact.mul(ten_to(places + guard_places)), exact_places)
  rounded = without_digits(guarded, guard_places)
  digits = rounded.abs().decimal().pad_start(places + 1, '0')
  point = digits.size - places
  sign = if rounded.negative { "-" } else { "" }
  "{sign}{digits[..point]}.{digits[point..]}".without_trailing_zeros()
}

fn without_digits(number: Integer, count: Size) -> Integer {
  number.div_rounded(ten_to(count), :half_up) else panic("a power of ten isn't 0")
}

fn ten_to(power: Size) -> Integer { Integer.from_int(10).pow(power) }

fn ratio(top: Integer, bottom: Integer) -> F64 {
  top.divide_to_float(bottom) else panic("a shape has a size, and a coordinate has a limit")
}

// The number, with its point moved this many places to the right.
fn whole(number: Unbounded, places: Int) -> Integer {
  text = "{number}"
  written = decimal.split(text) else panic("that's a number")
  sign = if written.is_negative { "-" } else { "" }
  digits = "{sign}{written.digits()}{"0".repeat(places + written.scale())}"
  Integer.parse_decimal(digits, digits.size) else panic("that's a sign and digits")
}

fn in_order(take numbers: List<Integer>) -> List<Integer> {
  numbers.sort_with((one, other) => one.compare(other) < 0)
  numbers
}
