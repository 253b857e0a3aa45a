// A figure as the teacher gives it, and how her coordinates map to the page.
import vectors { vec2 }
import ./figure { figure_width }
import ./geometry { Curve, Point, tolerance }
import ./grid { Grid, Position }
import ./shapes { Fit, Kind, Shape, all_curves }

// Her figures are a hair larger than their square, by under a hundred-millionth of a millimeter, so
// that rounding can't bring a distance that's exactly at its limit below it.
const width = figure_width * (1.0 + 1e-10)

// A `Shape` in her coordinates.
pub data GivenShape { kind: Kind, origin: Position, tip: Position } where origin != tip

// `curves` fill the figure's square. Her coordinates get there by `grid`, and then by `fit`.
pub type Sketch { pub readonly curves: List<Curve>, grid: Grid, fit: Fit }

pub fn Sketch.of(given: [GivenShape]) -> Sketch {
  require given.size > 0

  grid = Grid.around(given.flat_map(shape => [shape.origin, shape.tip]))
  shapes = given.map(shape => Shape {
    kind: shape.kind,
    origin: flipped(grid.point(shape.origin)),
    tip: flipped(grid.point(shape.tip)),
  })

  fit = Fit.of(shapes, width)
  Sketch { curves: all_curves(fit.applied_to(shapes)), grid, fit }
}

// Says where a point on the page is, as she would write it, to about a hundredth of a millimeter.
pub fn Sketch.locate(self, point: Point) -> Text { @written(point, within: 0.01) }

// The same, but so exactly that a line which is typed to end there meets the point.
pub fn Sketch.pinpoint(self, point: Point) -> Text { @written(point, within: tolerance / 100.0) }

fn Sketch.written(self, point: Point, within: F64) -> Text {
  @grid.written(flipped(@fit.center + point / @fit.scale), within: within / @fit.scale)
}

// On the page, y is downward.
fn flipped(point: Point) -> Point { vec2(point.x, -point.y) }
