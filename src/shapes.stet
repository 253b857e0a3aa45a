// The shapes that a design overlaps, and the ways to repeat and resize them.
import math { tau }
import vectors { vec2 }
import ./geometry { Curve, Point, circle, distance, polar, polygon, segment }

// A circle or a regular polygon has its center at `origin`, and passes through `tip`. A line runs
// from one to the other.
pub data Shape { kind: Kind, origin: Point, tip: Point }

pub type Kind = circle | polygon(Sides) | line
pub type Sides = Int where 3 <= it <= 12

pub fn Shape.curves(self) -> List<Curve> {
  match @kind {
    :circle => [circle(@origin, distance(@origin, @tip))]
    :line => [segment(@origin, @tip)]
    :polygon(sides) => {
      polygon(List.filled_by(sides, i => @origin + turned(@tip - @origin, i, sides)))
    }
  }
}

pub fn all_curves(shapes: [Shape]) -> List<Curve> { shapes.flat_map(shape => shape.curves()) }

fn Shape.moved(self, move: fn(Point) -> Point) -> Shape {
  Shape { kind: @kind, origin: move(@origin), tip: move(@tip) }
}

fn turned(point: Point, steps: Int, steps_in_turn: Int) -> Point {
  point.rotate(polar(1.0, tau * F64(steps) / F64(steps_in_turn)))
}

// How many times a design repeats around (0, 0), and whether its left mirrors its right.
pub data Symmetry { turns: Size, is_mirrored: Bool }

// Some of the copies may coincide.
pub fn Symmetry.copies(self, shape: Shape) -> List<Shape> {
  around = List.filled_by(@turns, i => shape.moved(point => turned(point, i, @turns)))
  if not @is_mirrored { return around }
  around + around.map(each => each.moved(point => vec2(-point.x, point.y)))
}

// Scales and moves the shapes to fill a square of this width, whose center is (0, 0).
pub fn fitted(shapes: [Shape], width: F64) -> List<Shape> {
  require shapes.size > 0

  Fit.of(shapes, width).applied_to(shapes)
}

// `center` is moved to (0, 0), and lengths are multiplied by `scale`.
pub data Fit { center: Point, scale: F64 }

pub fn Fit.of(shapes: [Shape], width: F64) -> Fit {
  require shapes.size > 0

  var low = shapes[0].tip, high = shapes[0].tip
  for curve in all_curves(shapes) {
    // A whole circle begins at its right, so its quarters are its extremes.
    for place in [0.0, 0.25, 0.5, 0.75, 1.0] {
      low = low.min(curve.at(place))
      high = high.max(curve.at(place))
    }
  }

  Fit { center: low.mix(high, 0.5), scale: width / (high - low).max_abs_component() }
}

pub fn Fit.applied_to(self, shapes: [Shape]) -> List<Shape> {
  shapes.map(shape => shape.moved(point => (point - @center) * @scale))
}
