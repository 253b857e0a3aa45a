// Straight and circular curves, and where they meet. Lengths are in millimeters on the page.
import math { tau }
import vectors { Vec2, vec2 }

pub type Point = Vec2<F64>

// Points closer than this differ only by rounding.
pub const tolerance = 1e-6

pub fn distance(a: Point, b: Point) -> F64 { (a - b).length() }

pub fn is_same_point(a: Point, b: Point) -> Bool { distance(a, b) < tolerance }

pub fn polar(radius: F64, angle: F64) -> Point { vec2(angle.cos(), angle.sin()) * radius }

pub fn angle_of(direction: Point) -> F64 { direction.y.atan2(direction.x) }

pub data Segment { from: Point, to: Point }

// Angles are in radians, and grow clockwise on the page. A negative sweep goes the other way.
pub data Arc { center: Point, radius: F64, start: F64, sweep: F64 }

// A place on a curve is the fraction of the way along it, from 0 to 1.
pub type Curve = segment(Segment) | arc(Arc)

pub fn segment(from: Point, to: Point) -> Curve { :segment(Segment { from, to }) }

pub fn circle(center: Point, radius: F64) -> Curve {
  :arc(Arc { center, radius, start: 0.0, sweep: tau })
}

// A circle that has been cut at just one point is still whole, though its sweep may be rounded.
pub fn Curve.is_circle(self) -> Bool { self is :arc(arc) and arc.sweep > tau - tolerance }

// No circle or part of one has a radius under 2 mm. That's spelled out, so that this doesn't depend
// on the code that it judges.
pub spec fn are_traceable(curves: [Curve]) -> Bool {
  every curve in curves {
    if curve is :arc(arc) { arc.radius >= 2.0 }
  }
}

pub fn Curve.length(self) -> F64 {
  match self {
    :segment(line) => distance(line.from, line.to)
    :arc(arc) => arc.radius * arc.sweep.abs()
  }
}

pub fn Curve.at(self, place: F64) -> Point {
  match self {
    :segment(line) => line.from.mix(line.to, place)
    :arc(arc) => arc.center + polar(arc.radius, arc.start + arc.sweep * place)
  }
}

// The direction of travel, as a unit vector.
pub fn Curve.heading(self, place: F64) -> Point {
  match self {
    :segment(line) => (line.to - line.from) / @length()
    :arc(arc) => polar(arc.sweep.sign(), arc.start + arc.sweep * place + tau / 4.0)
  }
}

// Where the curve would balance, if it were a wire.
pub fn Curve.center_of_ink(self) -> Point {
  :arc(arc) = self else return @at(0.5)
  half = arc.sweep / 2.0
  arc.center.mix(@at(0.5), half.sin() / half)
}

// The part between two places. It runs backward if `to` is the lower one.
pub fn Curve.part(self, from: F64, to: F64) -> Curve {
  match self {
    :segment(_) => segment(@at(from), @at(to))
    :arc(arc) => {
      :arc(Arc { ..arc, start: arc.start + arc.sweep * from, sweep: arc.sweep * (to - from) })
    }
  }
}

// Points along the curve, including both ends, that are at most `spacing` apart.
pub fn Curve.samples(self, spacing: F64) -> List<Point> {
  gaps = (@length() / spacing).ceil().to_int(1) else panic("a curve has a length")
  List.filled_by(gaps + 1, i => @at(F64(i) / F64(gaps)))
}

pub fn Curve.nearest_place(self, point: Point) -> F64 {
  match self {
    :segment(line) => {
      along = line.to - line.from
      ((point - line.from).dot(along) / along.length_squared()).clamp(0.0, 1.0)
    }
    :arc(arc) => {
      turned = ((angle_of(point - arc.center) - arc.start) * arc.sweep.sign()).floor_mod(tau)
      span = arc.sweep.abs()
      if turned <= span { turned / span } else if turned - span < tau - turned { 1.0 } else { 0.0 }
    }
  }
}

pub fn Curve.distance_to(self, point: Point) -> F64 { distance(@at(@nearest_place(point)), point) }

pub fn Curve.passes_through(self, point: Point) -> Bool { @distance_to(point) < tolerance }

// Where two curves cross or touch. Curves that run along each other have no such points.
pub fn crossings(one: Curve, other: Curve) -> List<Point> {
  candidates = match (one, other) {
    (:segment(a), :segment(b)) => line_meets_line(a, b)
    (:segment(line), :arc(arc)) | (:arc(arc), :segment(line)) => line_meets_circle(line, arc)
    (:arc(a), :arc(b)) => circle_meets_circle(a, b)
  }

  candidates.filter(point => one.passes_through(point) and other.passes_through(point))
}

fn line_meets_line(a: Segment, b: Segment) -> List<Point> {
  along_b = b.to - b.from
  skew = (a.to - a.from).cross(along_b)
  if skew.abs() < tolerance { return [] }
  [a.from.mix(a.to, (b.from - a.from).cross(along_b) / skew)]
}

fn line_meets_circle(line: Segment, arc: Arc) -> List<Point> {
  direction = (line.to - line.from) / distance(line.from, line.to)
  foot = line.from + direction * (arc.center - line.from).dot(direction)
  chord_ends(arc, foot, direction)
}

fn circle_meets_circle(a: Arc, b: Arc) -> List<Point> {
  if is_same_point(a.center, b.center) { return [] }
  gap = distance(a.center, b.center)
  toward = (b.center - a.center) / gap
  reach = (gap * gap + a.radius * a.radius - b.radius * b.radius) / (2.0 * gap)
  chord_ends(a, a.center + toward * reach, toward.perpendicular())
}

// Where a line meets the arc's circle, given the line's nearest point to the center.
fn chord_ends(arc: Arc, foot: Point, direction: Point) -> List<Point> {
  offset = distance(foot, arc.center)
  if offset > arc.radius + tolerance { return [] }
  if offset > arc.radius - tolerance { return [foot] }
  half = direction * (arc.radius * arc.radius - offset * offset).sqrt()
  [foot - half, foot + half]
}

pub fn polygon(corners: [Point]) -> List<Curve> {
  List.filled_by(corners.size, i => segment(corners[i], corners[(i + 1) % corners.size]))
}
