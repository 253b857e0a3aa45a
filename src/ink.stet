// Finds the lines that a reader sees, however they were split, ordered or repeated.
import ./geometry { Arc, Curve, Point, Segment, distance, segment, tolerance }

// The parts of one line differ from it by far less than this.
const rounding = 1e-9

// A part this long strays by more than `rounding` from any other line that it meets at a corner.
const tiny_length = 0.01

// Returns each stretch of ink once, as long as it goes on, and in an order that depends only on
// where it is. Arcs have to run clockwise, and mustn't overlap unless they're whole circles.
pub fn merged(curves: [Curve]) -> List<Curve> {
  // Exact parts are joined first, so that they don't go to a line that's only near.
  merged_within(merged_within(with_tiny_parts_joined(curves), rounding), tolerance)
}

// A tiny part at a corner is nearly in line with both sides, and would move the corner if it went
// to the wrong one. So the reach grows slowly, and each goes to the side that it fits best.
fn with_tiny_parts_joined(curves: [Curve]) -> List<Curve> {
  var parts = curves.filter(curve => curve.length() < tiny_length)
  if parts.is_empty() { return curves }
  var lines = curves.filter(curve => not curve.length() < tiny_length)
  for power in reverse 0..10 {
    for edit line in lines { line = grown(line, edit parts, tolerance / 10.0.powi(power)) }
  }

  lines + parts
}

// Lines grow from their longest parts, since a short part's direction is less exact.
fn merged_within(curves: [Curve], reach: F64) -> List<Curve> {
  var parts = curves.sorted_by(curve => curve.length()), lines = List<Curve>()
  while parts.pop() is some(longest) {
    lines.push(from_the_left(grown(longest, edit parts, reach)))
  }

  lines.sorted_by(line => (sort_key(line.at(0.0)), sort_key(line.at(0.5))))
}

// Takes every part that continues a line or lies along it, and returns the line that they make.
fn grown(start: Curve, edit parts: List<Curve>, reach: F64) -> Curve {
  var line = start
  while parts.find_last_where(part => joined(line, part, reach) is not none) is some(index) {
    line = joined(line, parts.remove(index), reach) else panic("that part was found to join")
  }

  line
}

fn joined(line: Curve, part: Curve, reach: F64) -> Curve? {
  match (line, part) {
    (:segment(one), :segment(other)) => joined_segments(one, other, reach)
    (:arc(one), :arc(other)) => {
      if distance(one.center, other.center) + (one.radius - other.radius).abs() > reach {
        return none
      }

      if line.is_circle() { return line }
      sweep = one.sweep + other.sweep
      if distance(line.at(1.0), part.at(0.0)) <= reach { return :arc(Arc { ..one, sweep }) }
      if distance(part.at(1.0), line.at(0.0)) <= reach { return :arc(Arc { ..other, sweep }) }
      none
    }
    else => none
  }
}

fn joined_segments(line: Segment, part: Segment, reach: F64) -> Curve? {
  direction = try (line.to - line.from).normalize()
  if [part.from, part.to].any(end => direction.cross(end - line.from).abs() > reach) { return none }
  is_forward = direction.dot(part.to - part.from) >= 0.0
  (first, last) = if is_forward { (part.from, part.to) } else { (part.to, part.from) }
  if direction.dot(first - line.to) > reach or direction.dot(line.from - last) > reach {
    return none
  }

  segment(
    if direction.dot(first - line.from) < 0.0 { first } else { line.from },
    if direction.dot(last - line.to) > 0.0 { last } else { line.to },
  )
}

fn from_the_left(curve: Curve) -> Curve {
  :segment(line) = curve else return curve
  if sort_key(line.to) < sort_key(line.from) { segment(line.to, line.from) } else { curve }
}

// Orders points from left to right, and then downward, without rounding errors breaking ties.
pub fn sort_key(point: Point) -> (F64, F64) {
  (point.x.round_to(4) + 0.0, point.y.round_to(4) + 0.0)  // Adding 0 turns -0 into 0.
}
