// Says whether two figures are the same to a reader, however each is placed and cut into lines.
import math { tau }
import vectors { vec2 }
import ./figure { Figure }
import ./geometry { Point, angle_of, distance, polar }

// Half the width of a printed line. Some designs differ by less, which nobody can see.
const ink_reach = 0.35

// A line that one figure lacks is at least 6 mm long, so it can't hide between the samples.
const sample_spacing = 2.0

// Whether each figure's lines would lie on the other's ink, once it's moved, turned or mirrored.
pub fn is_same_figure(one: Figure, other: Figure) -> Bool {
  if one.odd_count() != other.odd_count() { return false }

  // If they're the same, their centers match, and so does some point of each. Every point is tried,
  // since one that doesn't show may have no match.
  center = center_of_ink(one)
  other_center = center_of_ink(other)
  for point in one.points {
    for other_point in other.points {
      if (distance(point, center) - distance(other_point, other_center)).abs() > ink_reach {
        continue
      }

      frame = Frame { center, angle: angle_of(point - center), sense: 1.0 }
      for sense in [1.0, -1.0] {
        other_frame = Frame {
          center: other_center,
          angle: angle_of(other_point - other_center),
          sense,
        }

        if lies_on(one, frame, other, other_frame) and lies_on(other, other_frame, one, frame) {
          return true
        }
      }
    }
  }

  false
}

// The same, for figures that are each placed in a square around (0, 0). A teacher's may differ by
// just under `ink_reach`, and matching a point of each would then hold them slightly askew. So they
// are also compared as they stand, in each of the eight ways that one square fits on the other.
pub fn is_same_in_square(one: Figure, other: Figure) -> Bool {
  frame = Frame { center: vec2(0.0, 0.0), angle: 0.0, sense: 1.0 }
  for quarters in 0..4 {
    for sense in [1.0, -1.0] {
      other_frame = Frame { ..frame, angle: tau * F64(quarters) / 4.0, sense }
      if lies_on(one, frame, other, other_frame) and lies_on(other, other_frame, one, frame) {
        return true
      }
    }
  }

  is_same_figure(one, other)
}

// A way to hold a figure. Its angles are measured around `center` from `angle`, clockwise if
// `sense` is 1, and the other way if it's -1.
data Frame { center: Point, angle: F64, sense: F64 }

fn lies_on(one: Figure, frame: Frame, other: Figure, other_frame: Frame) -> Bool {
  one.curves.all(curve => curve.samples(sample_spacing).all(sample => {
    turn = (angle_of(sample - frame.center) - frame.angle) * frame.sense * other_frame.sense
    moved = other_frame.center + polar(distance(sample, frame.center), other_frame.angle + turn)
    other.curves.any(each => each.distance_to(moved) <= ink_reach)
  }))
}

fn center_of_ink(figure: Figure) -> Point {
  var total = vec2(0.0, 0.0), length = 0.0
  for curve in figure.curves {
    total += curve.center_of_ink() * curve.length()
    length += curve.length()
  }

  total / length
}
