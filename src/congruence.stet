// Says whether two figures are the same to a reader, however each is placed and cut into lines.
import math { tau }
import vectors { vec2 }
import ./figure { Figure }
import ./geometry { Point, angle_of, distance, polar }

// Half the width of a printed line. Some designs differ by less, which nobody can see.
const ink_reach = 0.35

// A line that one figure lacks is at least 6 mm long, so it can't hide between the samples.
const sample_spacing = 2.0

// `is_same_in_square` finds any copy that has no point farther out than this.
const copy_reach = 0.3

// Whether each figure's lines would lie on the other's ink, once it's moved, turned or mirrored. It
// can miss an inexact copy, but it decides which of a seed's rows are replaced, so it can't change.
pub fn is_same_figure(one: Figure, other: Figure) -> Bool {
  if one.odd_count() != other.odd_count() { return false }

  // If they're the same, their centers match, and so does some point of each. Every point is tried,
  // since one that doesn't show may have no match.
  center = center_of_ink(one)
  other_center = center_of_ink(other)
  for point in one.points {
    for other_point in other.points {
      if (distance(point, center) - distance(other_point, other_center)).abs() > ink_reach {
        continue
      }

      frame = Frame { center, angle: angle_of(point - center), sense: 1.0 }
      for sense in [1.0, -1.0] {
        other_frame = Frame {
          center: other_center,
          angle: angle_of(other_point - other_center),
          sense,
        }

        if lies_on(one, frame, other, other_frame) and lies_on(other, other_frame, one, frame) {
          return true
        }
      }
    }
  }

  false
}

// The same, for figures that are each placed in a square around (0, 0). A teacher's may differ by
// just under `ink_reach`, and matching a point of each would then hold them slightly askew. So they
// are also compared as they stand, in each of the eight ways that one square fits on the other, and
// last by a search of every angle.
pub fn is_same_in_square(one: Figure, other: Figure) -> Bool {
  frame = Frame { center: vec2(0.0, 0.0), angle: 0.0, sense: 1.0 }
  for quarters in 0..4 {
    for sense in [1.0, -1.0] {
      other_frame = Frame { ..frame, angle: tau * F64(quarters) / 4.0, sense }
      if lies_on(one, frame, other, other_frame) and lies_on(other, other_frame, one, frame) {
        return true
      }
    }
  }

  is_same_figure(one, other) or is_copy_at_any_angle(one, other)
}

// The ways to hold a figure that are within `turn` of a frame's angle, and within `shift` of its
// center both across and down.
data FrameRange { frame: Frame, turn: F64, shift: F64 }

// It's true if the figures can be held within `copy_reach` of each other, and false if they can't
// be held within `ink_reach`. Ranges are split until they're ruled out, or too small to matter.
fn is_copy_at_any_angle(one: Figure, other: Figure) -> Bool {
  if one.odd_count() != other.odd_count() { return false }
  points = fine_samples(one)
  frame = Frame { center: center_of_outline(points), angle: 0.0, sense: 1.0 }
  farthest = points.map(point => distance(point, frame.center)).max() else panic("no points")
  radius = farthest + ink_reach  // There's ink between the samples.
  other_center = center_of_outline(fine_samples(other))
  var ranges: List<FrameRange> = [1.0, -1.0].map(sense => FrameRange {
    frame: Frame { center: other_center, angle: 0.0, sense },
    turn: tau / 2.0,
    shift: max_center_shift,
  })

  while ranges.pop() is some(range) {
    // If a frame in the range is within `copy_reach`, then its middle one is within `reach`.
    reach = max(ink_reach, copy_reach + range.turn * radius + range.shift * 2.0.sqrt())
    is_near = lies_on(one, frame, other, range.frame, reach, spacing: reach)
      and lies_on(other, range.frame, one, frame, reach, spacing: reach)
    if not is_near { continue }
    if reach == ink_reach { return true }
    ranges += if range.turn * radius > range.shift { range.by_turn() } else { range.by_shift() }
  }

  false
}

fn FrameRange.by_turn(self) -> List<FrameRange> {
  turn = @turn / 2.0
  [-turn, turn].map(step => {
    FrameRange { ..self, frame: Frame { ..@frame, angle: @frame.angle + step }, turn }
  })
}

fn FrameRange.by_shift(self) -> List<FrameRange> {
  shift = @shift / 2.0
  [vec2(-1.0, -1.0), vec2(-1.0, 1.0), vec2(1.0, -1.0), vec2(1.0, 1.0)].map(step => {
    FrameRange { ..self, frame: Frame { ..@frame, center: @frame.center + step * shift }, shift }
  })
}

fn fine_samples(figure: Figure) -> List<Point> {
  figure.curves.flat_map(curve => curve.samples(ink_reach))
}

// If no point moves by over `copy_reach`, the center of the outline moves by at most 4/π of that.
// The rest allows for sampling.
const max_center_shift = 0.45

// The middle of the box around the points, averaged over the ways to turn that box. This is known
// as their Steiner point.
fn center_of_outline(points: [Point]) -> Point {
  directions = 180
  var total = vec2(0.0, 0.0)
  for step in 0..directions {
    direction = polar(1.0, tau * F64(step) / F64(directions))
    total += direction * (points.map(point => point.dot(direction)).max() else panic("no points"))
  }

  total * 2.0 / F64(directions)
}

// A way to hold a figure. Its angles are measured around `center` from `angle`, clockwise if
// `sense` is 1, and the other way if it's -1.
data Frame { center: Point, angle: F64, sense: F64 }

fn lies_on(
  one: Figure,
  frame: Frame,
  other: Figure,
  other_frame: Frame,
  reach: F64 = ink_reach,
  spacing: F64 = sample_spacing,
) -> Bool {
  one.curves.all(curve => curve.samples(spacing).all(sample => {
    turn = (angle_of(sample - frame.center) - frame.angle) * frame.sense * other_frame.sense
    moved = other_frame.center + polar(distance(sample, frame.center), other_frame.angle + turn)
    other.curves.any(each => each.distance_to(moved) <= reach)
  }))
}

fn center_of_ink(figure: Figure) -> Point {
  var total = vec2(0.0, 0.0), length = 0.0
  for curve in figure.curves {
    total += curve.center_of_ink() * curve.length()
    length += curve.length()
  }

  total / length
}
