// Searches every angle and shift for a way to lay one figure on another.
import math { tau }
import vectors { vec2 }
import ./figure { Figure }
import ./geometry { Point, distance, polar }
import ./overlay { Frame, Held, ink_reach, senses }

// The search finds any copy that has no point farther out than this. It's less than `ink_reach`,
// so that ranges needn't be split forever.
const copy_reach = 0.3

// If no point moves by over `copy_reach`, the center of the outline moves by at most 4/π of that.
// The rest allows for sampling.
const max_center_shift = 0.45

// The ways to hold a figure that are within `turn` of a frame's angle, and within `shift` of its
// center both across and down.
data FrameRange { frame: Frame, turn: F64, shift: F64 }

// It's true if the figures can be held within `copy_reach` of each other, and false if they can't
// be held within `ink_reach`. Ranges are split until they're ruled out, or too small to matter.
pub fn fit_at_any_angle(one: Figure, other: Figure) -> Bool {
  points = fine_samples(one)
  center = center_of_outline(points)
  held = Held { figure: one, frame: Frame { center, angle: 0.0, sense: 1.0 } }
  farthest = points.map(point => distance(point, center)).max() else panic("no points")
  radius = farthest + ink_reach  // There's ink between the samples.
  other_center = center_of_outline(fine_samples(other))
  var ranges: List<FrameRange> = senses.map(sense => FrameRange {
    frame: Frame { center: other_center, angle: 0.0, sense },
    turn: tau / 2.0,
    shift: max_center_shift,
  })

  while ranges.pop() is some(range) {
    // If a frame in the range is within `copy_reach`, then its middle one is within `reach`.
    reach = max(ink_reach, copy_reach + range.turn * radius + range.shift * 2.0.sqrt())
    middle = Held { figure: other, frame: range.frame }
    if not held.coincides_with(middle, reach, spacing: reach) { continue }
    if reach == ink_reach { return true }
    ranges += if range.turn * radius > range.shift { range.by_turn() } else { range.by_shift() }
  }

  false
}

fn FrameRange.by_turn(self) -> List<FrameRange> {
  turn = @turn / 2.0
  [-turn, turn].map(step => {
    FrameRange { ..self, frame: Frame { ..@frame, angle: @frame.angle + step }, turn }
  })
}

fn FrameRange.by_shift(self) -> List<FrameRange> {
  shift = @shift / 2.0
  [vec2(-1.0, -1.0), vec2(-1.0, 1.0), vec2(1.0, -1.0), vec2(1.0, 1.0)].map(step => {
    FrameRange { ..self, frame: Frame { ..@frame, center: @frame.center + step * shift }, shift }
  })
}

fn fine_samples(figure: Figure) -> List<Point> {
  figure.curves.flat_map(curve => curve.samples(ink_reach))
}

// The middle of the box around the points, averaged over the ways to turn that box. This is known
// as their Steiner point.
fn center_of_outline(points: [Point]) -> Point {
  directions = 180
  var total = vec2(0.0, 0.0)
  for step in 0..directions {
    direction = polar(1.0, tau * F64(step) / F64(directions))
    total += direction * (points.map(point => point.dot(direction)).max() else panic("no points"))
  }

  total * 2.0 / F64(directions)
}
