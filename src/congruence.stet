// Says whether two figures are the same to a reader, however each is placed and cut into lines.
// They are if some way of laying one on the other makes them coincide, and the two kinds of sheet
// differ in which ways they try.
import math { tau }
import vectors { vec2 }
import ./copy_search { fit_at_any_angle }
import ./figure { Figure }
import ./geometry { Point, distance }
import ./overlay { Frame, Held, ink_reach, senses }

// This can miss an inexact copy. But it decides which of a seed's rows are replaced, so neither it
// nor what it calls can change its answers.
pub fn is_same_on_seed_sheet(one: Figure, other: Figure) -> Bool {
  one.odd_count() == other.odd_count() and fit_point_on_point(one, other)
}

// This is for the teacher's sheets, filled or not. The search alone finds every copy that's up to
// 0.3 mm out, but misses some from there to `ink_reach`. The two quick tries before it catch some
// of those, such as a box that's 0.68 mm taller, and a ring whose radius is 0.34 mm more.
pub fn is_same_on_own_sheet(one: Figure, other: Figure) -> Bool {
  if fit_square_on_square(one, other) { return true }
  one.odd_count() == other.odd_count()
    and (fit_point_on_point(one, other) or fit_at_any_angle(one, other))
}

// Tries the figures as they stand around (0, 0), in the eight ways that one square fits on another.
// Matching a point of each can hold an inexact copy slightly askew.
fn fit_square_on_square(one: Figure, other: Figure) -> Bool {
  upright = Frame { center: vec2(0.0, 0.0), angle: 0.0, sense: 1.0 }
  held = Held { figure: one, frame: upright }
  for quarters in 0..4 {
    for sense in senses {
      frame = Frame { ..upright, angle: tau * F64(quarters) / 4.0, sense }
      if held.coincides_with(Held { figure: other, frame }) { return true }
    }
  }

  false
}

// If the figures are the same, their centers match, and so does some point of each. Every point is
// tried, since one that doesn't show may have no match.
fn fit_point_on_point(one: Figure, other: Figure) -> Bool {
  center = center_of_ink(one)
  other_center = center_of_ink(other)
  for point in one.points {
    for other_point in other.points {
      if (distance(point, center) - distance(other_point, other_center)).abs() > ink_reach {
        continue
      }

      held = Held { figure: one, frame: Frame.toward(point, center, 1.0) }
      for sense in senses {
        frame = Frame.toward(other_point, other_center, sense)
        if held.coincides_with(Held { figure: other, frame }) { return true }
      }
    }
  }

  false
}

fn center_of_ink(figure: Figure) -> Point {
  var total = vec2(0.0, 0.0), length = 0.0
  for curve in figure.curves {
    total += curve.center_of_ink() * curve.length()
    length += curve.length()
  }

  total / length
}
