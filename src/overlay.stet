// Lays one figure on another, as on tracing paper, and says whether their lines coincide.
import ./figure { Figure }
import ./geometry { Point, angle_of, distance, polar }

// Half the width of a printed line. Some designs differ by less, which nobody can see.
pub const ink_reach = 0.35

// A line that one figure lacks is at least 6 mm long, so it can't hide between the samples.
const sample_spacing = 2.0

// A way to hold a figure. Its angles are measured around `center` from `angle`, clockwise if
// `sense` is 1, and the other way if it's -1.
pub data Frame { center: Point, angle: F64, sense: F64 }

pub fn Frame.toward(point: Point, center: Point, sense: F64) -> Frame {
  Frame { center, angle: angle_of(point - center), sense }
}

// A figure as it is, and mirrored.
pub const senses: List<F64> = [1.0, -1.0]

// Two held figures are laid on each other so that their frames match.
pub data Held { figure: read Figure, frame: Frame }

// Whether each one's lines lie within `reach` of the other's, at samples that are `spacing` apart.
pub fn Held.coincides_with(
  self,
  other: Held,
  reach: F64 = ink_reach,
  spacing: F64 = sample_spacing,
) -> Bool {
  @lies_on(other, reach, spacing) and other.lies_on(self, reach, spacing)
}

fn Held.lies_on(self, other: Held, reach: F64, spacing: F64) -> Bool {
  @figure.curves.all(curve => curve.samples(spacing).all(sample => {
    moved = @frame.carry(sample, other.frame)
    other.figure.curves.any(each => each.distance_to(moved) <= reach)
  }))
}

// Where a point goes when this frame is laid on another.
fn Frame.carry(self, point: Point, onto: Frame) -> Point {
  turn = (angle_of(point - @center) - @angle) * @sense * onto.sense
  onto.center + polar(distance(point, @center), onto.angle + turn)
}
