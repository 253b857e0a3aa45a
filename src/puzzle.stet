// A figure together with its answer.
import ./cover { Step, Stroke, covers }
import ./figure { Figure }
import ./geometry { Curve }
import ./tracing { find_strokes }

pub type Puzzle { pub readonly figure: Figure, pub readonly strokes: List<Stroke> }
  // The strokes go over every line exactly once.
  claim covers(@figure.network, @strokes)
  // Nobody can do that in fewer.
  claim every other: List<Stroke> {
    if covers(@figure.network, other) { @strokes.size <= other.size }
  }
  // The rule that the key teaches gives the same number.
  claim if not @figure.curves.is_empty() {
    @strokes.size == max(1, @figure.network.odd_points().size / 2)
  }

pub fn Puzzle.solve(take figure: Figure) -> Puzzle {
  claim identical(result.figure, old figure)

  strokes = find_strokes(figure.network, (one, other) => bend(figure, one, other))
  Puzzle { figure, strokes }
}

pub fn Puzzle.answer(self) -> Text {
  "{@strokes.size.with_noun("stroke", "strokes")}, {@figure.odd_count()} odd junctions"
}

// The curve that the pencil follows, in the direction that it goes.
pub fn curve_of(figure: Figure, step: Step) -> Curve {
  curve = figure.curves[step.line]
  if step.is_reversed { curve.part(1.0, 0.0) } else { curve }
}

// This runs from -1 for going straight on, to 1 for turning right back.
fn bend(figure: Figure, one: Step, other: Step) -> F64 {
  curve_of(figure, one).heading(0.0).dot(curve_of(figure, other).heading(0.0))
}
