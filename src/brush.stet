// The shape of a stroke in the key. It cuts each corner, so that the eye can follow it through a
// junction where other strokes turn too.
import ./cover { Step, Stroke }
import ./figure { Figure }
import ./geometry { Curve, Point }
import ./puzzle { curve_of }
import ./svg { along, coordinates }

// How far from a point a turn begins. Both are under half of the shortest line.
const junction_turn = 2.9
const corner_turn = 1.6

// A stroke's dot and its last arrow stand back from the junction, to keep clear of any stroke that
// passes through. They need more room when other lines lie close on either side.
const open_end_gap = 0.7
const narrow_end_gap = 1.9

// A line with less than this between its turns has no room for an arrow. One that also has the
// stroke's dot or its last arrow needs twice as much.
const arrow_room = 3.0

pub const arrow_length = 1.9
pub const dot_radius = 0.95

// Each `path` has SVG path commands. The last arrow is the stroke's end.
pub data Brushwork { start: Point, path: Text, passes: List<Pass>, arrows: List<Arrow> }

// The part of a stroke that goes through a junction.
pub data Pass { junction: Size, path: Text }

// `base` is the middle of the arrowhead's back edge.
pub data Arrow { base: Point, heading: Point }

pub fn Brushwork.of(figure: Figure, stroke: Stroke) -> Brushwork {
  runs = runs_between_turns(figure, stroke)
  var path = "M{coordinates(runs[0].at(0.0))}", passes = List<Pass>(), arrows = List<Arrow>()
  for i, run in runs {
    if i > 0 {
      bend = turn(runs[i - 1], run)
      path.add(bend)
      point = stroke.steps[i].start(figure.network)
      if figure.is_junction(point) {
        passes.push(Pass { junction: point, path: "M{coordinates(runs[i - 1].at(1.0))}{bend}" })
      }
    }

    path.add(along(run))

    is_last = i == runs.size - 1
    if run.length() >= if i == 0 or is_last { 2.0 * arrow_room } else { arrow_room } {
      heading = run.heading(0.5)
      arrows.push(Arrow { base: run.at(0.5) - heading * (arrow_length / 2.0), heading })
    }

    if is_last {
      arrows.push(Arrow { base: run.at(1.0), heading: run.heading(1.0) })
    }
  }

  Brushwork { start: runs[0].at(0.0), path, passes, arrows }
}

// The stroke's curves, each shortened at both ends.
fn runs_between_turns(figure: Figure, stroke: Stroke) -> List<Curve> {
  var runs = List<Curve>()
  for i, step in stroke.steps {
    back = step.reversed()
    before = if i == 0 { end_gap(figure, step) + dot_radius } else { turn_size(figure, step) }
    is_last = i == stroke.steps.size - 1
    after = if is_last { end_gap(figure, back) + arrow_length } else { turn_size(figure, back) }

    // On a very short line, both ends have to make do with less.
    curve = curve_of(figure, step)
    length = max(curve.length(), before + after + 0.2)
    runs.push(curve.part(before / length, 1.0 - after / length))
  }

  runs
}

fn turn_size(figure: Figure, leaving: Step) -> F64 {
  if figure.is_junction(leaving.start(figure.network)) { junction_turn } else { corner_turn }
}

fn end_gap(figure: Figure, leaving: Step) -> F64 {
  curve = curve_of(figure, leaving)
  probe = curve.at(junction_turn / curve.length())

  // The step's own line is one of those that are near.
  near_lines = figure.curves.count(other => other.distance_to(probe) < 0.9 * junction_turn)
  if near_lines > 2 { narrow_end_gap } else { open_end_gap }
}

// A Bézier curve that leaves one run and joins the next without a kink.
fn turn(from: Curve, to: Curve) -> Text {
  leave = from.at(1.0)
  join = to.at(0.0)

  // This handle makes it close to an arc of a circle, however sharp the turn is.
  half_turn_cosine = (from.heading(1.0) + to.heading(0.0)).length() / 2.0
  handle = (join - leave).length() / (1.5 * (1.0 + half_turn_cosine))
  first = leave + from.heading(1.0) * handle
  second = join - to.heading(0.0) * handle
  "C{coordinates(first)} {coordinates(second)} {coordinates(join)}"
}
