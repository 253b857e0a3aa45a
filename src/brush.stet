// The shape of a stroke in the key. It cuts each corner, so that the eye can follow it through a
// junction where other strokes turn too.
import ./cover { Step, Stroke }
import ./figure { Figure }
import ./geometry { Curve, Point, distance, segment }
import ./puzzle { curve_of }
import ./svg { along, coordinates }

// How far from a point a turn begins. Both are under half of the shortest line.
const junction_turn = 2.9
const corner_turn = 1.6

// A stroke's dot and its last arrow stand back from their junction by at least `min_gap`, and then
// by as many steps as it takes to leave `mark_margin` between them and all other ink.
const min_gap = 0.7
const max_gap = 4.0
const gap_step = 0.1
const mark_margin = 0.15

// A line with less than this between its turns has no room for an arrow. One that also has the
// stroke's dot or its last arrow needs twice as much.
const arrow_room = 3.0

pub const stroke_width = 0.6
const arrow_length = 1.9
const arrow_width = 1.8
pub const dot_radius = 0.95

// Each `path` has SVG path commands. `turns` has chords that follow every turn, at a junction or a
// corner. The last arrow is the stroke's end.
pub data Brushwork {
  start: Point,
  path: Text,
  turns: List<Curve>,
  passes: List<Pass>,
  arrows: List<Arrow>,
}

// The part of a stroke that goes through a junction. `chords` follow its path closely.
pub data Pass { junction: Size, path: Text, chords: List<Curve> }

// `base` is the middle of the arrowhead's back edge.
pub data Arrow { base: Point, heading: Point }

// The tip comes first.
pub fn Arrow.corners(self) -> [Point; 3] {
  side = @heading.perpendicular() * (arrow_width / 2.0)
  [@base + @heading * arrow_length, @base + side, @base - side]
}

// How far a stroke's dot and its last arrow stand back.
data Gaps { start: F64 = min_gap, end: F64 = min_gap }

// On a short line, moving a mark also moves the turn at the other end, which may crowd another
// mark. So all of a figure's strokes are drawn again, until no mark has to move.
pub fn brushworks(figure: Figure, strokes: [Stroke]) -> List<Brushwork> {
  var gaps = List.filled(strokes.size, Gaps {})
  loop {
    works = List.filled_by(strokes.size, i => Brushwork.of(figure, strokes[i], gaps[i]))
    var has_moved = false
    for i, stroke in strokes {
      if gaps[i].start < max_gap and is_dot_crowded(figure, stroke, works[i], works) {
        gaps[i].start += gap_step
        has_moved = true
      }

      if gaps[i].end < max_gap and is_end_crowded(figure, stroke, works[i], works) {
        gaps[i].end += gap_step
        has_moved = true
      }
    }

    if not has_moved { return works }
  }
}

fn is_dot_crowded(figure: Figure, stroke: Stroke, work: Brushwork, works: [Brushwork]) -> Bool {
  room = dot_radius + mark_margin + stroke_width / 2.0
  ink_beside(figure, stroke.steps[0], works).any(curve => curve.distance_to(work.start) < room)
}

// A stroke that ends where it began has to keep clear of its own dot too.
fn is_end_crowded(figure: Figure, stroke: Stroke, work: Brushwork, works: [Brushwork]) -> Bool {
  [tip, left, right] = work.arrows[work.arrows.size - 1].corners()
  edge = segment(tip, left).samples(0.3) + segment(tip, right).samples(0.3)
  ink = ink_beside(figure, stroke.steps[stroke.steps.size - 1].reversed(), works)
  edge.any(point => {
    distance(point, work.start) < dot_radius + mark_margin
      or ink.any(curve => curve.distance_to(point) < mark_margin + stroke_width / 2.0)
  })
}

// The other lines at the junction that a step leaves, and the passes through it.
fn ink_beside(figure: Figure, leaving: Step, works: [Brushwork]) -> List<Curve> {
  junction = leaving.start(figure.network)
  var ink = List<Curve>()
  for index, line in figure.network.lines {
    if index != leaving.line and line.ends_at(junction) > 0 { ink.push(figure.curves[index]) }
  }

  for work in works {
    for pass in work.passes {
      if pass.junction == junction { ink.extend(pass.chords) }
    }
  }

  ink
}

fn Brushwork.of(figure: Figure, stroke: Stroke, gaps: Gaps) -> Brushwork {
  runs = runs_between_turns(figure, stroke, gaps)
  var path = "M{coordinates(runs[0].at(0.0))}"
  var turns = List<Curve>(), passes = List<Pass>(), arrows = List<Arrow>()
  for i, run in runs {
    if i > 0 {
      bend = turn(runs[i - 1], run)
      path.add(bend.command())
      turns += bend.chords()
      point = stroke.steps[i].start(figure.network)
      if figure.is_junction(point) {
        alone = "M{coordinates(bend.leave)}{bend.command()}"
        passes.push(Pass { junction: point, path: alone, chords: bend.chords() })
      }
    }

    path.add(along(run))

    is_last = i == runs.size - 1
    if run.length() >= if i == 0 or is_last { 2.0 * arrow_room } else { arrow_room } {
      heading = run.heading(0.5)
      arrows.push(Arrow { base: run.at(0.5) - heading * (arrow_length / 2.0), heading })
    }

    if is_last {
      arrows.push(Arrow { base: run.at(1.0), heading: run.heading(1.0) })
    }
  }

  Brushwork { start: runs[0].at(0.0), path, turns, passes, arrows }
}

// The stroke's curves, each shortened at both ends.
fn runs_between_turns(figure: Figure, stroke: Stroke, gaps: Gaps) -> List<Curve> {
  var runs = List<Curve>()
  for i, step in stroke.steps {
    back = step.reversed()
    before = if i == 0 { gaps.start + dot_radius } else { turn_size(figure, step) }
    is_last = i == stroke.steps.size - 1
    after = if is_last { gaps.end + arrow_length } else { turn_size(figure, back) }

    // On a very short line, both ends have to make do with less.
    curve = curve_of(figure, step)
    length = max(curve.length(), before + after + 0.2)
    runs.push(curve.part(before / length, 1.0 - after / length))
  }

  runs
}

fn turn_size(figure: Figure, leaving: Step) -> F64 {
  if figure.is_junction(leaving.start(figure.network)) { junction_turn } else { corner_turn }
}

// A Bézier curve, whose control points are `first` and `second`.
data Bend { leave: Point, first: Point, second: Point, join: Point }

fn Bend.command(self) -> Text {
  "C{coordinates(@first)} {coordinates(@second)} {coordinates(@join)}"
}

fn Bend.at(self, place: F64) -> Point {
  middle = @first.mix(@second, place)
  early = @leave.mix(@first, place).mix(middle, place)
  late = middle.mix(@second.mix(@join, place), place)
  early.mix(late, place)
}

fn Bend.chords(self) -> List<Curve> {
  List.filled_by(8, i => segment(@at(F64(i) / 8.0), @at(F64(i + 1) / 8.0)))
}

// Leaves one run and joins the next without a kink.
fn turn(from: Curve, to: Curve) -> Bend {
  leave = from.at(1.0)
  join = to.at(0.0)

  // This handle makes it close to an arc of a circle, however sharp the turn is.
  half_turn_cosine = (from.heading(1.0) + to.heading(0.0)).length() / 2.0
  handle = (join - leave).length() / (1.5 * (1.0 + half_turn_cosine))
  first = leave + from.heading(1.0) * handle
  second = join - to.heading(0.0) * handle
  Bend { leave, first, second, join }
}
