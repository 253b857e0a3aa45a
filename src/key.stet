// The teacher's page, which shows each figure's strokes and its odd junctions.
import markup
import math { tau }
import vectors { vec2 }
import ./brush { Arrow, Brushwork, Pass, brushworks, dot_radius, stroke_width }
import ./figure { Figure }
import ./geometry { Curve, Point, distance, polar }
import ./page { Wording }
import ./puzzle { Puzzle }
import ./sheet { Sheet }
import ./svg { Font, coordinates, number }

const wording = Wording {
  title: "How few brush strokes? The key",
  introduction: [
    "Each color is one stroke. Start at its dot and follow the arrows, over and under the other lines.",
    "A yellow ring marks each odd junction, and the number beside it counts the lines that meet there.",
    "Other routes work too, but none takes fewer strokes.",
  ],
  conclusion: [
    "Each time that a stroke passes through a junction, it uses two lines: one in and one out. So at an odd",
    "junction one line is left over, and a stroke must start or stop there. A stroke has only two ends, so a figure",
    "needs half as many strokes as it has odd junctions. With none, one stroke does it, and ends where it began.",
  ],
}

// There's one for each stroke of the hardest figure. Color-blind readers can tell these apart.
const colors: List<Text> = ["#0072b2", "#d55e00", "#009e73", "#882255"]

const ring_radius = 2.9
const ring_fill = "#fff0a0"
const count_font = Font { size: 3.0, anchor: "middle", weight: "bold" }

// How far a digit reaches from its middle, sideways and up or down.
const digit_reach = vec2(0.8, 1.1)

pub fn draw(sheet: Sheet) -> Text {
  page.lay_out(sheet, wording, picture, puzzle => puzzle.answer())
}

fn picture(puzzle: Puzzle) -> Html {
  figure = puzzle.figure
  rings = figure.network.odd_points().map(point => ring(figure.points[point]))
  works = brushworks(figure, puzzle.strokes)
  var lines = List<Html>(), bridges = List<Html>(), marks = List<Html>()
  for i, work in works {
    lines.push(line("stroke", work.path, colors[i]))
    bridges += work.passes.map(pass => bridge(figure, pass, colors[i]))
    marks.push(dot_and_arrows(work, colors[i]))
  }

  """
    {rings}<path class="figure" d="{svg.outline(figure.curves)}" fill="none" stroke="#bbb" stroke-width="0.2"/>
    {lines}{bridges}{marks}{counts(figure, works)}
    """
}

fn ring(center: Point) -> Html {
  """
    <circle class="odd" cx="{number(center.x)}" cy="{number(center.y)}" r="{number(ring_radius)}" fill="{ring_fill}" stroke="#d9a400" stroke-width="0.3"/>

    """
}

fn line(class: Str, path: Str, color: Str) -> Html {
  """
    <path class="{class}" d="{path}" fill="none" stroke="{color}" stroke-width="{number(stroke_width)}"/>

    """
}

// Draws a pass again on a clear margin, so that passes go over and under each other and don't
// merge.
fn bridge(figure: Figure, pass: Pass, color: Str) -> Html {
  ground = if figure.network.is_odd(pass.junction) { ring_fill } else { "#fff" }
  """
    <path d="{pass.path}" fill="none" stroke="{ground}" stroke-width="1.3" stroke-linecap="butt"/>
    {line("bridge", pass.path, color)}
    """
}

fn dot_and_arrows(work: Brushwork, color: Str) -> Html {
  """
    <circle class="start" cx="{number(work.start.x)}" cy="{number(work.start.y)}" r="{number(dot_radius)}" fill="{color}"/>
    <path class="arrows" d="{work.arrows.map(arrowhead).join("")}" fill="{color}"/>

    """
}

fn arrowhead(arrow: Arrow) -> Text {
  [tip, left, right] = arrow.corners()
  "M{coordinates(tip)}L{coordinates(left)}L{coordinates(right)}Z"
}

// Writes the number of lines beside each odd junction.
fn counts(figure: Figure, works: [Brushwork]) -> List<Html> {
  // A pass cuts its corner, so it can reach where the figure has no line.
  ink = figure.curves + works.flat_map(work => work.passes).flat_map(pass => pass.chords)
  odd = figure.network.odd_points()
  var labels = List<Html>(), taken = List<Point>()
  for point in odd {
    other_rings = odd.filter(other => other != point).map(other => figure.points[other])
    spot = clearest_spot(ink, figure.points[point], other_rings, taken)
    taken.push(spot)
    baseline = spot + vec2(0.0, 0.36 * count_font.size)
    labels.push(svg.text("{figure.network.lines_meeting_at(point)}", baseline, count_font))
  }

  labels
}

// Returns the place around a junction's ring that's farthest from ink, rings and other numbers.
fn clearest_spot(ink: [Curve], junction: Point, rings: [Point], numbers: [Point]) -> Point {
  // A spot that's farther out than this could run into the next figure's numbers.
  spots = List
    .filled_by(36, i => junction + polar(ring_radius + 1.5, tau * F64(i) / 36.0))
    .filter(spot => spot.x.abs() <= 29.5)
  best = spots.max_by(spot => {
    gaps = ink.map(curve => room_for_digit(curve, spot))
      + rings.map(center => distance(center, spot) - ring_radius - digit_reach.y)
      + numbers.map(other => distance(other, spot) - count_font.size / 2.0 - digit_reach.y)
    gaps.min_by(gap => gap) else panic("a figure has lines")
  })

  best else panic("a junction is inside its figure's square")
}

fn room_for_digit(curve: Curve, spot: Point) -> F64 {
  toward = curve.at(curve.nearest_place(spot)) - spot
  toward.length() - toward.normalize_or_zero().abs().dot(digit_reach)
}
