// The teacher's page, which shows each figure's strokes and its odd junctions.
import markup
import math { tau }
import vectors { vec2 }
import ./brush { Arrow, Brushwork, Pass, brushworks, dot_radius, stroke_width }
import ./figure { Figure }
import ./geometry { Curve, Point, polar, polygon }
import ./handout { Handout }
import ./page { Wording }
import ./puzzle { Puzzle }
import ./svg { Font, coordinates, number }

const wording = Wording {
  title: "How few brush strokes? The key",
  introduction: [
    "Each color is one stroke. Start at its dot and follow the arrows, over and under the other lines.",
    "A yellow ring marks each odd junction, and the number beside it counts the lines that meet there.",
    "Other routes work too, but none takes fewer strokes.",
  ],
  conclusion: [
    "Each time that a stroke passes through a junction, it uses two lines: one in and one out. So at an odd",
    "junction one line is left over, and a stroke must start or stop there. A stroke has only two ends, so a figure",
    "needs half as many strokes as it has odd junctions. With none, one stroke does it, and ends where it began.",
  ],
}

// There's one for each stroke of the hardest figure. Color-blind readers can tell these apart.
const colors: List<Text> = ["#0072b2", "#d55e00", "#009e73", "#882255", "#56b4e9", "#000000"]

const ring_radius = 2.9
const ring_edge = 0.3
const ring_reach = ring_radius + ring_edge / 2.0
const ring_fill = "#fff0a0"

// A count takes the first of these font sizes that leaves `count_margin` of blank paper around it.
const count_sizes: List<F64> = [3.0, 2.6, 2.2, 1.8]
const count_margin = 0.1

// How far a digit reaches from its middle, sideways and up or down, as parts of its font size.
const digit_reach = vec2(0.28, 0.36)

pub fn draw(handout: Handout) -> Text {
  page.lay_out(handout, wording, picture, puzzle => puzzle.answer())
}

fn picture(puzzle: Puzzle) -> Html {
  figure = puzzle.figure
  rings = figure.network.odd_points().map(point => ring(figure.points[point]))
  works = brushworks(figure, puzzle.strokes)
  var lines = List<Html>(), bridges = List<Html>(), marks = List<Html>()
  for i, work in works {
    lines.push(line("stroke", work.path, colors[i]))
    bridges += work.passes.map(pass => bridge(figure, pass, colors[i]))
    marks.push(dot_and_arrows(work, colors[i]))
  }

  """
    {rings}<path class="figure" d="{svg.outline(figure.curves)}" fill="none" stroke="#bbb" stroke-width="0.2"/>
    {lines}{bridges}{marks}{counts(figure, works)}
    """
}

fn ring(center: Point) -> Html {
  """
    <circle class="odd" cx="{number(center.x)}" cy="{number(center.y)}" r="{number(ring_radius)}" fill="{ring_fill}" stroke="#d9a400" stroke-width="{number(ring_edge)}"/>

    """
}

fn line(class: Str, path: Str, color: Str) -> Html {
  """
    <path class="{class}" d="{path}" fill="none" stroke="{color}" stroke-width="{number(stroke_width)}"/>

    """
}

// Draws a pass again on a clear margin, so that passes go over and under each other and don't
// merge.
fn bridge(figure: Figure, pass: Pass, color: Str) -> Html {
  ground = if figure.network.is_odd(pass.junction) { ring_fill } else { "#fff" }
  """
    <path d="{pass.path}" fill="none" stroke="{ground}" stroke-width="1.3" stroke-linecap="butt"/>
    {line("bridge", pass.path, color)}
    """
}

fn dot_and_arrows(work: Brushwork, color: Str) -> Html {
  """
    <circle class="start" cx="{number(work.start.x)}" cy="{number(work.start.y)}" r="{number(dot_radius)}" fill="{color}"/>
    <path class="arrows" d="{work.arrows.map(arrowhead).join("")}" fill="{color}"/>

    """
}

fn arrowhead(arrow: Arrow) -> Text {
  [tip, left, right] = arrow.corners()
  "M{coordinates(tip)}L{coordinates(left)}L{coordinates(right)}Z"
}

// Ink that a count has to keep off: a line with its width, or a disc.
type Blot = band(curve: Curve, width: F64) | disc(center: Point, radius: F64)

// Where a count is written, and how large.
data Spot { middle: Point, font_size: F64 }

// This is larger than the digit, so that two counts can't read as one number.
fn Spot.blot(self) -> Blot { :disc(@middle, 0.7 * @font_size) }

// The blank paper between the count and the nearest ink. It's negative if they overlap.
fn Spot.room(self, ink: [Blot]) -> F64 {
  gaps = ink.map(blot => {
    (nearest, reach) = match blot {
      :band(curve, width) => (curve.at(curve.nearest_place(@middle)), width / 2.0)
      :disc(center, radius) => (center, radius)
    }

    toward = nearest - @middle
    toward.length() - reach - @font_size * toward.normalize_or_zero().abs().dot(digit_reach)
  })

  gaps.min_by(gap => gap) else panic("a figure has lines")
}

// What a stroke adds to the figure's lines. A turn cuts its corner, and the marks stand out.
fn blots_of(work: Brushwork) -> List<Blot> {
  edges = work.arrows.flat_map(arrow => polygon(arrow.corners()))
  work.turns.map(chord => Blot.band(chord, stroke_width))
    + edges.map(edge => Blot.band(edge, 0.0))
    + [Blot.disc(work.start, dot_radius)]
}

// Writes the number of lines beside each odd junction.
fn counts(figure: Figure, works: [Brushwork]) -> List<Html> {
  odd = figure.network.odd_points()
  var labels = List<Html>(), ink = works.flat_map(work => blots_of(work))
  ink += figure.curves.map(curve => Blot.band(curve, stroke_width))
  for point in odd {
    other_rings =
      odd.filter(other => other != point).map(other => Blot.disc(figure.points[other], ring_reach))
    spot = spot_for_count(other_rings + copy ink, figure.points[point])
    ink.push(spot.blot())
    baseline = spot.middle + vec2(0.0, digit_reach.y * spot.font_size)
    font = Font { size: spot.font_size, anchor: "middle", weight: "bold" }
    labels.push(svg.text("{figure.network.lines_meeting_at(point)}", baseline, font))
  }

  labels
}

fn spot_for_count(ink: [Blot], junction: Point) -> Spot {
  for font_size in count_sizes {
    spot = clearest_spot(ink, junction, font_size)
    if spot.room(ink) >= count_margin { return spot }
  }

  // A count that touches something is better than no key.
  clearest_spot(ink, junction, count_sizes[count_sizes.size - 1])
}

// Returns the place around a junction's ring that's farthest from the ink.
fn clearest_spot(ink: [Blot], junction: Point, font_size: F64) -> Spot {
  // From here, even a digit's corner stays off its own ring.
  radius = ring_reach + font_size * digit_reach.length()

  // A spot that's farther out than this could run into the next figure's numbers.
  spots = List
    .filled_by(72, i => junction + polar(radius, tau * F64(i) / 72.0))
    .filter(middle => middle.x.abs() <= 29.5)
    .map(middle => Spot { middle, font_size })
  spots.max_by(spot => spot.room(ink)) else panic("a junction is inside its figure's square")
}
