// Makes up a symmetrical figure, much as one would with a compass and a ruler. Each new shape is
// set on points of the shapes before it, so that lines meet exactly and don't just come close.
import random { Rng }
import vectors { vec2 }
import ./arrangement { arrange }
import ./figure { Figure, figure_width }
import ./geometry { Point, is_same_point }
import ./shapes { Kind, Shape, Symmetry, all_curves, fitted }

// How many shapes are tried on a design before it's given up.
const max_tries = 40

// Four turns with no mirror are left out, since they can look like a swastika.
const symmetries: List<Symmetry> = [
  Symmetry { turns: 1, is_mirrored: true },
  Symmetry { turns: 2, is_mirrored: true },
  Symmetry { turns: 2, is_mirrored: false },
  Symmetry { turns: 3, is_mirrored: true },
  Symmetry { turns: 4, is_mirrored: true },
  Symmetry { turns: 5, is_mirrored: true },
]

// A kind that's listed twice is picked twice as often.
const kinds: List<Kind> = [
  :circle,
  :circle,
  :line,
  :polygon(3),
  :polygon(4),
  :polygon(4),
  :polygon(6),
]

// Returns a figure with this many lines and at least a circle and a polygon, or none if this
// attempt leads nowhere.
pub fn try_design(min_lines: Size, max_lines: Size, edit rng: Rng) -> Figure? {
  claim if result is some(figure) { min_lines <= figure.curves.size <= max_lines }

  symmetry = pick(symmetries, edit rng)
  var design = symmetry.copies(first_shape(symmetry, edit rng))
  var anchors = anchors_of(design)
  for _ in 0..max_tries {
    shape = next_shape(anchors, edit rng) else continue
    grown = design + symmetry.copies(shape)
    figure = Figure.of(all_curves(fitted(grown, figure_width))) catch _ { continue }
    if figure.curves.size > max_lines { continue }
    if figure.curves.size >= min_lines and is_varied(grown) { return figure }
    design = grown
    anchors = anchors_of(design)
  }

  none
}

fn pick<T: Copy>(choices: [T], edit rng: Rng) -> T {
  rng.choice(choices) else panic("there's always a choice")
}

// This is either in the center, or set off so that its copies overlap.
fn first_shape(symmetry: Symmetry, edit rng: Rng) -> Shape {
  up = vec2(0.0, -1.0)
  is_rosette = symmetry.turns >= 3
  is_frame = is_rosette and rng.chance(0.6)
  kind = if is_frame {
    Kind.polygon(symmetry.turns)
  } else {
    pick(kinds.filter(each => each is not :line), edit rng)
  }

  offset = if is_frame { 0.0 } else { pick([0.0, 0.0, 0.5, 0.6, 0.7], edit rng) }
  origin = if is_rosette { up * offset } else { vec2(offset, 0.0) }

  // A square stands on its side or on its corner.
  is_on_side = kind is :polygon(4) and rng.chance(0.6)
  Shape { kind, origin, tip: origin + if is_on_side { vec2(0.75, 0.75) } else { up } }
}

// The junctions and corners, the middles of the lines, and the centers of the shapes.
fn anchors_of(design: [Shape]) -> List<Point> {
  arranged = arrange(all_curves(design))
  arranged.points + arranged.curves.map(curve => curve.at(0.5)) + design.map(shape => shape.origin)
}

fn next_shape(anchors: [Point], edit rng: Rng) -> Shape? {
  kind = pick(kinds, edit rng)
  origin = if rng.chance(0.25) { vec2(0.0, 0.0) } else { pick(anchors, edit rng) }
  through = pick(anchors, edit rng)
  if is_same_point(origin, through) { return none }
  reach = if kind is :line { 1.0 } else { pick([1.0, 1.0, 0.5, 0.7], edit rng) }
  Shape { kind, origin, tip: origin.mix(through, reach) }
}

fn is_varied(design: [Shape]) -> Bool {
  design.any(shape => shape.kind is :circle) and design.any(shape => shape.kind is :polygon(_))
}
