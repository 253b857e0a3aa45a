// The pieces, of any length, that could be added to a teacher's figure or removed from it.
import ./cover { Step }
import ./figure { Figure, min_point_gap }
import ./geometry { Curve, crossings, distance, is_same_point, segment }
import ./ink { sort_key }
import ./landing { Landing }
import ./network { Line }
import ./tracing { all_steps }

// Each line is divided into this many parts, and an added piece may end between any two.
const divisions = 12

// A removed piece is a run of the figure's lines that has no corner.
pub type Change = add(Curve) | remove(lines: List<Size>)

// `ends` has the numbers of two of the stock's landings. A piece `crosses` if any other line meets
// it between them.
pub data Piece { ends: Line, change: Change, crosses: Bool }

// The first landings are the figure's points. The neatest pieces come first.
pub data Stock { landings: List<Landing>, pieces: List<Piece> }

// Lower is neater. A piece is best if it meets lines squarely, then if it meets them at a simple
// fraction such as a half, and then if it's short.
data Rank { is_slanted: Bool, denominator: Int, length: F64, middle: (F64, F64) }

Rank is Ordered

fn Rank.of(curves: [Curve], is_slanted: Bool, denominator: Int) -> Rank {
  length = curves.sum(curve => curve.length()).round_to(4)
  Rank { is_slanted, denominator, length, middle: sort_key(curves[0].at(0.5)) }
}

pub fn Stock.of(figure: Figure) -> Stock {
  landings = landings_on(figure)
  ranked = runs_to_remove(figure) + pieces_to_add(figure, landings)
  Stock { landings, pieces: ranked.sorted_by(((_, rank)) => rank).map(((piece, _)) => piece) }
}

fn landings_on(figure: Figure) -> List<Landing> {
  var landings = figure.points.map(point => Landing.at_point(point))
  for curve in figure.curves {
    for part in 1..divisions {
      landing = Landing.partway(curve, part, divisions)
      if figure.points.all(point => distance(landing.point, point) >= min_point_gap) {
        landings.push(landing)
      }
    }
  }

  landings
}

fn pieces_to_add(figure: Figure, landings: [Landing]) -> List<(Piece, Rank)> {
  var pieces = List<(Piece, Rank)>()
  for i, from in landings {
    for j, to in landings[..i] {
      added = segment(from.point, to.point)
      if added.length() < min_point_gap or figure.curves.any(curve => runs_along(added, curve)) {
        continue
      }

      crosses = figure.curves.any(curve => cuts(curve, added))
      is_slanted = not (from.suits(added) and to.suits(added))
      pieces.push(
        (
          Piece { ends: Line { from: i, to: j }, change: :add(added), crosses },
          Rank.of([added], is_slanted, max(from.denominator, to.denominator)),
        )
      )
    }
  }

  pieces
}

// Whether a curve meets a piece anywhere but at the piece's ends.
pub fn cuts(curve: Curve, piece: Curve) -> Bool {
  crossings(curve, piece).any(point => {
    not is_same_point(point, piece.at(0.0)) and not is_same_point(point, piece.at(1.0))
  })
}

// Whether a curve shares a stretch with a straight piece.
pub fn runs_along(piece: Curve, curve: Curve) -> Bool {
  if curve is :arc(_) { return false }
  shared = [piece.at(0.0), piece.at(1.0), curve.at(0.0), curve.at(1.0)].filter(
    end => piece.passes_through(end) and curve.passes_through(end)
  )
  shared.any(end => not is_same_point(end, shared[0]))
}

fn runs_to_remove(figure: Figure) -> List<(Piece, Rank)> {
  var pieces = List<(Piece, Rank)>()
  for first in all_steps(figure.network) {
    var lines = List<Size>(), step: Step? = first
    while step is some(last) and not lines.has(last.line) {
      lines.push(last.line)
      ends = Line { from: first.start(figure.network), to: last.end(figure.network) }

      // Each run is found from both ends. One that's a loop would change no junction's parity.
      if ends.from < ends.to {
        pieces.push(
          (
            Piece { ends, change: :remove(lines), crosses: lines.size > 1 },
            Rank.of(lines.map(line => figure.curves[line]), false, 2),
          )
        )
      }

      step = straight_on(figure, last)
    }
  }

  pieces
}

// The step that follows this one without a corner.
fn straight_on(figure: Figure, step: Step) -> Step? {
  all_steps(figure.network).first_where(next => {
    next.line != step.line
      and next.start(figure.network) == step.end(figure.network)
      and ink.merged([figure.curves[step.line], figure.curves[next.line]]).size == 1
  })
}
