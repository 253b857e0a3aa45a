// The places where an added piece can end. Both makers of look-alikes use them.
import ./geometry { Curve, Point }

// Partway along a line, `along` is that line's direction, and `denominator` is that of the fraction
// of the way, in its lowest terms.
pub data Landing { point: Point, along: Point?, denominator: Int }

// One of a figure's points is as neat a place as halfway along a line.
pub fn Landing.at_point(point: Point) -> Landing { Landing { point, along: none, denominator: 2 } }

pub fn Landing.partway(curve: Curve, part: Int, parts: Int) -> Landing {
  place = F64(part) / F64(parts)
  Landing {
    point: curve.at(place),
    along: curve.heading(place),
    denominator: parts / part.gcd(parts),
  }
}

// A piece that meets the middle of a line at a slant looks like a slip of the pen.
pub fn Landing.suits(self, piece: Curve) -> Bool {
  along = @along else return true
  along.dot(piece.heading(0.0)).abs() < 0.01
}
