import random { Rng }
import ./geometry { Arc, Curve, polar, polygon, segment }
import ./samples { ring, square, straight }

// In degrees and millimeters.
data Move { turn: u16, x: i8, y: i8, is_mirrored: Bool }

fn Move.of_point(self, point: Point) -> Point {
  flipped = if @is_mirrored { vec2(point.x, -point.y) } else { point }
  flipped.rotate(polar(1.0, F64(@turn).to_radians())) + vec2(F64(@x), F64(@y))
}

fn Move.of_curve(self, curve: Curve) -> Curve {
  :arc(arc) = curve else return segment(@of_point(curve.at(0.0)), @of_point(curve.at(1.0)))
  start = if @is_mirrored { -arc.start - arc.sweep } else { arc.start }
  :arc(Arc { ..arc, center: @of_point(arc.center), start: start + F64(@turn).to_radians() })
}

fn Move.of(self, shapes: [Curve]) -> Figure { Figure.of(shapes.map(curve => @of_curve(curve))) }

// A square with a circle on one corner and a bar across it, so that it has no symmetry.
fn lopsided(radius: F64, bar_x: F64) -> List<Curve> {
  square(0.0, 0.0, 40.0) + [ring(0.0, 0.0, radius), straight(bar_x, 0.0, bar_x, 40.0)]
}

// It's a single loop, with no junction.
fn dome() -> List<Curve> {
  [
    ring(0.0, 0.0, 20.0).part(0.0, 0.25),
    straight(0.0, 20.0, -35.0, 0.0),
    straight(-35.0, 0.0, 20.0, 0.0),
  ]
}

// Cuts each long line of a figure in two, at a point that doesn't show.
fn cut_again(shapes: [Curve]) -> List<Curve> {
  Figure.of(shapes).curves.flat_map(curve => {
    if curve.length() < 30.0 { [curve] } else { [curve.part(0.0, 0.4), curve.part(0.4, 1.0)] }
  })
}

test "a figure is the same however it's moved, turned, mirrored or cut" (move: Move) {
  for shapes in [lopsided(10.0, 25.0), dome(), [ring(3.0, 4.0, 20.0)]] {
    one = Figure.of(shapes)
    other = move.of(cut_again(shapes).reversed())
    expect other.curves.size > one.curves.size
    expect is_same_on_seed_sheet(one, other) and is_same_on_seed_sheet(other, one)
  }
}

test "a difference counts unless it's hidden in the width of a line" (move: Move) {
  one = Figure.of(lopsided(10.0, 25.0))
  expect is_same_on_seed_sheet(one, move.of(lopsided(10.2, 25.0)))
  expect not is_same_on_seed_sheet(one, move.of(lopsided(10.5, 25.0)))
  expect not is_same_on_seed_sheet(one, move.of(lopsided(10.0, 26.0)))
}

test "a figure isn't the same as a larger copy, or as one with more ink around the same center" {
  plain = square(-20.0, -20.0, 40.0)
  diamond = polygon([vec2(20.0, 0.0), vec2(0.0, 20.0), vec2(-20.0, 0.0), vec2(0.0, -20.0)])
  other = Figure.of(each(square(-21.0, -21.0, 42.0), plain + diamond))
  expect other.odd_count() == 0
  expect not is_same_on_seed_sheet(Figure.of(plain), other)
    and not is_same_on_seed_sheet(other, Figure.of(plain))
}

test "the same piece in another place makes another figure, unless symmetry carries it there" {
  crossed = square(0.0, 0.0, 40.0) + [straight(20.0, 0.0, 20.0, 40.0)]
  one = Figure.of(crossed + [straight(0.0, 10.0, 20.0, 10.0)])
  expect is_same_on_seed_sheet(one, Figure.of(crossed + [straight(20.0, 30.0, 40.0, 30.0)]))
  expect not is_same_on_seed_sheet(one, Figure.of(crossed + [straight(10.0, 0.0, 10.0, 40.0)]))
  expect not is_same_on_seed_sheet(one, Figure.of(crossed + [straight(0.0, 20.0, 20.0, 20.0)]))
}

fn box(width: F64, height: F64) -> Figure {
  corners = [vec2(-width, -height), vec2(width, -height), vec2(width, height), vec2(-width, height)]
  Figure.of(polygon(corners.map(corner => corner / 2.0)))
}

test "figures in their squares are the same until a line is 0.35 mm out" {
  expect is_same_on_own_sheet(box(54.0, 30.0), each(box(54.0, 30.68), box(30.68, 54.0)))
  expect not is_same_on_own_sheet(box(54.0, 30.0), each(box(54.0, 30.72), box(30.72, 54.0)))
  expect is_same_on_own_sheet(box(40.0, 40.0), Figure.of(square(-13.0, -27.0, 40.0)))
}

// A ring with a bent chord, or a quadrilateral with a diagonal. Each point is `out` from its place,
// in a direction of its own.
fn shaky(has_ring: Bool, angles: [F64; 4], out: F64, edit rng: Rng) -> List<Curve> {
  corners = angles.map(angle => polar(27.0, angle) + polar(out, tau * rng.float()))
  if not has_ring { return polygon(corners) + [segment(corners[0], corners[2])] }

  [from, to] = [angles[0], angles[1]].map(angle => {
    polar(27.0, angle + (if rng.below(2) == 0 { out } else { -out }) / 27.0)
  }) else panic("two ends")

  bend = polar(8.0, angles[0] + 0.5) + polar(out, tau * rng.float())
  [ring(0.0, 0.0, 27.0), segment(from, bend), segment(bend, to)]
}

test "a copy with no point over 0.3 mm out is found at any angle" (move: Move, seed: u32) {
  var rng = random.new(seed)
  has_ring = each(true, false)
  angles = [0.0, 1.3 + 0.5 * rng.float(), 2.9 + 0.5 * rng.float(), 4.5 + 0.5 * rng.float()]
  one = Figure.of(shaky(has_ring, angles, 0.0, edit rng))
  other = move.of(shaky(has_ring, angles, 0.3, edit rng))
  expect is_same_on_own_sheet(one, other) and is_same_on_own_sheet(other, one)
}

// Each side is out by half of the difference, and no other way of holding them does better.
test "at any angle, 0.3 mm out all round is the same, and over 0.35 mm isn't" (move: Move) {
  expect is_same_on_own_sheet(box(54.0, 30.0), move.of(box(54.0, 30.6).curves))
  expect not is_same_on_own_sheet(box(54.0, 30.0), move.of(box(54.0, 30.71).curves))

  one = Figure.of(lopsided(10.0, 25.0))
  expect is_same_on_own_sheet(one, move.of(lopsided(10.0, 25.6)))
  expect not is_same_on_own_sheet(one, move.of(lopsided(10.0, 25.8)))
}

test "from 0.3 to 0.35 mm out, each quick try finds a copy that the other two ways miss" {
  (short, tall) = (box(54.0, 30.0), box(54.0, 30.68))
  expect is_same_on_own_sheet(short, tall)
  expect not fit_point_on_point(short, tall) and not fit_at_any_angle(short, tall)

  (small, large) = (Figure.of([ring(0.0, 0.0, 20.0)]), Figure.of([ring(3.0, 4.0, 20.34)]))
  expect is_same_on_own_sheet(small, large)
  expect not fit_square_on_square(small, large) and not fit_at_any_angle(small, large)
}
