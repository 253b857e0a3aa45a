import ./arrangement { arrange }
import ./geometry { is_same_point }

fn upright(kind: Kind, x: F64) -> Shape { Shape { kind, origin: vec2(x, 0.0), tip: vec2(x, -1.0) } }

test "a polygon has equal sides, and a corner at its tip" {
  sides = upright(:polygon(6), 0.0).curves()
  expect sides.size == 6 and sides.all(side => side.length().is_near(1.0, 1e-9))
  expect is_same_point(sides[0].at(0.0), vec2(0.0, -1.0))
}

test "a triangle that's given a half turn makes a six-pointed star" {
  star = Symmetry { turns: 2, is_mirrored: true }.copies(upright(:polygon(3), 0.0))
  expect arrange(all_curves(star)).curves.size == 18
}

test "a mirror makes a pair" {
  pair = Symmetry { turns: 1, is_mirrored: true }.copies(upright(:circle, 3.0))
  expect pair.map(shape => shape.origin.x) == [3.0, -3.0]
}

test "fitted shapes are centered, and as wide as asked" {
  [left, right] = fitted([upright(:circle, 1.0), upright(:circle, 4.0)], 50.0) else panic("two")
  expect is_same_point(left.origin, vec2(-15.0, 0.0))
    and is_same_point(left.tip, vec2(-15.0, -10.0))
  expect is_same_point(right.origin, vec2(15.0, 0.0))
}
