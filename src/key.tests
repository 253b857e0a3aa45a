import ./geometry { circle, distance }
import ./samples { house_shapes }

test "the house has one stroke, and a ring and a 3 at each bottom corner" {
  drawn = picture(Puzzle.solve(Figure.of(house_shapes()))).xml()
  expect drawn.count(`class="stroke"`) == 1 and drawn.count(`class="start"`) == 1
  expect drawn.count(`class="odd"`) == 2 and drawn.count(">3</text>") == 2
  expect drawn.contains(`class="odd" cx="15" cy="25"`)
  expect drawn.contains(`class="odd" cx="-15" cy="25"`)
}

test "a number is put away from lines and from other numbers" {
  house = Figure.of(house_shapes())
  lines = house.curves.map(curve => Blot.band(curve, stroke_width))
  first = spot_for_count(lines, vec2(15.0, 25.0))
  second = spot_for_count(lines + [first.blot()], vec2(15.0, 25.0))
  expect house.curves.all(curve => curve.distance_to(first.middle) > 4.0)
  expect distance(first.middle, second.middle) > 3.0
  expect first.font_size == 3.0 and second.font_size == 3.0
}

test "a number is only made smaller where it has no room" {
  (fence_radius, font_size) = each((7.0, 3.0), (5.0, 2.2), (4.2, 1.8))
  fence = Blot.band(circle(vec2(0.0, 0.0), fence_radius), 0.0)
  expect spot_for_count([fence], vec2(0.0, 0.0)).font_size == font_size
}
