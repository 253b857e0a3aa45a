import ./samples { house_shapes }

test "the house has one stroke, and a ring and a 3 at each bottom corner" {
  drawn = picture(Puzzle.solve(Figure.of(house_shapes()))).xml()
  expect drawn.count(`class="stroke"`) == 1 and drawn.count(`class="start"`) == 1
  expect drawn.count(`class="odd"`) == 2 and drawn.count(">3</text>") == 2
  expect drawn.contains(`class="odd" cx="15" cy="25"`)
  expect drawn.contains(`class="odd" cx="-15" cy="25"`)
}

test "a number is put away from lines and from other numbers" {
  house = Figure.of(house_shapes())
  first = clearest_spot(house.curves, vec2(15.0, 25.0), [], [])
  second = clearest_spot(house.curves, vec2(15.0, 25.0), [], [first])
  expect house.curves.all(curve => curve.distance_to(first) > 4.0)
  expect distance(first, second) > count_font.size
}
