import decimal { Unbounded }
import ./geometry { is_same_point }

fn position(text: Str) -> Position {
  (x, some(y)) = text.cut(',') else panic("x,y")
  Position { x: Unbounded.read(x) else panic("x"), y: Unbounded.read(y) else panic("y") }
}

fn given(kind: Kind, origin: Str, tip: Str) -> GivenShape {
  GivenShape { kind, origin: position(origin), tip: position(tip) }
}

test "a figure is centered and upright, and its longer dimension is 54 mm" {
  sketch = Sketch.of([given(:line, "1,-1", "4,5"), given(:circle, "1,0", "1,-1")])
  expect is_same_point(sketch.curves[0].at(0.0), vec2(-9.0, 27.0))
  expect is_same_point(sketch.curves[0].at(1.0), vec2(18.0, -27.0))
  expect sketch.curves[1] is :arc(arc)
    and is_same_point(arc.center, vec2(-9.0, 18.0))
    and arc.radius.is_near(9.0, 1e-6)
}

test "a regular polygon has a corner where she puts it, and up to 12 sides" {
  curves = Sketch.of([given(:polygon(12), "0,0", "0,5")]).curves
  expect curves.size == 12 and is_same_point(curves[0].at(0.0), vec2(0.0, -27.0))
}

test "a small figure keeps its shape, however far out it is and however many places it has" {
  zeros = "0".repeat(each(0, 12, 30, 400))
  sketch = Sketch.of([given(:line, "999,-999", "999.{zeros}3,-999.{zeros}1")])
  expect is_same_point(sketch.curves[0].at(1.0), vec2(27.0, 9.0))
}

test "a point on the page is located in her coordinates" {
  sketch = Sketch.of([given(:line, "-2,10", "4,13")])
  expect sketch.locate(vec2(-27.0, 13.5)) == "-2,10" and sketch.locate(vec2(-9.0, 0.0)) == "0,11.5"
  expect sketch.locate(vec2(3.0, -13.5)) == "1.333,13"
  expect Sketch.of([given(:line, "0,0", "0.00002,0")]).locate(vec2(0.0, 0.0)) == "0.00001,0"
}

test "a point is pinpointed with as many decimals as it needs, however small the figure is" {
  sketch = Sketch.of([given(:polygon(6), "0,0", "0,5")])
  expect sketch.pinpoint(sketch.curves[0].at(1.0)) == "4.330127019,2.5"
  expect sketch.pinpoint(sketch.curves[3].at(0.0)) == "0,-5"

  zeros = "0".repeat(each(0, 12, 30, 400))
  tiny = Sketch.of([given(:line, "999,-999", "999.{zeros}3,-999.{zeros}1")])
  expect tiny.pinpoint(vec2(0.0, 3.0)) == "999.{zeros}15,-999.{zeros}06666666667"
  expect tiny.locate(vec2(0.0, 3.0)) == "999.{zeros}15,-999.{zeros}06667"
}

test "a tie is rounded away from zero" {
  sketch = Sketch.of([given(:line, "-3,7", "4,9"), given(:line, "0,7", "-1.4375,8.4625")])
  expect sketch.locate(sketch.curves[1].at(1.0)) == "-1.438,8.463"
}
