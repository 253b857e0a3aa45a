// What she's told when her lines just miss, and that the advice works. miss.tests tries the search.
import math { tau }
import random
import vectors { vec2 }
import ./geometry { Point, polar }
import ./lesson { outcome_of }

// A figure in the unit square is written this many zeros after 900, so it can be tiny and far out.
fn far_out(point: Point, zeros: Size) -> Text {
  [point.x, point.y].map(each => "900.{"0".repeat(zeros)}{each.to_fixed(15)[2..]}").join(",")
}

test "wherever a line just misses, she's given its end, and a point that mends it" (seed: u32) {
  var rng = random.new(seed)
  zeros = each(0, 30)
  center = vec2(0.5, 0.5)
  turn = tau * rng.float()

  // The line runs from the shape's tip to a corner, a side or a ring, at `radius` from the center.
  (shape, radius, angle) = each(
    ("regular 5", 0.4, turn + 0.4 * tau),
    ("regular 6", 0.4, turn + 0.5 * tau),
    ("regular 3", 0.2, turn + 0.5 * tau),
    ("circle", 0.4, turn + 0.3 * tau),
  )

  // It falls short or goes too far, by 0.00001 to 0.9 mm, and may be off to one side.
  slant = 2.0 * rng.float() - 1.0
  miss = polar(each(-0.01, 0.01) * 0.00002.pow(rng.float()), angle + slant)
  tip = far_out(center + polar(0.4, turn), zeros)
  typed = far_out(center + polar(radius, angle) + miss, zeros)
  start = "{shape} {far_out(center, zeros)} {tip}\nline {tip}"

  message = outcome_of("{start} {typed}")
  expect message.starts_with("1a: ") and message.contains("just misses")
  points = message.words().filter(word => word.starts_with("900") and word.has(','))
  expect points.size == 2 and points[0] != points[1]
  expect points.count(point => outcome_of("{start} {point}").contains("just misses")) == 1
  expect points.count(point => outcome_of("{start} {point}") == "1a  1 stroke, 2 odd junctions\n")
    == 1
}

test "an end that's within the tolerance of a corner, but crosses a side, misses the corner" {
  start = "regular 3 0,0 5,7\nline -8.562178,0.830127 0,0"
  message = outcome_of("{start} 3.562178,-7.830127")
  expect message.contains(" 3.562178,-7.830127 ") and message.contains(" 3.562177826,-7.830127019 ")
  expect outcome_of("{start} 3.562177826,-7.830127019") == "1a  1 stroke, 2 odd junctions\n"
}

test "so does the end of a line that repeats a side, and goes a hair past the corner" {
  message = outcome_of("regular 8 0,0 1,3\nline 2.828427,1.414214 3,-1")
  expect message.contains(" 2.828427,1.414214 ") and message.contains(" 2.828427125,1.414213562 ")
}

test "a missed point that's beyond 1000 is given as it is" {
  expect outcome_of("circle 0,0 1000,100\nline 1000,-100 0,1000")
    .starts_with("1a: 0,1000 just misses 0,1004.9875621 by")
}
