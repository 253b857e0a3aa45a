import decimal
import math { tau }
import random { Rng }
import vectors { vec2 }
import ./geometry { Point, polar }
import ./samples { house_text, turned_house_text }

fn outcome(text: Str) -> Text {
  lesson = Lesson.read(text) catch refusal { return refusal.message }
  lesson.handout(["test"]).answers()
}

fn outcome_of(shapes: Str) -> Text { outcome("figure\n{shapes}") }

// A square that's printed at its own size, so that its coordinates are in millimeters.
const walls = "polygon 0,0 54,0 54,54 0,54\n"

test "exactly 6 mm between corners is enough, and less isn't" {
  expect outcome_of("polygon 0,0 0.9,0 0.9,0.7 0.8,0.7 0.8,0.8 0.7,0.8 0.7,0.9 0,0.9")
    == "1a  1 stroke, 0 odd junctions\n"
  expect outcome_of("polygon 0,0 9,0 9,0.99999 0,0.99999").contains("6 mm")
}

test "exactly 9 mm between odd junctions is enough, and less isn't" {
  barred = "polygon 0,0 0.6,0 0.6,0.4 0,0.4\nline 0.2,0 0.2,0.4\n"
  expect outcome_of(barred + "line 0.3,0 0.3,0.4") == "1a  2 strokes, 4 odd junctions\n"
  expect outcome_of(barred + "line 0.299999,0 0.299999,0.4").contains("9 mm")
}

test "so are exactly 4 mm between lines, and a radius of 2 mm" {
  expect outcome_of("polygon 0,0 54,0 54,20 27,4 0,20") == "1a  1 stroke, 0 odd junctions\n"
  expect outcome_of("polygon 0,0 54,0 54,20 27,3.9999 0,20").contains("4 mm")
  expect outcome_of("polygon 0,0 54,0 27,27\ncircle 27,29 27,27")
    == "1a  1 stroke, 0 odd junctions\n"
  expect outcome_of("polygon 0,0 54,0 27,27\ncircle 27,28.9999 27,27").contains("2 mm")
}

test "each stretch between junctions is its own line, so a crossing can be too near a side" {
  expect outcome_of(walls + "line 22,0 54,24\nline 32,0 0,24")
    .starts_with("1a: two lines are too close near 27,3.75.")
}

test "a figure that breaks a rule is refused, with its place, the rule and the spot" {
  (shapes, expected) = each(
    (walls + "line 20,0 20,53", "there's a loose end at 20,53."),
    (walls + "circle 27,27 27,20", "it's in separate parts."),
    (walls + "line 5,0 5,54", "the junctions or corners at 0,54 and 5,54 are too close."),
    (walls + "line 20,0 20,54\nline 28,54 54,20", "the odd junctions at 20,54 and 28,54 are too"),
    (
      walls + "polygon 0,0 54,54 0,54 54,0\nline 27,0 27,54\nline 0,27 27,27",
      "too many lines meet at 27,27.",
    ),
    (walls + "circle 27,27 27,0", "two lines are too close near "),
    (walls + "circle -1,-1 0,0", "the circle around -1,-1 is too small"),
    (walls + "circle 0,0 0.5,0", "the circle around 0,0 is too small"),
    (walls + "line 20,0 20,53.001", "20,53.001 just misses 20,54 by under 1 mm"),
  )

  expect outcome("{house_text}figure\n{shapes}").starts_with("1b: {expected}")
}

// A figure in the unit square is written this many zeros after 900, so it can be tiny and far out.
fn far_out(point: Point, zeros: Size) -> Text {
  [point.x, point.y].map(each => "900.{"0".repeat(zeros)}{each.to_fixed(15)[2..]}").join(",")
}

test "wherever a line just misses, she's given its end, and a point that mends it" (seed: u32) {
  var rng = random.new(seed)
  zeros = each(0, 30)
  center = vec2(0.5, 0.5)
  turn = tau * rng.float()

  // The line runs from the shape's tip to a corner, a side or a ring, at `radius` from the center.
  (shape, radius, angle) = each(
    ("regular 5", 0.4, turn + 0.4 * tau),
    ("regular 6", 0.4, turn + 0.5 * tau),
    ("regular 3", 0.2, turn + 0.5 * tau),
    ("circle", 0.4, turn + 0.3 * tau),
  )

  // It falls short or goes too far, by 0.00001 to 0.9 mm, and may be off to one side.
  slant = 2.0 * rng.float() - 1.0
  miss = polar(each(-0.01, 0.01) * 0.00002.pow(rng.float()), angle + slant)
  tip = far_out(center + polar(0.4, turn), zeros)
  typed = far_out(center + polar(radius, angle) + miss, zeros)
  start = "{shape} {far_out(center, zeros)} {tip}\nline {tip}"

  message = outcome_of("{start} {typed}")
  expect message.starts_with("1a: ") and message.contains("just misses")
  points = message.words().filter(word => word.starts_with("900") and word.has(','))
  expect points.size == 2 and points[0] != points[1]
  expect points.count(point => outcome_of("{start} {point}").contains("just misses")) == 1
  expect points.count(point => outcome_of("{start} {point}") == "1a  1 stroke, 2 odd junctions\n")
    == 1
}

test "an end that's within the tolerance of a corner, but crosses a side, misses the corner" {
  start = "regular 3 0,0 5,7\nline -8.562178,0.830127 0,0"
  message = outcome_of("{start} 3.562178,-7.830127")
  expect message.contains(" 3.562178,-7.830127 ") and message.contains(" 3.562177826,-7.830127019 ")
  expect outcome_of("{start} 3.562177826,-7.830127019") == "1a  1 stroke, 2 odd junctions\n"
}

test "so does the end of a line that repeats a side, and goes a hair past the corner" {
  message = outcome_of("regular 8 0,0 1,3\nline 2.828427,1.414214 3,-1")
  expect message.contains(" 2.828427,1.414214 ") and message.contains(" 2.828427125,1.414213562 ")
}

test "a missed point that's beyond 1000 is given as it is" {
  expect outcome_of("circle 0,0 1000,100\nline 1000,-100 0,1000")
    .starts_with("1a: 0,1000 just misses 0,1004.9875621 by")
}

fn grid(columns: Int, rows: Int) -> Text {
  var shapes = ""
  for x in 0..=columns { shapes.add("line {x},0 {x},{rows}\n") }
  for y in 0..=rows { shapes.add("line 0,{y} {columns},{y}\n") }
  shapes
}

test "a figure may need six strokes, but not seven" {
  expect outcome_of(grid(4, 4)) == "1a  6 strokes, 12 odd junctions\n"
  expect outcome_of(grid(5, 4)).starts_with("1a: it needs 7 strokes")
}

test "the same figure twice is refused with both places, and a file with none is refused too" {
  expect outcome("{house_text}figure\ncircle 0,0 1,0\n{turned_house_text}")
    .starts_with("1a and 1c are")
  expect outcome("# Monday\n") == "there's no `figure` in it"
}

test "a square and a diamond differ, since they're scaled to different sizes" {
  expect Lesson.read("figure\nregular 4 0,0 1,1\nfigure\nregular 4 0,0 0,1").puzzles.size == 2
}

test "a look-alike repeats no figure, even a later one" {
  first = Lesson.read("figure\n{walls}alike 2").puzzles[1].figure
  drawn = first.curves.map(curve => {
    ends = [curve.at(0.0), curve.at(1.0)].map(end => "{end.x.round_to(4)},{-end.y.round_to(4)}")
    "line {ends.join(" ")}\n"
  })

  puzzles = Lesson.read("figure\n{walls}alike 2\nfigure\n{drawn.join("")}").puzzles
  expect is_same_on_own_sheet(puzzles[2].figure, first)
  expect not is_same_on_own_sheet(puzzles[1].figure, first)
}

test "an alike is refused if its figure needs that many strokes, or if none is found" {
  expect outcome("{house_text}alike 2\nalike 1")
    .starts_with("1c: its figure already needs 1 stroke,")
  expect outcome_of("{walls}alike 1").starts_with("1b: its figure already needs 1 stroke,")
  expect outcome_of("{walls}alike 4").starts_with("1b: no new look-alike was found")
}

test "a grid has look-alikes down to three strokes" {
  expect outcome_of(grid(4, 4) + "alike 5\nalike 3").ends_with("1c  3 strokes, 6 odd junctions\n")
}

test "two arcs between the same junctions have to keep parting until their middles" {
  circles = "circle 0,4 2,3\ncircle 0,8 5,7\ncircle 1,3 7,5\ncircle 8,3 6,2"
  expect outcome_of(circles).starts_with("1a: two lines are too close near 0,")
}

test "so a lens that would leave the key no room for a dot or a last arrow is refused" {
  circles = each(
    "circle 4,0 3,2\ncircle 0,9 10,6\ncircle 9,10 12,12\ncircle 3,11 3,8",
    "circle 0,0 4,9\ncircle 8,4 7,7\ncircle 3,1 6,0",
  )

  expect outcome_of(circles).starts_with("1a: two lines are too close")
}

// A coarse grid makes for many shared points and overlaps, and for some figures that are accepted.
type Coordinate = Int where 0 <= it <= 4
type Bars = List<[Coordinate; 4]> where it.size <= 3

fn line_along(bar: [Coordinate; 4], from_percent: Int, to_percent: Int) -> Text {
  [x, y, to_x, to_y] = bar
  ends = [from_percent, to_percent].map(percent => {
    parts = [100 * x + (to_x - x) * percent, 100 * y + (to_y - y) * percent]
    parts.map(hundredths => decimal.text(hundredths, 2)).join(",")
  })

  "line {ends.join(" ")}\n"
}

test "splitting, ordering or repeating lines changes no answer or refusal" (bars: Bars, seed: u32) {
  frame: List<[Coordinate; 4]> = [[0, 0, 4, 0], [4, 0, 4, 4], [4, 4, 0, 4], [0, 4, 0, 0]]
  lines = frame + bars.filter(bar => bar[0] != bar[2] or bar[1] != bar[3])
  var rng = random.new(seed), parts = List<Text>()
  for line in lines {
    cut = rng.between(1, 99)
    parts += [line_along(line, cut, 0), line_along(line, rng.between(0, cut), 100)]
  }

  rng.shuffle(edit parts)
  whole = lines.map(line => line_along(line, 0, 100))
  expect outcome_of(parts.join("")) == outcome_of(whole.join(""))
}

// The line from one point to another, in parts. Each cut is from 1e-17 to 0.9 of the way from
// either end, and is written exactly.
fn split_near_ends(from: (Int, Int), to: (Int, Int), edit rng: Rng) -> List<Text> {
  whole = 10.pow(17)
  var cuts: List<Int> = [0, whole]
  for _ in 0..3 {
    cut = rng.between(1, 9) * 10.pow(rng.between(0, 16))
    cuts.push_unique(if rng.below(2) == 0 { cut } else { whole - cut })
  }

  points = cuts.sorted().map(cut => {
    x = from.0 * whole + (to.0 - from.0) * cut
    y = from.1 * whole + (to.1 - from.1) * cut
    "{decimal.text(x, 17)},{decimal.text(y, 17)}"
  })

  List.filled_by(points.size - 1, i => "line {points[i]} {points[i + 1]}\n")
}

test "a figure that's exactly at a limit is saved, wherever its lines are split" (seed: u32) {
  var rng = random.new(seed), parts = List<Text>()
  (path, answer): (List<(Int, Int)>, Str) = each(
    // Corners are 6 mm apart, on a level side, a slanted one, and one that barely bends.
    ([(0, 7), (7, 3), (8, 3), (9, 9), (0, 7)], "1 stroke, 0"),
    ([(0, 0), (30, 5), (33, 9), (45, 45), (0, 40), (0, 0)], "1 stroke, 0"),
    ([(0, 1), (42, 0), (48, 0), (54, 54), (0, 1)], "1 stroke, 0"),
    // A corner is 4 mm from a line.
    ([(0, 0), (54, 0), (54, 20), (27, 4), (0, 20), (0, 0)], "1 stroke, 0"),
    // Odd junctions are 9 mm apart.
    ([(2, 0), (0, 0), (0, 4), (6, 4), (6, 0), (2, 0), (1, 4), (4, 4), (3, 0)], "2 strokes, 4"),
  )

  for i in 1..path.size { parts += split_near_ends(path[i - 1], path[i], edit rng) }
  rng.shuffle(edit parts)
  expect outcome_of(parts.join("")) == "1a  {answer} odd junctions\n"
}
