// Only her ink counts, however she splits, orders or repeats its lines.
import decimal
import random { Rng }
import ./lesson { outcome_of }

// A coarse grid makes for many shared points and overlaps, and for some figures that are accepted.
type Coordinate = Int where 0 <= it <= 4
type Bars = List<[Coordinate; 4]> where it.size <= 3

fn line_along(bar: [Coordinate; 4], from_percent: Int, to_percent: Int) -> Text {
  [x, y, to_x, to_y] = bar
  ends = [from_percent, to_percent].map(percent => {
    parts = [100 * x + (to_x - x) * percent, 100 * y + (to_y - y) * percent]
    parts.map(hundredths => decimal.text(hundredths, 2)).join(",")
  })

  "line {ends.join(" ")}\n"
}

test "splitting, ordering or repeating lines changes no answer or refusal" (bars: Bars, seed: u32) {
  frame: List<[Coordinate; 4]> = [[0, 0, 4, 0], [4, 0, 4, 4], [4, 4, 0, 4], [0, 4, 0, 0]]
  lines = frame + bars.filter(bar => bar[0] != bar[2] or bar[1] != bar[3])
  var rng = random.new(seed), parts = List<Text>()
  for line in lines {
    cut = rng.between(1, 99)
    parts += [line_along(line, cut, 0), line_along(line, rng.between(0, cut), 100)]
  }

  rng.shuffle(edit parts)
  whole = lines.map(line => line_along(line, 0, 100))
  expect outcome_of(parts.join("")) == outcome_of(whole.join(""))
}

// The line from one point to another, in parts. Each cut is from 1e-17 to 0.9 of the way from
// either end, and is written exactly.
fn split_near_ends(from: (Int, Int), to: (Int, Int), edit rng: Rng) -> List<Text> {
  whole = 10.pow(17)
  var cuts: List<Int> = [0, whole]
  for _ in 0..3 {
    cut = rng.between(1, 9) * 10.pow(rng.between(0, 16))
    cuts.push_unique(if rng.below(2) == 0 { cut } else { whole - cut })
  }

  points = cuts.sorted().map(cut => {
    x = from.0 * whole + (to.0 - from.0) * cut
    y = from.1 * whole + (to.1 - from.1) * cut
    "{decimal.text(x, 17)},{decimal.text(y, 17)}"
  })

  List.filled_by(points.size - 1, i => "line {points[i]} {points[i + 1]}\n")
}

test "a figure that's exactly at a limit is saved, wherever its lines are split" (seed: u32) {
  var rng = random.new(seed), parts = List<Text>()
  (path, answer): (List<(Int, Int)>, Str) = each(
    // Corners are 6 mm apart, on a level side, a slanted one, and one that barely bends.
    ([(0, 7), (7, 3), (8, 3), (9, 9), (0, 7)], "1 stroke, 0"),
    ([(0, 0), (30, 5), (33, 9), (45, 45), (0, 40), (0, 0)], "1 stroke, 0"),
    ([(0, 1), (42, 0), (48, 0), (54, 54), (0, 1)], "1 stroke, 0"),
    // A corner is 4 mm from a line.
    ([(0, 0), (54, 0), (54, 20), (27, 4), (0, 20), (0, 0)], "1 stroke, 0"),
    // Odd junctions are 9 mm apart.
    ([(2, 0), (0, 0), (0, 4), (6, 4), (6, 0), (2, 0), (1, 4), (4, 4), (3, 0)], "2 strokes, 4"),
  )

  for i in 1..path.size { parts += split_near_ends(path[i - 1], path[i], edit rng) }
  rng.shuffle(edit parts)
  expect outcome_of(parts.join("")) == "1a  {answer} odd junctions\n"
}
