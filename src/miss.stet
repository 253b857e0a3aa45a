// Finds where the teacher's lines nearly meet. Such a figure always breaks some rule, but that
// rule's advice wouldn't help her to make them meet.
import ./arrangement { meeting_points }
import ./geometry { Curve, Point, distance, tolerance }
import ./ink

// Anything that's this far away on the page was meant to be apart.
pub const miss_reach = 1.0

// An end that's within the tolerance of its goal can cross a line there, and make a point that's
// outside it. At 26 degrees that point is a few tolerances away, so ten leave room to spare.
const hair = 10.0 * tolerance

// Such an end is itself a good part of a tolerance out, so it shows at a twentieth. A point that
// she has copied from a refusal is within a hundredth, so it doesn't show, and isn't named again.
const close_blur = tolerance / 20.0

// `from` is a loose end, a corner or a junction. `to` is a corner or a junction, or if none is that
// near, the nearest point of a line.
pub data Miss { from: Point, to: Point }

pub fn near_miss(shapes: [Curve]) -> Miss? {
  lines = ink.merged(shapes)
  miss = try View { lines, blur: tolerance }.miss_among(meeting_points(lines))
  if distance(miss.from, miss.to) > hair { return miss }

  // It takes a closer look to tell the end from its goal.
  close = View { lines, blur: close_blur }
  points = meeting_points(lines, close.blur).filter(point => distance(point, miss.from) <= hair)
  close.miss_among(points) else miss
}

// A look at the lines, in which points are the same if they're within `blur`.
data View { lines: [Curve], blur: F64 }

// A loose end, a corner or a junction, and the lines that it's on. It's a crossing if none of them
// ends there.
data Spot { point: Point, lines: List<Size>, is_crossing: Bool }

// What's missed, from the likeliest to the least likely. A junction where a line ends is a corner.
type Goal = corner | crossing | end_of_line | line

// A miss can make others, since a line that goes too far crosses those around its goal. The lowest
// rank is likeliest to be the one that she made.
data Rank { is_from_crossing: Bool, goal: Int, shares_line: Bool, gap: F64 }

Rank is Ordered

data Candidate { miss: Miss, rank: Rank }

fn Candidate.of(from: Spot, to: Point, goal: Goal, shares_line: Bool) -> Candidate {
  gap = distance(from.point, to).round_to(8)  // Rounding errors mustn't break a tie.
  Candidate {
    miss: Miss { from: from.point, to },
    rank: Rank { is_from_crossing: from.is_crossing, goal: Int(goal), shares_line, gap },
  }
}

fn View.miss_among(self, points: [Point]) -> Miss? {
  spots = points.filter_map(point => @spot_at(point))
  best_of_each = spots.filter_map(from => {
    candidates = spots.filter_map(to => @miss_of_spot(from, to))
      + @lines.filter_map(line => @miss_of_line(from, line))
    candidates.min_by(candidate => candidate.rank)
  })

  best_of_each.min_by(candidate => candidate.rank)?.miss
}

fn View.spot_at(self, point: Point) -> Spot? {
  var lines = List<Size>()
  for index, line in @lines {
    if line.passes_through(point) { lines.push(index) }
  }

  // A circle that meets nothing has a point that doesn't show.
  if lines is [only] and @lines[only].is_circle() { return none }
  Spot { point, lines, is_crossing: not @lines.any(line => @ends_at(line, point)) }
}

fn View.miss_of_spot(self, from: Spot, to: Spot) -> Candidate? {
  if to.lines.size < 2 or not @is_miss(from.point, to.point) { return none }
  shares_line = from.lines.any(line => to.lines.has(line))
  Candidate.of(from, to.point, if to.is_crossing { :crossing } else { :corner }, shares_line)
}

fn View.miss_of_line(self, from: Spot, line: Curve) -> Candidate? {
  to = line.at(line.nearest_place(from.point))
  if not @is_miss(from.point, to) { return none }
  Candidate.of(from, to, if @ends_at(line, to) { :end_of_line } else { :line }, shares_line: false)
}

fn View.is_miss(self, from: Point, to: Point) -> Bool { @blur <= distance(from, to) < miss_reach }

fn View.ends_at(self, line: Curve, point: Point) -> Bool {
  not line.is_circle() and [0.0, 1.0].any(place => distance(line.at(place), point) < @blur)
}
