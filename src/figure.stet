// The rules that make an arrangement fit to be a puzzle.
//
// Every figure keeps these five, so that it can be traced and can't be misread. `Figure.of` checks
// them, and is the only way to make a `Figure`.
// - It has no loose end.
// - It's in one piece.
// - Its junctions and corners are `min_point_gap` apart.
// - At most `max_lines_meeting` lines meet at a junction.
// - Its lines are `min_line_gap` apart, or part by `min_spread`, at samples 1 mm apart.
//
// Every figure that's printed keeps two more. `Figure.of` has to let these through, since what it
// rejects decides a seed's later random draws, and a seed has to keep its sheet.
// - Its odd junctions are `min_odd_gap` apart. A seed's are checked as its look-alikes are made.
// - No circle's radius is under `min_radius`. A seed's row is replaced if one is.
//
// Only the teacher's own figures, and their look-alikes, are held to the last two. `Figure.of_own`
// checks all nine.
// - Its lines keep apart between the samples too. Asking that of a seed could change its sheet.
// - It needs at most `max_strokes`. A seed's level already keeps it to fewer.
import ./arrangement { Arrangement, arrange }
import ./geometry { Curve, Point, are_traceable, distance, tolerance }
import ./ink
import ./network { Line, Network, is_one_piece }

// A design, or a figure that she gives, is scaled to fill a square of this width, whose center is
// (0, 0). The rules hold at that size.
pub const figure_width = 54.0

// The least distance between two junctions or corners.
pub const min_point_gap = 6.0

// The key puts a ring and a number at each odd junction, and those need more room than a junction.
pub const min_odd_gap = 9.0

// The least distance between two lines, except where they're leaving the same point.
pub const min_line_gap = 4.0

// Lines that leave the same point have to part by this much for each millimeter that they travel.
// That's an angle of about 26 degrees, so it also rules out shapes that only graze each other.
const min_spread = 0.44

// A smaller circle is too small to trace. It may also graze a line unnoticed, since it can curl
// away before the first place where `min_spread` is measured.
pub const min_radius = 2.0

// With more lines than this, a junction is hard to count, and a tangle in the key.
pub const max_lines_meeting = 6

// The key has a color for each of this many strokes.
pub const max_strokes = 6

// The points say where the trouble is.
pub type Flaw =
  | loose_end(Point)
  | not_connected
  | crowded_points(Point, Point)
  | busy_junction(Point)
  | crowded_lines(Point)
  // `Figure.of` lets these three through.
  | speck(center: Point)
  | crowded_marks(Point, Point)
  | too_many_strokes(Int)

pub type Figure {
  pub readonly network: Network,
  pub readonly points: List<Point>,
  pub readonly curves: List<Curve>,
}
  claim is_one_piece(@network)
  claim are_well_spaced(@points)
  // It has no loose end, and at most six lines meet at a junction.
  claim every point in 0..@network.point_count {
    @network.lines_meeting_at(point) != 1 and @network.lines_meeting_at(point) <= 6
  }
  claim @points.size == @network.point_count and @curves.size == @network.lines.size

// These three spell out their limits, so that they don't depend on the code that they judge.
pub spec fn are_well_spaced(points: [Point]) -> Bool {
  every i in 0..points.size {
    every j in 0..i { (points[i] - points[j]).length() >= 6.0 }
  }
}

pub spec fn has_room_for_marks(figure: Figure) -> Bool {
  odd = figure.network.odd_points()
  every one in odd {
    every other in odd {
      if one != other { (figure.points[one] - figure.points[other]).length() >= 9.0 }
    }
  }
}

pub spec fn is_fit_to_print(figure: Figure) -> Bool {
  figure.odd_count() / 2 <= 6 and has_room_for_marks(figure) and are_traceable(figure.curves)
}

// Loose ends and separate parts are looked for first, since they have points that aren't junctions
// or corners, and so shouldn't be reported as crowded.
pub fn Figure.of(shapes: [Curve]) -> Figure {
  claim if succeeds and are_traceable(shapes) { are_traceable(result.curves) }

  arranged = arrange(shapes)
  if loose_end(arranged.network) is some(end) { fail Flaw.loose_end(arranged.points[end]) }
  if not arranged.network.is_connected() { fail Flaw.not_connected }
  if crowded_points(arranged.points) is some((one, other)) { fail Flaw.crowded_points(one, other) }
  if busy_junction(arranged.network) is some(busy) {
    fail Flaw.busy_junction(arranged.points[busy])
  }

  if crowded_lines(arranged) is some(spot) { fail Flaw.crowded_lines(spot) }
  Figure { network: arranged.network, points: arranged.points, curves: arranged.curves }
}

// Only the shapes' ink counts, however its lines are split, ordered or repeated.
pub fn Figure.of_own(shapes: [Curve]) -> Figure {
  claim if succeeds { is_fit_to_print(result) }

  lines = ink.merged(shapes)

  // These come first, since they may be too small to be arranged.
  for line in lines {
    match line {
      :arc(arc) => if is_speck(line) { fail Flaw.speck(arc.center) }
      :segment(dot) => if line.length() < tolerance { fail Flaw.loose_end(dot.from) }
    }
  }

  figure = Figure.of(lines)
  if figure.narrow_gap() is some(spot) { fail Flaw.crowded_lines(spot) }
  if crowded_marks(figure) is some((one, other)) { fail Flaw.crowded_marks(one, other) }
  strokes = figure.odd_count() / 2
  if strokes > max_strokes { fail Flaw.too_many_strokes(strokes) }
  figure
}

pub fn Figure.is_junction(self, point: Size) -> Bool { @network.lines_meeting_at(point) > 2 }

pub fn Figure.odd_count(self) -> Int {
  claim result == @network.odd_points().size

  @network.odd_points().size
}

pub fn Figure.has_speck(self) -> Bool { @curves.any(is_speck) }

fn is_speck(curve: Curve) -> Bool { curve is :arc(arc) and not arc.radius >= min_radius }

// Returns two odd junctions that are too close, if there are any.
pub fn crowded_marks(figure: Figure) -> (Point, Point)? {
  claim (result is none) == has_room_for_marks(figure)

  odd = figure.network.odd_points()
  for one in odd {
    for other in odd {
      if one != other and not distance(figure.points[one], figure.points[other]) >= min_odd_gap {
        return (figure.points[one], figure.points[other])
      }
    }
  }

  none
}

fn crowded_points(points: [Point]) -> (Point, Point)? {
  claim (result is none) == are_well_spaced(points)

  for i, point in points {
    for earlier in points[..i] {
      if not distance(point, earlier) >= min_point_gap { return (earlier, point) }
    }
  }

  none
}

fn loose_end(network: Network) -> Int? {
  network.odd_points().first_where(point => network.lines_meeting_at(point) == 1)
}

fn busy_junction(network: Network) -> Int? {
  List
    .filled_by(network.point_count, point => network.lines_meeting_at(point))
    .find_where(count => count > max_lines_meeting)
}

// Lines that pass close look like a junction that isn't there, and a narrow fork like one line.
fn crowded_lines(arranged: Arrangement) -> Point? {
  for i, line in arranged.network.lines {
    samples = arranged.curves[i].samples(1.0)
    for j, other in arranged.network.lines {
      if i == j { continue }
      forks = shared_ends(line, other, arranged.points)
      near = samples.first_where(sample => is_too_near(sample, arranged.curves[j], forks))
      if near is some(spot) { return spot }
    }
  }

  none
}

// Finds lines that are too near between the samples that `crowded_lines` takes. That can be where a
// line is nearest to a circle, or midway between two forks.
fn Figure.narrow_gap(self) -> Point? {
  for i, line in @network.lines {
    curve = @curves[i]
    for j, other in @network.lines {
      if i == j { continue }
      forks = shared_ends(line, other, @points)
      spot = if forks.is_empty() and @curves[j] is :arc(arc) {
        curve.at(curve.nearest_place(arc.center))
      } else {
        curve.at(0.5)
      }

      if is_too_near(spot, @curves[j], forks) { return spot }
    }
  }

  none
}

fn shared_ends(line: Line, other: Line, points: [Point]) -> List<Point> {
  [line.from, line.to].filter(end => other.ends_at(end) > 0).map(end => points[end])
}

fn is_too_near(sample: Point, other: Curve, forks: [Point]) -> Bool {
  gap = other.distance_to(sample)

  // The margin lets off a sample that's at a fork, where both distances are only rounding.
  gap < min_line_gap and forks.all(fork => gap + 1e-6 < min_spread * distance(sample, fork))
}
