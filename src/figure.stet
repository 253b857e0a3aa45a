// An arrangement that's fit to be a puzzle: it's in one piece, and it can't be misread.
import ./arrangement { Arrangement, arrange }
import ./geometry { Curve, Point, distance }
import ./network { Network, is_one_piece }

// The least distance between two junctions or corners.
pub const min_point_gap = 6.0

// The least distance between two lines, except where they're leaving the same point.
const min_line_gap = 4.0

// Lines that leave the same point have to part by this much for each millimeter that they travel.
// That's an angle of about 26 degrees, so it also rules out shapes that only graze each other.
const min_spread = 0.44

// A smaller circle is too small to trace. It may also graze a line unnoticed, since it can curl
// away before the first place where `min_spread` is measured.
const min_radius = 2.0

// With more lines than this, a junction is hard to count, and a tangle in the key.
const max_lines_meeting = 6

pub type Flaw = crowded_points | not_connected | loose_end | busy_junction | crowded_lines

pub type Figure {
  pub readonly network: Network,
  pub readonly points: List<Point>,
  pub readonly curves: List<Curve>,
}
  claim is_one_piece(@network)
  claim are_well_spaced(@points)
  // It has no loose end, and at most six lines meet at a junction.
  claim every point in 0..@network.point_count {
    @network.lines_meeting_at(point) != 1 and @network.lines_meeting_at(point) <= 6
  }
  claim @points.size == @network.point_count and @curves.size == @network.lines.size

// The distance is spelled out, so that this doesn't depend on the code that it judges.
pub spec fn are_well_spaced(points: [Point]) -> Bool {
  every i in 0..points.size {
    every j in 0..i { (points[i] - points[j]).length() >= 6.0 }
  }
}

pub fn Figure.of(shapes: [Curve]) -> Figure {
  arranged = arrange(shapes)
  if has_crowded_points(arranged.points) { fail Flaw.crowded_points }
  if not arranged.network.is_connected() { fail Flaw.not_connected }
  if has_loose_end(arranged.network) { fail Flaw.loose_end }
  if has_busy_junction(arranged.network) { fail Flaw.busy_junction }
  if has_crowded_lines(arranged) { fail Flaw.crowded_lines }
  Figure { network: arranged.network, points: arranged.points, curves: arranged.curves }
}

pub fn Figure.is_junction(self, point: Size) -> Bool { @network.lines_meeting_at(point) > 2 }

pub fn Figure.odd_count(self) -> Int {
  claim result == @network.odd_points().size

  @network.odd_points().size
}

// `Figure.of` mustn't reject these, since that would change the random draws that follow, and so
// the good rows of old seeds. A sheet replaces a row that has one.
pub fn Figure.has_speck(self) -> Bool {
  @curves.any(curve => curve is :arc(arc) and not arc.radius >= min_radius)
}

fn has_crowded_points(points: [Point]) -> Bool {
  claim result == not are_well_spaced(points)

  for i, point in points {
    for earlier in points[..i] {
      if not distance(point, earlier) >= min_point_gap { return true }
    }
  }

  false
}

fn has_loose_end(network: Network) -> Bool {
  network.odd_points().any(point => network.lines_meeting_at(point) == 1)
}

fn has_busy_junction(network: Network) -> Bool {
  List
    .filled_by(network.point_count, point => network.lines_meeting_at(point))
    .any(count => count > max_lines_meeting)
}

// A near miss looks like a junction that isn't there, and a narrow fork looks like one line.
fn has_crowded_lines(arranged: Arrangement) -> Bool {
  for i, line in arranged.network.lines {
    samples = arranged.curves[i].samples(1.0)
    for j, other in arranged.network.lines {
      if i == j { continue }
      forks =
        [line.from, line.to].filter(end => other.ends_at(end) > 0).map(end => arranged.points[end])
      if samples.any(sample => is_too_near(sample, arranged.curves[j], forks)) { return true }
    }
  }

  false
}

fn is_too_near(sample: Point, other: Curve, forks: [Point]) -> Bool {
  gap = other.distance_to(sample)

  // The margin lets off a sample that's at a fork, where both distances are only rounding.
  gap < min_line_gap and forks.all(fork => gap + 1e-6 < min_spread * distance(sample, fork))
}
