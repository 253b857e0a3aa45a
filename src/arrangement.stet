// Overlaps curves, and cuts them into lines wherever they meet.
import ./geometry { Curve, Point, are_traceable, crossings, distance, is_same_point, tolerance }
import ./network { Line, Network }

// `points` and `curves` give the shape of each of the network's points and lines. A point is a
// junction, a corner or the end of a curve. That end may lie along another curve, and not show.
pub data Arrangement { network: Network, points: List<Point>, curves: List<Curve> }
  where points.size == network.point_count and curves.size == network.lines.size

// Where two shapes share a stretch, such as a wall, it becomes a single line.
pub fn arrange(shapes: [Curve]) -> Arrangement {
  claim if are_traceable(shapes) { are_traceable(result.curves) }

  points = meeting_points(shapes)
  var lines = List<Line>(), curves = List<Curve>()
  for shape in shapes {
    stops = stops_along(shape, points)
    for i in 1..stops.size {
      curve = shape.part(stops[i - 1].place, stops[i].place)
      if curves.any(other => is_same_point(other.at(0.5), curve.at(0.5))) { continue }
      curves.push(curve)
      lines.push(Line { from: stops[i - 1].point, to: stops[i].point })
    }
  }

  Arrangement { network: Network { point_count: points.size, lines }, points, curves }
}

// Points that are closer than `blur` are given as one.
pub fn meeting_points(shapes: [Curve], blur: F64 = tolerance) -> List<Point> {
  var points = List<Point>()
  for i, shape in shapes {
    if not shape.is_circle() { add_new(edit points, [shape.at(0.0), shape.at(1.0)], blur) }
    for earlier in shapes[..i] { add_new(edit points, crossings(earlier, shape), blur) }
  }

  // A circle that meets nothing still needs a point, or it would be left out of the network.
  for shape in shapes {
    if not points.any(point => shape.passes_through(point)) { points.push(shape.at(0.0)) }
  }

  points
}

fn add_new(edit points: List<Point>, candidates: [Point], blur: F64) {
  for candidate in candidates {
    if not points.any(point => distance(point, candidate) < blur) { points.push(candidate) }
  }
}

data Stop { point: Size, place: F64 }

// The points on a shape, in order. A circle's first point comes again at the end.
fn stops_along(shape: Curve, points: [Point]) -> List<Stop> {
  var stops = List<Stop>()
  for index, point in points {
    if shape.passes_through(point) {
      stops.push(Stop { point: index, place: shape.nearest_place(point) })
    }
  }

  stops.sort_by(stop => stop.place)
  if shape.is_circle() {
    stops.push(Stop { point: stops[0].point, place: stops[0].place + 1.0 })
  }

  stops
}
