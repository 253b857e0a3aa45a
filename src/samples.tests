// Networks and shapes that several modules' tests use.
import vectors { vec2 }
import ./geometry { Curve, circle, polygon, segment }
import ./network { Line, Network }

// The network has just the points that the pairs name, numbered in the order that they appear.
pub fn network_of(pairs: [(Int, Int)]) -> Network {
  var names = List<Int>(), lines = List<Line>()
  for (from, to) in pairs {
    lines.push(Line { from: number(edit names, from), to: number(edit names, to) })
  }

  Network { point_count: names.size, lines }
}

fn number(edit names: List<Int>, name: Int) -> Size {
  names.push_unique(name)
  names.find(name) else panic("it was just added")
}

pub fn bridges_of_konigsberg() -> Network {
  network_of([(0, 1), (0, 1), (0, 2), (0, 2), (0, 3), (1, 3), (2, 3)])
}

// A square with both diagonals and a roof. Point 4 is the top, and the diagonals cross at 5.
pub fn house() -> Network {
  network_of([(0, 1), (1, 2), (2, 3), (3, 0), (2, 4), (4, 3), (0, 5), (1, 5), (2, 5), (3, 5)])
}

// With so few names, generated lines often share points.
pub type PointName = Int where 0 <= it <= 6

pub fn small_network(pairs: [(PointName, PointName)]) -> Network {
  network_of(pairs.map(((from, to)) => (Int(from), Int(to))))
}

pub fn straight(x1: F64, y1: F64, x2: F64, y2: F64) -> Curve { segment(vec2(x1, y1), vec2(x2, y2)) }

pub fn ring(x: F64, y: F64, radius: F64) -> Curve { circle(vec2(x, y), radius) }

pub fn square(left: F64, top: F64, side: F64) -> List<Curve> {
  right = left + side
  bottom = top + side
  polygon([vec2(left, top), vec2(right, top), vec2(right, bottom), vec2(left, bottom)])
}

// The roof is a whole triangle, so it shares a side with the square.
pub fn house_shapes() -> List<Curve> {
  roof = polygon([vec2(-15.0, -5.0), vec2(0.0, -25.0), vec2(15.0, -5.0)])
  square(-15.0, -5.0, 30.0)
    + roof
    + [straight(-15.0, -5.0, 15.0, 25.0), straight(15.0, -5.0, -15.0, 25.0)]
}

// The house, as a teacher would write it.
pub const house_text = "figure\npolygon 0,0 6,0 6,6 0,6\nline 0,0 6,6 3,9 0,6 6,0\n"

// The same house, smaller and on its side.
pub const turned_house_text =
  "figure\npolygon 10,0 12,0 13,1 12,2 10,2\nline 12,0 12,2 10,0\nline 10,2 12,0\n"

pub const envelope_text = "figure\npolygon 0,0 6,0 6,4 0,4\nline 0,0 6,4\nline 0,4 6,0\n"

pub const rooms_text =
  "figure\npolygon 0,0 6,0 6,4 0,4\nline 0,2 6,2\nline 3,2 3,4\nline 2,0 2,2\nline 4,0 4,2\n"

// This is 1b of easy 7, on its side. A fifth of the easy sheets have it in their first row.
pub const ringed_triangles_text = "figure\ncircle 0,0 2,0\nregular 3 0,0 2,0\nregular 3 0,0 -1,0\n"

// A square that's printed at its own size, so that its coordinates are in millimeters.
pub const walls = "polygon 0,0 54,0 54,54 0,54\n"

pub fn grid_lines(columns: Int, rows: Int) -> Text {
  var shapes = ""
  for x in 0..=columns { shapes.add("line {x},0 {x},{rows}\n") }
  for y in 0..=rows { shapes.add("line 0,{y} {columns},{y}\n") }
  shapes
}
