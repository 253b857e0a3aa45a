// Networks that several modules' tests use.
import ./network { Line, Network }

// The network has just the points that the pairs name, numbered in the order that they appear.
pub fn network_of(pairs: [(Int, Int)]) -> Network {
  var names = List<Int>(), lines = List<Line>()
  for (from, to) in pairs {
    lines.push(Line { from: number(edit names, from), to: number(edit names, to) })
  }

  Network { point_count: names.size, lines }
}

fn number(edit names: List<Int>, name: Int) -> Size {
  names.push_unique(name)
  names.find(name) else panic("it was just added")
}

pub fn bridges_of_konigsberg() -> Network {
  network_of([(0, 1), (0, 1), (0, 2), (0, 2), (0, 3), (1, 3), (2, 3)])
}

// A square with both diagonals and a roof. Point 4 is the top, and the diagonals cross at 5.
pub fn house() -> Network {
  network_of([(0, 1), (1, 2), (2, 3), (3, 0), (2, 4), (4, 3), (0, 5), (1, 5), (2, 5), (3, 5)])
}

// With so few names, generated lines often share points.
pub type PointName = Int where 0 <= it <= 6

pub fn small_network(pairs: [(PointName, PointName)]) -> Network {
  network_of(pairs.map(((from, to)) => (Int(from), Int(to))))
}
