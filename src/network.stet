// A figure without its geometry: numbered points, and the lines that join them.

pub data Line { from: Size, to: Size }

// Two points may be joined by several lines, and a line may come back to where it began.
pub data Network { point_count: Size, lines: List<Line> }
  where every line in lines { line.from < point_count and line.to < point_count }

// A line that begins and ends at the same point meets it twice.
pub fn Line.ends_at(self, point: Int) -> Int { Int(@from == point) + Int(@to == point) }

pub fn Network.lines_meeting_at(self, point: Int) -> Int {
  claim result == @lines.count(line => line.from == point) + @lines.count(line => line.to == point)

  @lines.sum(line => line.ends_at(point))
}

pub fn Network.is_odd(self, point: Int) -> Bool {
  // The lines here can't all be put in pairs.
  claim result == (@lines_meeting_at(point) / 2 * 2 != @lines_meeting_at(point))

  @lines_meeting_at(point) % 2 == 1
}

pub fn Network.odd_points(self) -> List<Int> {
  claim every point in result { 0 <= point < @point_count and @is_odd(point) }
  claim every point in 0..@point_count {
    if @is_odd(point) { result.has(point) }
  }

  claim result.all_distinct(point => point)

  var odd = List<Int>()
  for point in 0..@point_count {
    if @is_odd(point) { odd.push(point) }
  }

  odd
}

// However the points are split into two groups, some line joins the groups.
pub spec fn is_one_piece(network: Network) -> Bool {
  every group: Set<Int> {
    if group.has(0) and keeps_to(network.lines, group) {
      every point in 0..network.point_count { group.has(point) }
    }
  }
}

// No line leads out of the group.
pub spec fn keeps_to(lines: [Line], group: Set<Int>) -> Bool {
  every line in lines { group.has(line.from) == group.has(line.to) }
}

pub fn Network.is_connected(self) -> Bool {
  claim if result { is_one_piece(self) }

  if @point_count == 0 { return true }
  var is_reached = List.filled(@point_count, false)
  is_reached[0] = true
  loop {
    decreases is_reached.count(reached => not reached)
    invariant every group: Set<Int> {
      if group.has(0) and keeps_to(@lines, group) {
        every point in 0..@point_count {
          if is_reached[point] { group.has(point) }
        }
      }
    }

    exit = @lines.first_where(line => is_reached[line.from] != is_reached[line.to]) else break
    is_reached[exit.from] = true
    is_reached[exit.to] = true
  }

  is_reached.all(reached => reached)
}
