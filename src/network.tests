import graph
import ./samples { PointName, bridges_of_konigsberg, house, network_of, small_network }

test "counts the lines that meet at each point" {
  expect [0, 1, 2, 3].map(point => bridges_of_konigsberg().lines_meeting_at(point)) == [5, 3, 3, 3]
  expect bridges_of_konigsberg().odd_points() == [0, 1, 2, 3]
  expect house().odd_points() == [0, 1]
}

test "a loop meets its point twice" {
  lollipop = network_of([(0, 0), (0, 1)])
  expect lollipop.lines_meeting_at(0) == 3
}

test "two separate parts, or a stray point, aren't connected" {
  expect house().is_connected()
  expect not network_of([(0, 1), (1, 0), (2, 3), (3, 2)]).is_connected()
  expect not Network { point_count: 3, lines: [Line { from: 0, to: 1 }] }.is_connected()
}

test "is connected just when union-find leaves one group" (pairs: List<(PointName, PointName)>) {
  network = small_network(pairs)
  var groups = graph.UnionFind.new(), group_count = network.point_count
  for line in network.lines {
    if groups.union(line.from, line.to) { group_count -= 1 }
  }

  expect network.is_connected() == (group_count <= 1)
}
