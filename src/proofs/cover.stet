// Euler's argument that a drawing needs a stroke for every two odd points.
part of cover

spec fn meetings(lines: [Line], steps: [Step], point: Int) -> Int {
  steps.sum(step => traveled(lines, step).ends_at(point))
}

// Where each stroke starts and stops.
spec fn stroke_ends(lines: [Line], strokes: [Stroke]) -> [Int] {
  claim result.size == 2 * strokes.size

  last = strokes.last() else return []
  stroke_ends(lines, strokes[..strokes.size - 1]) + [
    Int(traveled(lines, last.steps[0]).from),
    Int(traveled(lines, last.steps[last.steps.size - 1]).to),
  ]
}

// Each time that a stroke passes through a point, it uses up two of the lines there.
proof fn passes_use_two(lines: [Line], steps: [Step], point: Int) {
  require steps.size > 0, never_jumps(lines, steps)

  claim (
    meetings(lines, steps, point) + Int(traveled(lines, steps[0]).from == point)
      + Int(traveled(lines, steps[steps.size - 1]).to == point)
  ) % 2 == 0

  if steps.size > 1 { passes_use_two(lines, steps[..steps.size - 1], point) }
}

proof fn even_unless_an_end(lines: [Line], strokes: [Stroke], point: Int) {
  require every stroke in strokes { never_jumps(lines, stroke.steps) }
  require not stroke_ends(lines, strokes).has(point)

  claim meetings(lines, strokes.flat_map(stroke => stroke.steps), point) % 2 == 0

  if strokes.last() is some(last) {
    even_unless_an_end(lines, strokes[..strokes.size - 1], point)
    passes_use_two(lines, last.steps, point)
  }
}

spec fn ends_of_line(lines: [Line], index: Int, point: Int) -> Int {
  line = lines.get(index) else return 0
  line.ends_at(point)
}

// A cover meets a point as often as the network's lines do.
proof fn cover_meets_all(network: Network, strokes: [Stroke], point: Int) {
  require covers(network, strokes)

  claim meetings(network.lines, strokes.flat_map(stroke => stroke.steps), point)
    == network.lines.sum(line => line.ends_at(point))

  steps = strokes.flat_map(stroke => stroke.steps)
  all = range_list(0, network.lines.size)
  sum_same(
    steps,
    step => traveled(network.lines, step).ends_at(point),
    step => ends_of_line(network.lines, step.line, point),
  )
  permutation_sum(lines_drawn(strokes), all, index => ends_of_line(network.lines, index, point))
  prove all.sum(index => ends_of_line(network.lines, index, point))
    == network.lines.sum(line => line.ends_at(point))
}

proof fn odd_points_are_ends(network: Network, strokes: [Stroke], odd: [Int]) {
  require covers(network, strokes), odd.all_distinct(point => point)
  require every point in odd { network.is_odd(point) }

  claim odd.size <= 2 * strokes.size

  ends = stroke_ends(network.lines, strokes)
  prove every point in odd { ends.has(point) } by {
    cover_meets_all(network, strokes, point)
    if not ends.has(point) { even_unless_an_end(network.lines, strokes, point) }
  }

  pigeonhole(odd, point => point, ends)
}
