// What it means to draw a network without retracing, and how few strokes that can take.
part proofs/cover

import ./network { Line, Network }

// Drawing one of a network's lines, from its `from` to its `to` unless it's reversed.
pub data Step { line: Size, is_reversed: Bool }

pub data Stroke { steps: List<Step> } where steps.size > 0

pub fn Step.reversed(self) -> Step { Step { line: @line, is_reversed: not @is_reversed } }

pub fn Step.start(self, network: Network) -> Size {
  line = network.lines[@line]
  if @is_reversed { line.to } else { line.from }
}

pub fn Step.end(self, network: Network) -> Size {
  line = network.lines[@line]
  if @is_reversed { line.from } else { line.to }
}

// The line as the pencil travels it. A step on a line that doesn't exist goes nowhere.
pub spec fn traveled(lines: [Line], step: Step) -> Line {
  line = lines.get(step.line) else return Line { from: 0, to: 0 }
  if step.is_reversed { Line { from: line.to, to: line.from } } else { line }
}

pub spec fn never_jumps(lines: [Line], steps: [Step]) -> Bool {
  every i in 1..steps.size {
    traveled(lines, steps[i - 1]).to == traveled(lines, steps[i]).from
  }
}

pub spec fn lines_drawn(strokes: [Stroke]) -> [Int] {
  strokes.flat_map(stroke => stroke.steps).map(step => Int(step.line))
}

// The strokes go over every line exactly once, and none of them jumps.
pub spec fn covers(network: Network, strokes: [Stroke]) -> Bool {
  is_permutation(lines_drawn(strokes), range_list(0, network.lines.size))
    and every stroke in strokes { never_jumps(network.lines, stroke.steps) }
}

pub fn is_cover(network: Network, strokes: [Stroke]) -> Bool {
  claim if result { covers(network, strokes) }

  drawn = strokes.flat_map(stroke => stroke.steps).map(step => Int(step.line))
  drawn.sorted() == List.filled_by(network.lines.size, line => line)
    and strokes.all(stroke => is_unbroken(network, stroke.steps))
}

fn is_unbroken(network: Network, steps: [Step]) -> Bool {
  claim result == never_jumps(network.lines, steps)

  for i in 1..steps.size {
    if steps[i - 1].end(network) != steps[i].start(network) { return false }
  }

  true
}

// Euler's rule: a stroke has to start or stop at each odd point, and it has only two ends.
pub fn fewest_strokes(network: Network) -> Int {
  claim every strokes: List<Stroke> {
    if covers(network, strokes) { result <= strokes.size }
  } by {
    odd_points_are_ends(network, strokes, network.odd_points())
  }

  if network.lines.is_empty() { 0 } else { max(1, network.odd_points().size / 2) }
}
