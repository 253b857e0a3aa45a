import ./samples { PointName, bridges_of_konigsberg, house, network_of, small_network }

fn any_strokes(network: Network) -> List<Stroke> { find_strokes(network, (_, _) => 0.0) }

test "the house is drawn in one stroke, from one bottom corner to the other" {
  [stroke] = any_strokes(house()) else panic("expected one stroke")
  expect stroke.steps.size == 10
  expect [stroke.steps[0].start(house()), stroke.steps[9].end(house())].sorted() == [0, 1]
}

test "the bridges of Königsberg take two strokes" {
  expect any_strokes(bridges_of_konigsberg()).size == 2
}

test "loops are spliced into one stroke" {
  expect any_strokes(network_of([(0, 1), (1, 0), (1, 2), (2, 1), (2, 2), (0, 0)])).size == 1
}

test "the pencil goes straight over a crossing" {
  cross = network_of([(0, 1), (0, 2), (0, 3), (0, 4)])
  strokes = find_strokes(cross, (one, other) => F64((one.line - other.line) % 2).abs())
  expect strokes.map(stroke => stroke.steps.map(step => step.line)) == [[0, 2], [1, 3]]
}

// Tries every order and direction of the lines that are left. It knows nothing about odd points.
fn fewest_by_search(
  network: Network,
  left: Int,
  pencil: Int?,
  edit known: Map<(Int, Int?), Int>,
) -> Int {
  if left == 0 { return 0 }
  if known.get((left, pencil)) is some(answer) { return answer }
  var best = network.lines.size
  for i, line in network.lines {
    if (left & (1 << i)) == 0 { continue }
    for (from, to) in [(line.from, line.to), (line.to, line.from)] {
      rest = fewest_by_search(network, left - (1 << i), to, edit known)
      best = min(best, rest + Int(pencil != from))
    }
  }

  known[(left, pencil)] = best
  best
}

// The search doubles in cost with each line.
type FewPairs = List<(PointName, PointName)> where it.size <= 10

test "needs as many strokes as a search of every drawing" (pairs: FewPairs, taste: u8) {
  network = small_network(pairs)
  if not network.is_connected() { return }
  strokes = find_strokes(network, (one, other) => F64((one.line * taste + other.line) % 7))
  var known = Map<(Int, Int?), Int>()
  expect is_cover(network, strokes)
  expect strokes.size == fewest_by_search(network, (1 << pairs.size) - 1, none, edit known)
}

// Cutting each line in two doubles the lines that the search has to try.
type FewerPairs = List<(PointName, PointName)> where it.size <= 5

// The proofs are about strokes made of whole lines, but a child can stop anywhere.
test "lifting the pencil in the middle of a line saves no strokes" (pairs: FewerPairs) {
  network = small_network(pairs)
  if not network.is_connected() { return }
  var halves = List<(Int, Int)>(), known = Map<(Int, Int?), Int>()
  for i, line in network.lines {
    middle = network.point_count + i
    halves += [(Int(line.from), middle), (middle, Int(line.to))]
  }

  fewest = fewest_by_search(network_of(halves), (1 << halves.size) - 1, none, edit known)
  expect any_strokes(network).size == fewest
}
