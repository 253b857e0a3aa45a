// Finds a way to draw a network in the fewest strokes.
//
// The lines at each point are joined in pairs, which the pencil passes between. That leaves one
// line over at each odd point, so following the joins gives a stroke for every two odd points, and
// some closed loops. Each loop is then spliced into a stroke that it touches.
import ./cover { Step, Stroke, covers, fewest_strokes, is_cover }
import ./network { Network }

// `bend` says how sharply the pencil turns between two steps that leave the same point. Gentle
// turns are preferred, since they're easier to follow.
pub fn find_strokes(network: Network, bend: fn(Step, Step) -> F64) -> List<Stroke> {
  require network.is_connected()

  claim covers(network, result)
  claim every other: List<Stroke> {
    if covers(network, other) { result.size <= other.size }
  }

  claim result.size == fewest_strokes(network)

  turns = all_turns(network).sorted_by(turn => bend(turn.one, turn.other))
  var joins = Joins { partners: Map() }
  for turn in turns {
    if joins.is_free(turn.one) and joins.is_free(turn.other) { joins.join(turn.one, turn.other) }
  }

  var strokes = joins.follow_all(network)
  while strokes.size > fewest_strokes(network) {
    joins.splice(first_splice(joins, strokes, turns))
    strokes = joins.follow_all(network)
  }

  if not is_cover(network, strokes) { panic("the strokes should cover every line once") }
  strokes
}

// Two steps that leave the same point. The pencil can come in along either and leave by the other.
data Turn { one: Step, other: Step }

pub fn all_steps(network: Network) -> List<Step> {
  List.filled_by(2 * network.lines.size, i => Step { line: i / 2, is_reversed: i % 2 == 1 })
}

fn all_turns(network: Network) -> List<Turn> {
  steps = all_steps(network)
  var turns = List<Turn>()
  for i, one in steps {
    for other in steps[i + 1..] {
      if one.start(network) == other.start(network) { turns.push(Turn { one, other }) }
    }
  }

  turns
}

// The turns that the pencil makes, each stored under both of its steps.
type Joins { partners: Map<Step, Step> }

fn Joins.is_free(self, step: Step) -> Bool { not @partners.has(step) }

fn Joins.join(edit self, one: Step, other: Step) {
  @partners[one] = other
  @partners[other] = one
}

// Makes this turn, and joins the partners that its steps leave behind.
fn Joins.splice(edit self, turn: Turn) {
  match (@partners.swap_remove(turn.one), @partners.swap_remove(turn.other)) {
    (some(first), some(second)) => @join(first, second)
    (some(alone), none) | (none, some(alone)) => _ = @partners.swap_remove(alone)
    (none, none) => panic("a loop has no free step")
  }

  @join(turn.one, turn.other)
}

// Follows the joins until they run out, or come back to the first step.
fn Joins.follow(self, first: Step) -> Stroke {
  var steps: List<Step> = [first], step = first
  while @partners.get(step.reversed()) is some(next) and next != first {
    steps.push(next)
    step = next
  }

  Stroke { steps }
}

fn Joins.follow_all(self, network: Network) -> List<Stroke> {
  var strokes = List<Stroke>(), is_drawn = List.filled(network.lines.size, false)

  // The free steps come first, so that no open stroke is begun in its middle.
  for first in all_steps(network).sorted_by(step => not @is_free(step)) {
    if is_drawn[first.line] { continue }
    stroke = @follow(first)
    for step in stroke.steps { is_drawn[step.line] = true }
    strokes.push(stroke)
  }

  strokes
}

// Returns the first of the turns that leads from a loop to another stroke.
fn first_splice(joins: Joins, strokes: [Stroke], turns: [Turn]) -> Turn {
  var stroke_of_line = Map<Size, Size>()
  for index, stroke in strokes {
    for step in stroke.steps { stroke_of_line[step.line] = index }
  }

  is_loop = strokes.map(stroke => not joins.is_free(stroke.steps[0]))
  splice = turns.first_where(turn => {
    one = stroke_of_line[turn.one.line]
    other = stroke_of_line[turn.other.line]
    one != other and (is_loop[one] or is_loop[other])
  })

  splice else panic("in a connected network, a loop touches another stroke")
}
