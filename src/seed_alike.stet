// Makes the look-alikes of a seed's design, by adding and removing short pieces at random. Any
// change to how they're chosen, even to the order of the choices, gives old seeds other sheets.
//
// A piece changes the count at both of its ends by one. So a piece between two even points makes
// two more odd ones, and a piece between two odd points makes two fewer, whether it's added or
// removed. So the harder figure needn't have more lines, though it more often does.
import random { Rng }
import ./figure { Figure, crowded_marks, has_room_for_marks }
import ./geometry { Curve, segment }
import ./landing { Landing }

pub const max_piece_length = 22.0

// A removed piece is just one of the figure's lines.
type ShortChange = add(Curve) | remove(line: Size)

// Returns a figure for each count of odd junctions in `fewest..=most` that's even, in order. Each
// differs from the next by one piece. The pieces are chosen at random, and it returns none if those
// that it has chosen leave no room for the next.
pub fn seed_look_alikes(base: Figure, fewest: Size, most: Size, edit rng: Rng) -> List<Figure>? {
  claim if result is some(figures) {
    every figure in figures { has_room_for_marks(figure) }
  }

  if crowded_marks(base) is not none { return none }
  var chain: List<Figure> = [base]
  while chain[0].odd_count() > fewest { chain.insert(0, try varied(chain[0], true, edit rng)) }

  while chain[chain.size - 1].odd_count() < most {
    invariant every figure in chain { has_room_for_marks(figure) }

    chain.push(try varied(chain[chain.size - 1], false, edit rng))
  }

  chain.filter(figure => fewest <= figure.odd_count() <= most)
}

// Changes one piece whose ends are both odd, or both even.
fn varied(figure: Figure, are_ends_odd: Bool, edit rng: Rng) -> Figure? {
  claim if result is some(changed) { has_room_for_marks(changed) }

  var groups = [short_removals(figure, are_ends_odd), short_additions(figure, are_ends_odd)]
  rng.shuffle(edit groups)
  for edit changes in groups {
    rng.shuffle(edit changes)
    for change in changes {
      changed = apply(figure, change) catch _ { continue }
      if crowded_marks(changed) is not none { continue }

      // An added piece may run along a line that's there, or cut across others.
      expected = figure.odd_count() + if are_ends_odd { -2 } else { 2 }
      if changed.odd_count() == expected and is_one_piece_apart(figure, changed) { return changed }
    }
  }

  none
}

fn short_removals(figure: Figure, are_ends_odd: Bool) -> List<ShortChange> {
  var changes = List<ShortChange>()
  for index, line in figure.network.lines {
    ends_suit = [line.from, line.to].all(end => figure.network.is_odd(end) == are_ends_odd)
    if ends_suit and figure.curves[index].length() <= max_piece_length {
      changes.push(:remove(index))
    }
  }

  changes
}

fn short_additions(figure: Figure, are_ends_odd: Bool) -> List<ShortChange> {
  var landings = List<Landing>(), changes = List<ShortChange>()
  for index, point in figure.points {
    if figure.network.is_odd(index) == are_ends_odd { landings.push(Landing.at_point(point)) }
  }

  // Two lines meet in the middle of any line, so that's an even point too.
  if not are_ends_odd {
    landings += figure.curves.map(curve => Landing.partway(curve, 1, 2))
  }

  for i, from in landings {
    for to in landings[..i] {
      piece = segment(from.point, to.point)
      if piece.length() <= max_piece_length and from.suits(piece) and to.suits(piece) {
        changes.push(:add(piece))
      }
    }
  }

  changes
}

fn apply(figure: Figure, change: ShortChange) -> Figure {
  var curves = copy figure.curves
  match change {
    :add(piece) => curves.push(piece)
    :remove(index) => _ = curves.remove(index)
  }

  Figure.of(curves)
}

// Adding or removing a piece that crosses nothing changes the number of enclosed regions by one.
fn is_one_piece_apart(one: Figure, other: Figure) -> Bool {
  (regions(one) - regions(other)).abs() == 1
}

fn regions(figure: Figure) -> Int { figure.curves.size - figure.points.size + 1 }
