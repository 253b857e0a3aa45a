// Chooses the puzzles for one page: three rows of three look-alikes.
import random { Rng }
import ./design { try_design }
import ./puzzle { Puzzle }
import ./variation { look_alikes }

// The first row's design has at least `min_lines` lines. Each row has a range of `row_range` sizes,
// above those of the row before.
pub table Level | min_lines: Size | row_range: Size {
  easy          | 9               | 4
  medium        | 16              | 5
  hard          | 26              | 6
}

pub data Row { puzzles: List<Puzzle> }
  where puzzles.size == 3,
    puzzles.map(puzzle => puzzle.strokes.size).sorted() is [1, second, third] and 1 < second < third

pub data Sheet { level: Level, seed: u64, rows: List<Row> }

// `odd_counts` has the number of odd junctions for each figure of a row, from lowest to highest.
// The design that they're made from has at least `min_design_odd`.
data RowPlan { odd_counts: [Size; 3], min_design_odd: Size }

// To find the rule, children have to see one stroke both with no odd junctions and with two.
fn row_plans(level: Level, edit rng: Rng) -> [RowPlan; 3] {
  last_counts: [Size; 3] = if level is :easy { [2, 4, 6] } else { [2, 2 * rng.between(2, 3), 8] }
  [
    RowPlan { odd_counts: [0, 4, 6], min_design_odd: 0 },
    // Here the symmetrical figure takes several strokes, so that neatness is no clue.
    RowPlan { odd_counts: [2, 4, 6], min_design_odd: 4 },
    RowPlan { odd_counts: last_counts, min_design_odd: 0 },
  ]
}

pub fn Sheet.make(level: Level, seed: u64) -> Sheet {
  var rng = random.stream(seed, Int(level)), rows = List<Row>()
  for index, plan in row_plans(level, edit rng) {
    min_lines = level.min_lines + index * level.row_range
    rows.push(make_row(plan, min_lines, min_lines + level.row_range - 1, edit rng))
  }

  Sheet { level, seed, rows }
}

// Most designs don't suit, so this can take a few hundred attempts, and a second or two.
fn make_row(plan: RowPlan, min_lines: Size, max_lines: Size, edit rng: Rng) -> Row {
  [fewest, _, most] = plan.odd_counts
  loop {
    design = try_design(min_lines, max_lines, edit rng) else continue
    if not plan.min_design_odd <= design.odd_count() <= most { continue }
    chain = look_alikes(design, fewest, most, edit rng) else continue
    var puzzles = chain
      .filter(figure => plan.odd_counts.any(count => count == figure.odd_count()))
      .map(figure => Puzzle.solve(figure))
    rng.shuffle(edit puzzles)
    return Row { puzzles }
  }
}

// Puzzles are named by their row and column, from 1a to 3c.
pub fn label(row: Size, column: Size) -> Text { "{row + 1}{["a", "b", "c"][column]}" }
