// Chooses the puzzles for one page: three rows of three look-alikes.
import random { Rng }
import ./congruence { is_same_on_seed_sheet }
import ./design { try_design }
import ./figure { Figure, has_room_for_marks }
import ./handout { Handout }
import ./puzzle { Puzzle }
import ./seed_alike { seed_look_alikes }

// The first row's design has at least `min_lines` lines. Each row has a range of `row_range` sizes,
// above those of the row before.
pub table Level | min_lines: Size | row_range: Size {
  easy          | 9               | 4
  medium        | 16              | 5
  hard          | 26              | 6
}

// The puzzles are made from `design`, which needn't be one of them.
pub type Row { pub readonly design: Figure, pub readonly puzzles: List<Puzzle> }
  where puzzles.size == 3,
    puzzles.map(puzzle => puzzle.strokes.size).sorted() is [1, second, third] and 1 < second < third
  claim every puzzle in @puzzles { has_room_for_marks(puzzle.figure) }

pub type Sheet { pub readonly level: Level, pub readonly seed: u64, pub readonly rows: List<Row> }
  claim @rows.size == 3
  // The designs have more lines from row to row.
  claim @rows[0].design.curves.size < @rows[1].design.curves.size < @rows[2].design.curves.size
  claim every row in @rows { suits(@level, row) }
  claim every row in @rows { is_traceable(row) }
  // No figure is in two rows. Within a row, they all need different numbers of strokes.
  claim every index, row in @rows {
    every above in 0..index { has_nothing_of(row, @rows[above]) }
  }
  // The second row's design has too many odd junctions for one stroke.
  claim @rows[1].design.odd_count() >= 4
  claim every index, row in @rows { has_odd_junctions_for(index, row) }

// A one-stroke figure has no odd junctions in the first row, and two in the others.
spec fn has_odd_junctions_for(index: Int, row: Row) -> Bool {
  every puzzle in row.puzzles {
    if puzzle.strokes.size == 1 {
      puzzle.figure.odd_count() == if index == 0 { 0 } else { 2 }
    }
  }
}

// What README.md promises of each level.
spec fn suits(level: Level, row: Row) -> Bool {
  (min_lines, max_lines, max_strokes) = match level {
    :easy => (9, 20, 3)
    :medium => (16, 30, 4)
    :hard => (26, 43, 4)
  }

  min_lines <= row.design.curves.size <= max_lines
    and every puzzle in row.puzzles { puzzle.strokes.size <= max_strokes }
}

// No circle or part of one is too small to trace. The radius is spelled out, so that this doesn't
// depend on the code that it judges.
spec fn is_traceable(row: Row) -> Bool {
  every puzzle in row.puzzles {
    every curve in puzzle.figure.curves {
      if curve is :arc(arc) { arc.radius >= 2.0 }
    }
  }
}

spec fn has_nothing_of(row: Row, other: Row) -> Bool {
  every puzzle in row.puzzles {
    every each in other.puzzles { not is_same_on_seed_sheet(puzzle.figure, each.figure) }
  }
}

// `odd_counts` has the number of odd junctions for each figure of a row, from lowest to highest.
// The design that they're made from has at least `min_design_odd`, and a number of lines in range.
data RowPlan { odd_counts: [Size; 3], min_design_odd: Size, min_lines: Size, max_lines: Size }

spec fn follows(row: Row, plan: RowPlan) -> Bool {
  plan.min_lines <= row.design.curves.size <= plan.max_lines
    and row.design.odd_count() >= plan.min_design_odd
    and every puzzle in row.puzzles { plan.odd_counts.has(puzzle.figure.odd_count()) }
}

// To find the rule, children have to see one stroke both with no odd junctions and with two.
fn row_plans(level: Level, edit rng: Rng) -> [RowPlan; 3] {
  claim result[0].max_lines < result[1].min_lines and result[1].max_lines < result[2].min_lines
  claim result[1].min_design_odd == 4
  claim every index, plan in result {
    every row: Row {
      if follows(row, plan) { suits(level, row) and has_odd_junctions_for(index, row) }
    }
  }

  last_counts: [Size; 3] = if level is :easy { [2, 4, 6] } else { [2, 2 * rng.between(2, 3), 8] }
  [
    row_plan(level, 0, [0, 4, 6], min_design_odd: 0),
    // Here the symmetrical figure takes several strokes, so that neatness is no clue.
    row_plan(level, 1, [2, 4, 6], min_design_odd: 4),
    row_plan(level, 2, last_counts, min_design_odd: 0),
  ]
}

fn row_plan(level: Level, index: Size, odd_counts: [Size; 3], min_design_odd: Size) -> RowPlan {
  min_lines = level.min_lines + index * level.row_range
  RowPlan { odd_counts, min_design_odd, min_lines, max_lines: min_lines + level.row_range - 1 }
}

// All three rows are drafted before any is judged, so that replacing one leaves the others as they
// are on sheets that teachers have printed.
pub fn Sheet.make(level: Level, seed: u64) -> Sheet {
  claim result.level == level and result.seed == seed

  var rng = random.stream(seed, Int(level))
  plans = row_plans(level, edit rng)
  drafts = plans.map(plan => make_row(plan, edit rng))
  rows = mended(drafts, plans, edit rng)
  Sheet { level, seed, rows }
}

// Most designs don't suit, so this can take a few hundred attempts, and a second or two.
fn make_row(plan: RowPlan, edit rng: Rng) -> Row {
  claim follows(result, plan)

  [fewest, _, most] = plan.odd_counts
  loop {
    design = try_design(plan.min_lines, plan.max_lines, edit rng) else continue
    if not plan.min_design_odd <= design.odd_count() <= most { continue }
    chain = seed_look_alikes(design, fewest, most, edit rng) else continue
    var puzzles = chain
      .filter(figure => plan.odd_counts.any(count => count == figure.odd_count()))
      .map(figure => Puzzle.solve(figure))
    rng.shuffle(edit puzzles)
    return Row { design, puzzles }
  }
}

// Where two rows share a figure, the fault is the lower one's.
spec fn is_sound(row: Row, above: [Row]) -> Bool {
  is_traceable(row) and every other in above { has_nothing_of(row, other) }
}

fn is_faulty(row: Row, above: [Row]) -> Bool {
  claim result == not is_sound(row, above)

  row.puzzles.any(puzzle => puzzle.figure.has_speck()) or above.any(other => repeats(row, other))
}

fn repeats(row: Row, other: Row) -> Bool {
  claim result == not has_nothing_of(row, other)

  row.puzzles.any(
    puzzle => other.puzzles.any(each => is_same_on_seed_sheet(puzzle.figure, each.figure))
  )
}

spec fn has_answers_of(row: Row, draft: Row) -> Bool {
  every column in 0..3 {
    row.puzzles[column].strokes.size == draft.puzzles[column].strokes.size
      and row.puzzles[column].figure.odd_count() == draft.puzzles[column].figure.odd_count()
  }
}

fn mended(drafts: [Row], plans: [RowPlan], edit rng: Rng) -> List<Row> {
  proved require plans.size == drafts.size
  proved require every index, draft in drafts { follows(draft, plans[index]) }
  claim result.size == drafts.size
  claim every index, row in result {
    follows(row, plans[index]) and is_sound(row, result[..index])
  }

  // The answers never change, and nor does a row that has no fault.
  claim every index, row in result { has_answers_of(row, drafts[index]) }
  claim every index, row in result {
    if is_sound(drafts[index], drafts[..index]) { identical(row, drafts[index]) }
  }

  var rows = copy drafts
  for index, draft in drafts {
    invariant every at, row in rows {
      if at < index or is_sound(drafts[at], drafts[..at]) { is_sound(row, rows[..at]) }
    }

    if is_faulty(draft, drafts[..index]) {
      rows[index] = replacement(draft, plans[index], rows[..index], rows[index + 1..], edit rng)
    }
  }

  rows
}

// The new row also keeps clear of the rows below it, so that it never costs one its place.
fn replacement(draft: Row, plan: RowPlan, above: [Row], below: [Row], edit rng: Rng) -> Row {
  claim follows(result, plan) and has_answers_of(result, draft) and is_sound(result, above)
  claim every lower in below { has_nothing_of(lower, result) }

  loop {
    row = in_order_of(draft, make_row(plan, edit rng))
    if not is_faulty(row, above) and not below.any(lower => repeats(lower, row)) { return row }
  }
}

// Puts each of a row's puzzles where the draft has the same answer.
fn in_order_of(draft: Row, row: Row) -> Row {
  claim has_answers_of(result, draft)
  claim identical(result.design, row.design)
  claim every puzzle in result.puzzles {
    any each in row.puzzles { identical(puzzle, each) }
  }

  puzzles = draft.puzzles.map(drafted => {
    row.puzzles.first_where(puzzle => puzzle.figure.odd_count() == drafted.figure.odd_count())
      else panic("rows with the same plan have the same counts")
  })

  Row { design: row.design, puzzles }
}

pub fn Sheet.name(self) -> List<Text> { [@level.name, "{@seed}"] }

pub fn Sheet.puzzles(self) -> List<Puzzle> {
  claim result.size == 9
  claim every place, puzzle in result { identical(puzzle, @rows[place / 3].puzzles[place % 3]) }

  @rows[0].puzzles + @rows[1].puzzles + @rows[2].puzzles
}

pub fn Sheet.handout(self) -> Handout { Handout { name: @name(), puzzles: @puzzles() } }
