// Makes a sheet of the teacher's own figures, or decides why it's refused.
import ./own_alike { own_look_alike }
import ./congruence { is_same_on_own_sheet }
import ./cover { fewest_strokes }
import ./figure { Figure, Flaw, is_fit_to_print }
import ./handout { Handout }
import ./instructions { Entry, Strokes, read_entries }
import ./miss { near_miss }
import ./puzzle { Puzzle }
import ./refusal { Refusal }
import ./sheet { Sheet }
import ./sketch { Sketch }

// A `Figure` keeps the other rules for a figure, and a `Puzzle` has the fewest strokes.
pub type Lesson { pub readonly puzzles: List<Puzzle> }
  claim 1 <= @puzzles.size <= 9
  claim every puzzle in @puzzles { is_fit_to_print(puzzle.figure) and puzzle.strokes.size <= 6 }
  // No figure is there twice.
  claim every place, puzzle in @puzzles {
    every earlier in 0..place {
      not is_same_on_own_sheet(@puzzles[earlier].figure, puzzle.figure)
    }
  }

// A look-alike needs the strokes that she asked for, and has two odd junctions for each.
spec fn is_as_asked(puzzle: Puzzle, entry: Entry) -> Bool {
  if entry is :alike(_, strokes) {
    puzzle.strokes.size == strokes and puzzle.figure.odd_count() == 2 * strokes
  }
}

pub fn Lesson.read(text: Str) -> Lesson {
  entries = read_entries(text) catch bad { fail Refusal.bad_line(bad) }
  if entries.is_empty() { fail Refusal.no_figure() }
  Lesson.make(entries)
}

fn Lesson.make(entries: [Entry]) -> Lesson {
  require 1 <= entries.size <= 9
  claim if succeeds { result.puzzles.size == entries.size }

  claim if succeeds {
    every place, puzzle in result.puzzles { is_as_asked(puzzle, entries[place]) }
  }

  // Her own figures come first, so that no look-alike repeats a later one.
  var given = Map<Int, Figure>(), puzzles = List<Puzzle>()
  for place, entry in entries {
    invariant every _, figure in given { is_fit_to_print(figure) }

    if entry is :figure(sketch) { given[place] = given_figure(place, sketch) }
  }

  for place, entry in entries {
    invariant puzzles.size == place
    invariant every puzzle in puzzles {
      is_fit_to_print(puzzle.figure) and puzzle.strokes.size <= 6
    }

    invariant every at, puzzle in puzzles { is_as_asked(puzzle, entries[at]) }

    figure = match entry {
      :figure(_) => given[place]
      :alike(original, strokes) => {
        taken = given.values() + puzzles.map(puzzle => puzzle.figure)
        alike_figure(place, given[original], strokes, taken)
      }
    }

    if place_of(figure, puzzles) is some(earlier) { fail Refusal.repeat(earlier, place) }
    puzzles.push(Puzzle.solve(figure))
  }

  Lesson { puzzles }
}

// What a filled sheet has to have in a place.
spec fn due_at(place: Int, lesson: Lesson, sheet: Sheet) -> Puzzle {
  if place < lesson.puzzles.size {
    lesson.puzzles[place]
  } else {
    sheet.rows[place / 3].puzzles[place % 3]
  }
}

// Each place that's left gets the puzzle that the sheet has there. If that would repeat a figure,
// neither of the two may change, so it's refused.
pub fn Lesson.filled_from(self, sheet: Sheet) -> Lesson {
  claim if succeeds { result.puzzles.size == 9 }
  claim if succeeds {
    every place, puzzle in result.puzzles { identical(puzzle, due_at(place, self, sheet)) }
  }

  // It's only refused for a repeat in a place that she has left.
  claim if fails {
    any place in @puzzles.size..9 {
      any earlier in 0..place {
        is_same_on_own_sheet(due_at(earlier, self, sheet).figure, due_at(place, self, sheet).figure)
      }
    }
  }

  puzzles = @puzzles + sheet.puzzles()[@puzzles.size..]
  for place, puzzle in puzzles {
    if place_of(puzzle.figure, puzzles[..place]) is some(earlier) {
      fail Refusal.repeat_by_fill(earlier, place, sheet.name())
    }
  }

  Lesson { puzzles }
}

pub fn Lesson.handout(self, name: [Text]) -> Handout {
  Handout { name: ["own"] + name, puzzles: @puzzles }
}

fn place_of(figure: Figure, puzzles: [Puzzle]) -> Size? {
  puzzles.find_where(puzzle => is_same_on_own_sheet(puzzle.figure, figure))
}

fn given_figure(place: Size, sketch: Sketch) -> Figure {
  claim if succeeds { is_fit_to_print(result) }

  Figure.of_own(sketch.curves) catch flaw { fail refusal_for(place, flaw, sketch) }
}

// If her lines nearly meet, that's likely to be the cause of the flaw, so it's named instead.
fn refusal_for(place: Size, flaw: Flaw, sketch: Sketch) -> Refusal {
  miss = match flaw {
    :speck(_) => none             // Its points are all near each other, however well it's placed.
    :too_many_strokes(_) => none  // It has kept every other rule, so its lines do meet.
    else => near_miss(sketch.curves)
  }

  match miss {
    some(found) => Refusal.near_miss(place, found, sketch)
    none => Refusal.broken_rule(place, flaw, sketch)
  }
}

fn alike_figure(place: Size, original: Figure, strokes: Strokes, taken: [Figure]) -> Figure {
  claim if succeeds {
    is_fit_to_print(result) and result.odd_count() == 2 * strokes
  }

  original_strokes = fewest_strokes(original.network)
  if original_strokes == strokes { fail Refusal.same_strokes(place, strokes) }
  own_look_alike(original, 2 * strokes, taken)
    else fail Refusal.no_look_alike(place, strokes, original_strokes)
}
