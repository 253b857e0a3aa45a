// Makes a sheet of the teacher's own figures, or tells her what to mend.
import ./alike { look_alike }
import ./congruence { is_same_on_own_sheet }
import ./cover { fewest_strokes }
import ./figure {
  Figure, Flaw, is_fit_to_print, max_lines_meeting, max_strokes, min_line_gap, min_odd_gap,
  min_point_gap, min_radius,
}
import ./handout { Handout, label }
import ./instructions { Entry, Strokes, read_entries }
import ./miss { miss_reach, near_miss }
import ./puzzle { Puzzle }
import ./sheet { Sheet }
import ./sketch { Sketch }

// A `Figure` keeps the other rules for a figure, and a `Puzzle` has the fewest strokes.
pub type Lesson { pub readonly puzzles: List<Puzzle> }
  claim 1 <= @puzzles.size <= 9
  claim every puzzle in @puzzles { is_fit_to_print(puzzle.figure) and puzzle.strokes.size <= 6 }
  // No figure is there twice.
  claim every place, puzzle in @puzzles {
    every earlier in 0..place {
      not is_same_on_own_sheet(@puzzles[earlier].figure, puzzle.figure)
    }
  }

// A look-alike needs the strokes that she asked for, and has two odd junctions for each.
spec fn is_as_asked(puzzle: Puzzle, entry: Entry) -> Bool {
  if entry is :alike(_, strokes) {
    puzzle.strokes.size == strokes and puzzle.figure.odd_count() == 2 * strokes
  }
}

// The message says where the fault is, and what to mend.
pub data Refusal { message: Text }

pub fn Lesson.read(text: Str) -> Lesson {
  entries = read_entries(text) catch bad {
    fail Refusal { message: "line {bad.number}: {bad.advice}" }
  }

  if entries.is_empty() { fail Refusal { message: "there's no `figure` in it" } }
  Lesson.make(entries)
}

fn Lesson.make(entries: [Entry]) -> Lesson {
  require 1 <= entries.size <= 9
  claim if succeeds { result.puzzles.size == entries.size }

  claim if succeeds {
    every place, puzzle in result.puzzles { is_as_asked(puzzle, entries[place]) }
  }

  // Her own figures come first, so that no look-alike repeats a later one.
  var given = Map<Int, Figure>(), puzzles = List<Puzzle>()
  for place, entry in entries {
    invariant every _, figure in given { is_fit_to_print(figure) }

    if entry is :figure(sketch) { given[place] = given_figure(place, sketch) }
  }

  for place, entry in entries {
    invariant puzzles.size == place
    invariant every puzzle in puzzles {
      is_fit_to_print(puzzle.figure) and puzzle.strokes.size <= 6
    }

    invariant every at, puzzle in puzzles { is_as_asked(puzzle, entries[at]) }

    figure = match entry {
      :figure(_) => given[place]
      :alike(original, strokes) => {
        taken = given.values() + puzzles.map(puzzle => puzzle.figure)
        alike_figure(place, given[original], strokes, taken)
      }
    }

    if place_of(figure, puzzles) is some(earlier) {
      both = "{label(earlier)} and {label(place)}"
      fail Refusal { message: "{both} are the same figure once they're scaled, so change one" }
    }

    puzzles.push(Puzzle.solve(figure))
  }

  Lesson { puzzles }
}

// What a filled sheet has to have in a place.
spec fn due_at(place: Int, lesson: Lesson, sheet: Sheet) -> Puzzle {
  if place < lesson.puzzles.size {
    lesson.puzzles[place]
  } else {
    sheet.rows[place / 3].puzzles[place % 3]
  }
}

// Each place that's left gets the puzzle that the sheet has there. If that would repeat a figure,
// neither of the two may change, so it's refused.
pub fn Lesson.filled_from(self, sheet: Sheet) -> Lesson {
  claim if succeeds { result.puzzles.size == 9 }
  claim if succeeds {
    every place, puzzle in result.puzzles { identical(puzzle, due_at(place, self, sheet)) }
  }

  // It's only refused for a repeat in a place that she has left.
  claim if fails {
    any place in @puzzles.size..9 {
      any earlier in 0..place {
        is_same_on_own_sheet(due_at(earlier, self, sheet).figure, due_at(place, self, sheet).figure)
      }
    }
  }

  puzzles = @puzzles + sheet.puzzles()[@puzzles.size..]
  for place, puzzle in puzzles {
    if place_of(puzzle.figure, puzzles[..place]) is some(earlier) {
      fail Refusal {
        message: "{label(earlier)} and {label(place)} would be the same figure, since "
          + "{label(place)} is filled from {sheet.name().join(" ")}. "
          + "Choose another seed, or change your figure",
      }
    }
  }

  Lesson { puzzles }
}

pub fn Lesson.handout(self, name: [Text]) -> Handout {
  Handout { name: ["own"] + name, puzzles: @puzzles }
}

fn place_of(figure: Figure, puzzles: [Puzzle]) -> Size? {
  puzzles.find_where(puzzle => is_same_on_own_sheet(puzzle.figure, figure))
}

fn given_figure(place: Size, sketch: Sketch) -> Figure {
  claim if succeeds { is_fit_to_print(result) }

  Figure.of_own(sketch.curves) catch flaw { fail refusal_at(place, advice(flaw, sketch)) }
}

fn alike_figure(place: Size, original: Figure, strokes: Strokes, taken: [Figure]) -> Figure {
  claim if succeeds {
    is_fit_to_print(result) and result.odd_count() == 2 * strokes
  }

  needs = "needs {strokes.with_noun("stroke", "strokes")}"
  if fewest_strokes(original.network) == strokes {
    fail refusal_at(place, "its figure already {needs}, so ask for another number")
  }

  look_alike(original, 2 * strokes, taken) else fail refusal_at(
    place,
    "no new look-alike was found that {needs} and keeps the rules. Try a number nearer to its "
      + "figure's {fewest_strokes(original.network)}, or leave more room in the figure",
  )
}

fn refusal_at(place: Size, advice: Str) -> Refusal {
  Refusal { message: "{label(place)}: {advice}" }
}

fn advice(flaw: Flaw, sketch: Sketch) -> Text {
  // A speck's points are all near each other, however well it's placed, and a figure with too many
  // strokes has kept every other rule. No full stop follows a point that she may copy.
  if flaw is not :speck(_) | :too_many_strokes(_) and near_miss(sketch.curves) is some(miss) {
    return "{sketch.pinpoint(miss.from)} just misses {sketch.pinpoint(miss.to)} by under "
      + "{miss_reach} mm on the page. To make the lines meet, use the same point for both"
  }

  match flaw {
    :loose_end(end) => "there's a loose end at {sketch.locate(end)}. A line has to end on another"
    :not_connected => "it's in separate parts. A figure has to be connected, all in one piece"
    :crowded_points(one, other) => {
      "the junctions or corners at {sketch.locate(one)} and {sketch.locate(other)} are too close. "
        + "They have to be {min_point_gap} mm apart on the page"
    }
    :crowded_marks(one, other) => {
      "the odd junctions at {sketch.locate(one)} and {sketch.locate(other)} are too close. "
        + "They have to be {min_odd_gap} mm apart on the page"
    }
    :busy_junction(junction) => {
      "too many lines meet at {sketch.locate(junction)}. At most {max_lines_meeting} may"
    }
    :crowded_lines(spot) => {
      "two lines are too close near {sketch.locate(spot)}. They have to stay {min_line_gap} mm "
        + "apart on the page, or meet at an angle of about 26 degrees or more, without grazing"
    }
    :speck(center) => {
      "the circle around {sketch.locate(center)} is too small to trace. "
        + "Its radius has to be {min_radius} mm or more on the page"
    }
    :too_many_strokes(strokes) => {
      "it needs {strokes} strokes, and a figure may need at most {max_strokes}"
    }
  }
}
