// The helpers also serve limits.tests, near_miss.tests and splitting.tests.
import ./samples { grid_lines, house_text, turned_house_text, walls }

// The sheet's answers, or else the refusal's message.
pub fn outcome(text: Str) -> Text {
  lesson = Lesson.read(text) catch refusal { return refusal.message }
  lesson.handout(["test"]).answers()
}

pub fn outcome_of(shapes: Str) -> Text { outcome("figure\n{shapes}") }

test "the same figure twice is refused with both places, and a file with none is refused too" {
  expect outcome("{house_text}figure\ncircle 0,0 1,0\n{turned_house_text}")
    .starts_with("1a and 1c are")
  expect outcome("# Monday\n") == "there's no `figure` in it"
}

test "a square and a diamond differ, since they're scaled to different sizes" {
  expect Lesson.read("figure\nregular 4 0,0 1,1\nfigure\nregular 4 0,0 0,1").puzzles.size == 2
}

test "a look-alike repeats no figure, even a later one" {
  first = Lesson.read("figure\n{walls}alike 2").puzzles[1].figure
  drawn = first.curves.map(curve => {
    ends = [curve.at(0.0), curve.at(1.0)].map(end => "{end.x.round_to(4)},{-end.y.round_to(4)}")
    "line {ends.join(" ")}\n"
  })

  puzzles = Lesson.read("figure\n{walls}alike 2\nfigure\n{drawn.join("")}").puzzles
  expect is_same_on_own_sheet(puzzles[2].figure, first)
  expect not is_same_on_own_sheet(puzzles[1].figure, first)
}

test "an alike is refused if its figure needs that many strokes, or if none is found" {
  expect outcome("{house_text}alike 2\nalike 1")
    .starts_with("1c: its figure already needs 1 stroke,")
  expect outcome_of("{walls}alike 1").starts_with("1b: its figure already needs 1 stroke,")
  expect outcome_of("{walls}alike 4").starts_with("1b: no new look-alike was found")
}

test "a grid has look-alikes down to three strokes" {
  expect outcome_of(grid_lines(4, 4) + "alike 5\nalike 3")
    .ends_with("1c  3 strokes, 6 odd junctions\n")
}
