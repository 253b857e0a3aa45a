// A sheet as it's printed, wherever its puzzles came from.
import ./puzzle { Puzzle }

// The parts of `name` tell sheets apart, as "easy" and "7" do. Puzzles fill the places in order.
pub data Handout { name: List<Text>, puzzles: List<Puzzle> }

// Places are named by their row and column, from 1a to 3c.
pub fn label(place: Size) -> Text { "{place / 3 + 1}{["a", "b", "c"][place % 3]}" }

pub fn Handout.answers(self) -> Text {
  var lines = ""
  for place, puzzle in @puzzles { lines.add("{label(place)}  {puzzle.answer()}\n") }
  lines
}
