// The children's page. It leads up to the rule, but doesn't give it away.
import markup
import ./handout { Handout }
import ./page { Wording }
import ./puzzle { Puzzle }
import ./svg

const wording = Wording {
  title: "How few brush strokes?",
  introduction: [
    "Trace each figure without going over any line twice. A stroke lasts until you lift your pencil.",
    "1.  Which figures need just one stroke? How few strokes do the others take?",
    "2.  A junction is where three or more lines meet. Count the lines at each, and ring it if the count is odd.",
  ],
  conclusion: [
    "3.  Look at where your strokes start and stop. What do you notice?  ________________________________",
    "4.  How can you tell how many strokes a figure needs, without tracing it? Why does that work?",
    "_______________________________________________________________________________________",
  ],
}

pub fn draw(handout: Handout) -> Text {
  page.lay_out(handout, wording, picture, _ => "Strokes ____   Odd junctions ____")
}

// The lines are gray, so that a pencil shows on top of them.
fn picture(puzzle: Puzzle) -> Html {
  """
    <path class="figure" d="{svg.outline(puzzle.figure.curves)}" fill="none" stroke="#777" stroke-width="0.7"/>

    """
}
