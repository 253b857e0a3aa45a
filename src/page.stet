// The layout that the puzzles and their key share, so that each answer is where its puzzle is.
import markup
import vectors { vec2 }
import ./handout { Handout, label }
import ./puzzle { Puzzle }
import ./svg { Font }

const margin = 14.0
const body_font = Font { size: 3.7 }
const name_font = Font { size: 3.0, anchor: "end", color: "#777" }
const room_beside_title = 54.0

// The lines of `introduction` go above the figures, and those of `conclusion` below them.
pub data Wording { title: Text, introduction: List<Text>, conclusion: List<Text> }

// `picture` draws a puzzle around (0, 0).
pub fn lay_out(
  handout: Handout,
  wording: Wording,
  picture: fn(Puzzle) -> Html,
  caption: fn(Puzzle) -> Text,
) -> Text {
  var content: List<Html> = [
    svg.text(wording.title, vec2(margin, 20.0), Font { size: 7.5, weight: "bold" }),
    sheet_name(handout.name.join(" ")),
  ]

  content += paragraph(wording.introduction, 28.5, 5.2)
  for place, puzzle in handout.puzzles {
    name = label(place)
    center = vec2(41.0 + 64.0 * F64(place % 3), 74.0 + 72.0 * F64(place / 3))
    content.push("""
      <g id="figure-{name}" transform="translate({svg.coordinates(center)})">
      {picture(puzzle)}{captioned(name, caption(puzzle))}</g>

      """)
  }

  svg.document(wording.title, content + paragraph(wording.conclusion, 266.0, 6.5))
}

// A name that's too long to go beside the title goes above it, and is made smaller if it has to be.
fn sheet_name(name: Str) -> Html {
  width = widest(name)
  right = 210.0 - margin
  if width * name_font.size <= room_beside_title {
    return svg.text(name, vec2(right, 20.0), name_font)
  }

  size = min(name_font.size, (right - margin) / width)
  svg.text(name, vec2(right, 13.0), Font { ..name_font, size })
}

// How wide the text can be, in multiples of its font size.
fn widest(text: Str) -> F64 {
  narrow = text.char_list().count(char => {
    char is 'a'..='z' | '0'..='9' | ' ' | '-' | '_' | '.' and char is not 'm' | 'w'
  })

  0.6 * F64(narrow) + 1.05 * F64(text.char_count() - narrow)
}

fn captioned(name: Str, caption: Str) -> List<Html> {
  [
    svg.text(name, vec2(-27.0, 36.0), Font { size: 3.7, weight: "bold" }),
    svg.text(caption, vec2(-21.0, 36.0), Font { size: 3.1 }),
  ]
}

fn paragraph(lines: [Text], top: F64, spacing: F64) -> List<Html> {
  List.filled_by(
    lines.size,
    i => svg.text(lines[i], vec2(margin, top + spacing * F64(i)), body_font),
  )
}
