// How many circles and straight sides each figure has.
fn sizes(text: Str) -> List<Int> {
  read_entries(text).filter_map(entry => {
    if entry is :figure(sketch) { Int(sketch.curves.size) } else { none }
  })
}

test "each shape adds its circle or its sides to the last figure" {
  expect sizes("figure\nline 0,0 1,0 1,1\nfigure\ncircle 0,0 1,0\nregular 12 0,0 0,1") == [2, 13]
  expect sizes("figure\npolygon 0,0 4,0 2,3\nfigure\npolygon 0,0 4,0 2,3 0.0,-0") == [3, 3]
}

test "blank lines, comments, tabs and Windows' line ends are ignored" {
  expect sizes("\u{feff}# Monday\r\n\r\n figure# one\r\n\tline 0,0 \t1,0 # 2,2\r\n") == [1]
  expect sizes("# figure\n\n") == []
}

test "a no-break space, or a byte order mark in mid-file, is refused with its line" {
  unseen = each("line\u{a0}0,0 1,0", "line 0,0 1,0\u{a0}", "\u{feff}figure")
  expect sizes("figure\ncircle 0,0 1,0\n{unseen}\ncircle 0,0 2,0") fails BadLine { number: 3, .. }
}

table Break           | text: Str {
  line_feed           | "\n"
  windows             | "\r\n"
  carriage_return     | "\r"
  vertical_tab        | "\u{b}"
  form_feed           | "\u{c}"
  next_line           | "\u{85}"
  line_separator      | "\u{2028}"
  paragraph_separator | "\u{2029}"
}

data WrittenLine { has_shape: Bool, has_comment: Bool, end: Break }

type WrittenLines = List<WrittenLine> where it.size <= 20

test "every line that she sees is read and counted, whatever ends it" (lines: WrittenLines) {
  var text = "figure\ncircle 0,0 1,0\n"
  for line in lines {
    // The space keeps an empty line's LF from joining the CR before it.
    text.add(if line.has_shape { "line 0,0 1,0" } else { " " })
    if line.has_comment { text.add("# walls") }
    text.add(line.end.text)
  }

  expect sizes(text) == [1 + lines.count(line => line.has_shape)]
  expect sizes(text + "mistake") fails BadLine {
    number: lines.size + 3,
    advice: "`mistake` isn't figure, alike, line, polygon, circle or regular",
  }
}

test "nothing else ends a comment" (character: Char) {
  is_break = Break.all.any(each => each.text == "{character}")
  expect sizes("figure\ncircle 0,0 1,0 # {character}line 0,0 1,0") == [1 + Int(is_break)]
}

test "a coordinate is a decimal from -1000 to 1000" {
  good = each("-1000", "1000.000", "+3", ".5", "5.", "007", "0.{"0".repeat(400)}1")
  expect sizes("figure\nline 0,0 {good},0\nfigure\nline 0,0 0,{good}") == [1, 1]
}

test "anything else is no coordinate" {
  bad = each(
    "1000.00000000000000001",
    "-1001",
    "1e2",
    "1E2",
    "nan",
    "inf",
    "",
    ".",
    "-",
    "1,2",
    "½",
  )
  point = each("{bad},1", "1,{bad}")
  expect sizes("figure\nline 0,0 {point}") fails BadLine { number: 2, .. }
}

test "a bad instruction is refused with its line" {
  bad = each(
    "square 0,0 1,1",
    "Figure",
    "figure house",
    "alike",
    "alike 0",
    "alike 7",
    "alike 2.5",
    "alike 2 3",
    "line",
    "line 0,0",
    "line 0,0 1,1 1.0,1.00 2,0",
    "line 0, 0 1, 1",
    "polygon",
    "polygon 0,0",
    "polygon 0,0 1,1",
    "polygon 0,0 1,1 0,0",
    "polygon 0,0 1,1 2,0 0,0 0,0",
    "circle 0,0 5",
    "circle 0,0 0,0",
    "circle 0,0 1,0 2,0",
    "regular",
    "regular 0,0 1,0",
    "regular 2 0,0 1,0",
    "regular 13 0,0 1,0",
    "regular 4 1,1",
    "regular 4 1,1 1,1",
  )

  text = "figure # one\ncircle 0,0 1,0\n\n{bad}\ncircle 0,0 1,0"
  expect sizes(text) fails BadLine { number: 4, .. }
}

test "a shape needs a figure, and a figure needs a shape" {
  expect sizes("\ncircle 0,0 1,0\nfigure") fails BadLine { number: 2, .. }
  expect sizes("\nfigure\nfigure\ncircle 0,0 1,0") fails BadLine { number: 2, .. }
  expect sizes("figure\ncircle 0,0 1,0\nfigure\n\n") fails BadLine { number: 3, .. }
}

test "a figure has at most 100 circles and sides" {
  hundred =
    "figure\n" + "regular 12 0,0 1,0\n".repeat(8) + "polygon 0,0 1,0 0,1 0,0\ncircle 0,0 1,0\n"
  expect sizes(hundred + hundred) == [100, 100]
  expect sizes(hundred + "line 0,0 1,0") fails BadLine { number: 12, .. }
}

test "a sheet has at most nine places" {
  figure = "figure\ncircle 0,0 1,0\n"
  expect sizes(figure.repeat(9)).size == 9
  expect sizes(figure.repeat(10)) fails BadLine { number: 19, .. }
  expect sizes(figure + "alike 2\n".repeat(9)) fails BadLine { number: 11, .. }
}

test "an alike is of the last figure, and no shapes follow it" {
  figure = "figure\ncircle 0,0 1,0\n"
  entries = read_entries("{figure}alike 6\n{figure}alike 1\nalike 2")
  expect entries is [:figure(_), :alike(0, 6), :figure(_), :alike(2, 1), :alike(2, 2)]
  expect sizes("\nalike 2\n{figure}") fails BadLine { number: 2, .. }
  expect sizes("figure\nalike 2") fails BadLine { number: 1, .. }
  expect sizes("{figure}alike 2\nline 0,0 1,0") fails BadLine { number: 4, .. }
}
