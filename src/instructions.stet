// Reads the teacher's file, which has one instruction per line.
import decimal { Unbounded }
import ./figure { max_strokes }
import ./grid { Position }
import ./handout { label }
import ./shapes { Kind, Sides }
import ./sketch { GivenShape, Sketch }

const max_places = 9
const max_coordinate = 1000

// The most circles and straight sides that one figure may be given.
const max_curves = 100

pub type Strokes = Int where 1 <= it <= max_strokes

// What she asks for in one place of the sheet. `original` is the place of a look-alike's figure.
pub type Entry = figure(Sketch) | alike(original: Size, strokes: Strokes)

// `advice` says what to mend. Lines are numbered from 1.
pub data BadLine { number: Int, advice: Text }

// The same, before its line is known.
data Mistake { advice: Text }

type Instruction = figure | alike(Strokes) | shapes(List<GivenShape>)

// A figure whose shapes are still being read.
data Draft { line_number: Int, shapes: List<GivenShape> }

// Returns the entries in the order of their places.
pub fn read_entries(text: Str) -> List<Entry> {
  var entries = List<Entry>(), draft: Draft? = none
  for index, line in with_line_feeds(text).lines() {
    number = index + 1
    words = line.cut('#').0.words().list()
    if words.is_empty() { continue }
    instruction = read_instruction(words[0], words[1..]) catch mistake {
      fail BadLine { number, advice: mistake.advice }
    }

    if instruction is :shapes(shapes) {
      edit open = draft else fail BadLine { number, advice: "put `figure` before this shape" }
      open.shapes.extend(shapes)
      if open.shapes.sum(shape => curve_count(shape.kind)) > max_curves {
        advice = "a figure may have at most {max_curves} circles and straight sides"
        fail BadLine { number, advice }
      }

      continue
    }

    if draft.take() is some(last) { entries.push(last.finished(entries.size)) }
    if entries.size >= max_places {
      fail BadLine { number, advice: "a sheet has only {max_places} places, and they're taken" }
    }

    if instruction is :alike(strokes) {
      original = entries.find_last_where(entry => entry is :figure(_))
        else fail BadLine { number, advice: "put a `figure` before this `alike`" }
      entries.push(:alike(original, strokes))
    } else {
      draft = Draft { line_number: number, shapes: [] }
    }
  }

  if draft is some(last) { entries.push(last.finished(entries.size)) }
  entries
}

// An editor may show any of these as a new line. CRLF comes first, so that it's one break.
const line_breaks: List<Text> = ["\r\n", "\r", "\u{b}", "\u{c}", "\u{85}", "\u{2028}", "\u{2029}"]

fn with_line_feeds(text: Str) -> Text {
  var plain: Text = text
  for line_break in line_breaks { plain = plain.replace(line_break, "\n") }
  plain
}

fn Draft.finished(self, place: Size) -> Entry {
  if @shapes.is_empty() {
    fail BadLine { number: @line_number, advice: "figure {label(place)} needs a shape after it" }
  }

  :figure(Sketch.of(@shapes))
}

fn curve_count(kind: Kind) -> Int {
  if kind is :polygon(sides) { sides } else { 1 }
}

fn read_instruction(name: Str, words: [Str]) -> Instruction {
  match name {
    "figure" => {
      if not words.is_empty() {
        fail Mistake { advice: "`figure` goes on a line of its own" }
      }

      :figure
    }
    "alike" => {
      strokes = read_strokes(words) else fail Mistake {
        advice: "`alike` needs just a number of strokes, from 1 to {max_strokes}",
      }

      :alike(strokes)
    }
    "line" => {
      points = read_points(words)
      if points.size < 2 { fail Mistake { advice: "a `line` needs two or more points" } }
      :shapes(sides_through(points))
    }
    "polygon" => {
      var points = read_points(words)
      if points.size > 0 and points[0] != points[points.size - 1] { points.push(points[0]) }
      if points.size < 4 {
        fail Mistake { advice: "a `polygon` needs three or more corners" }
      }

      :shapes(sides_through(points))
    }
    "circle" => {
      [origin, tip] = read_points(words)
        else fail Mistake { advice: "a `circle` needs its center, and then a point on it" }
      :shapes([GivenShape { kind: :circle, origin, tip }])
    }
    "regular" => {
      sides = read_sides(words) else fail Mistake { advice: "`regular` needs from 3 to 12 sides" }
      [origin, tip] = read_points(words[1..])
        else fail Mistake { advice: "`regular {sides}` needs its center, and then one corner" }
      :shapes([GivenShape { kind: :polygon(sides), origin, tip }])
    }
    else => fail Mistake {
      advice: "`{name}` isn't figure, alike, line, polygon, circle or regular",
    }
  }
}

fn sides_through(points: [Position]) -> List<GivenShape> {
  List.filled_by(points.size - 1, i => GivenShape {
    kind: :line,
    origin: points[i],
    tip: points[i + 1],
  })
}

fn read_strokes(words: [Str]) -> Strokes? {
  [word] = words else return none
  Strokes.of(try word.parse_digits(10))
}

fn read_sides(words: [Str]) -> Sides? { Sides.of(try (try words.first()).parse_digits(10)) }

fn read_points(words: [Str]) -> List<Position> {
  var points = List<Position>()
  for word in words {
    point = read_point(word) else fail Mistake {
      advice: "`{word}` isn't a point. Write x,y in decimals "
        + "from -{max_coordinate} to {max_coordinate}",
    }

    if points.last() == point {
      fail Mistake { advice: "`{word}` is the same as the point before it" }
    }

    points.push(point)
  }

  points
}

fn read_point(word: Str) -> Position? {
  (x, y) = word.cut(',')
  Position { x: try read_coordinate(x), y: try read_coordinate(try y) }
}

fn read_coordinate(text: Str) -> Unbounded? {
  if text.has('e') or text.has('E') { return none }
  number = try Unbounded.read(text)
  is_in_range = number.compare(Unbounded.of_int(-max_coordinate)) >= 0
    and number.compare(Unbounded.of_int(max_coordinate)) <= 0
  if is_in_range { number } else { none }
}
