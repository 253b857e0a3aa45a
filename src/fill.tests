// Filling the rest of her sheet from a seed's, first in a lesson and then by the command.
import server/scenarios { CommandResult, read_file, run_command, write_file }
import ./lesson { Lesson }
import ./main { with_tool }
import ./refusal { Refusal }
import ./samples { envelope_text, house_text, ringed_triangles_text, rooms_text }
import ./sheet { Sheet }

test "filling keeps her puzzles, and takes each place that's left from the same one of the sheet" {
  set_time_limit(120s)
  sheet = Sheet.make(:easy, 7)
  for count in 1..=9 {
    rectangles = List.filled_by(count, i => "figure\npolygon 0,0 10,0 10,{10 - i} 0,{10 - i}\n")
    lesson = Lesson.read(rectangles.join(""))
    filled = lesson.filled_from(sheet).puzzles
    expect filled[..count] == lesson.puzzles
    expect filled[count..] == sheet.handout().puzzles[count..]
  }
}

test "filling is refused if it would repeat her figure, unless she has taken the repeat's place" {
  set_time_limit(120s)
  sheet = Sheet.make(:easy, 7)
  expect Lesson.read(ringed_triangles_text).filled_from(sheet) fails Refusal {
    message: "1a and 1b would be the same figure, since 1b is filled from easy 7. "
      + "Choose another seed, or change your figure",
  }

  for text in [ringed_triangles_text + house_text, house_text + ringed_triangles_text] {
    expect Lesson.read(text).filled_from(sheet).puzzles.size == 9
  }
}

test "--fill fills the rest of her sheet, and names it for her file, the level and the seed"
    with scenarios {
  set_time_limit(120s)
  stdout = """
    Saved own-start-easy-7-puzzles.svg
    Saved own-start-easy-7-key.svg
    1a  1 stroke, 2 odd junctions
    1b  2 strokes, 4 odd junctions
    1c  3 strokes, 6 odd junctions
    2a  2 strokes, 4 odd junctions
    2b  3 strokes, 6 odd junctions
    2c  1 stroke, 2 odd junctions
    3a  3 strokes, 6 odd junctions
    3b  2 strokes, 4 odd junctions
    3c  1 stroke, 2 odd junctions

    """
  with_tool(() => {
    write_file("week2/start.txt", house_text + "alike 2\nalike 3\n")
    expect run_command("sheets --figures week2/start.txt --fill --level easy --seed 7")
      == CommandResult { exit_code: 0, stdout }
    for page in ["puzzles", "key"] {
      saved = read_file("sheets/own-start-easy-7-{page}.svg")
      expect saved is some(svg) and svg.contains(">own start easy 7<")
    }
  })
}

test "--fill goes on in a row that she has begun, and its level is medium" with scenarios {
  set_time_limit(120s)
  stdout = """
    Saved own-four-medium-2-puzzles.svg
    Saved own-four-medium-2-key.svg
    1a  1 stroke, 2 odd junctions
    1b  3 strokes, 6 odd junctions
    1c  2 strokes, 4 odd junctions
    2a  4 strokes, 8 odd junctions
    2b  1 stroke, 2 odd junctions
    2c  2 strokes, 4 odd junctions
    3a  4 strokes, 8 odd junctions
    3b  3 strokes, 6 odd junctions
    3c  1 stroke, 2 odd junctions

    """
  with_tool(() => {
    write_file("four.txt", "{house_text}alike 3\nalike 2\n{rooms_text}")
    expect run_command("sheets --figures four.txt --fill --seed 2")
      == CommandResult { exit_code: 0, stdout }
  })
}

test "--fill may come first, and fill eight places" with scenarios {
  set_time_limit(120s)
  stdout = """
    Saved own-rooms-hard-7-puzzles.svg
    Saved own-rooms-hard-7-key.svg
    1a  4 strokes, 8 odd junctions
    1b  3 strokes, 6 odd junctions
    1c  1 stroke, 0 odd junctions
    2a  1 stroke, 2 odd junctions
    2b  2 strokes, 4 odd junctions
    2c  3 strokes, 6 odd junctions
    3a  3 strokes, 6 odd junctions
    3b  4 strokes, 8 odd junctions
    3c  1 stroke, 2 odd junctions

    """
  with_tool(() => {
    write_file("rooms.txt", rooms_text)
    expect run_command("sheets --fill --seed 7 --level hard --figures rooms.txt")
      == CommandResult { exit_code: 0, stdout }
  })
}

test "--fill adds nothing to nine places, but still names the level and the seed" with scenarios {
  set_time_limit(120s)
  text = "{house_text}alike 3\nalike 2\n{envelope_text}alike 1\nalike 3\n"
    + "{rooms_text}alike 3\nalike 5\n"
  stdout = """
    Saved own-full-medium-0-puzzles.svg
    Saved own-full-medium-0-key.svg
    1a  1 stroke, 2 odd junctions
    1b  3 strokes, 6 odd junctions
    1c  2 strokes, 4 odd junctions
    2a  2 strokes, 4 odd junctions
    2b  1 stroke, 2 odd junctions
    2c  3 strokes, 6 odd junctions
    3a  4 strokes, 8 odd junctions
    3b  3 strokes, 6 odd junctions
    3c  5 strokes, 10 odd junctions

    """
  with_tool(() => {
    write_file("full.txt", text)
    expect run_command("sheets --figures full.txt --fill --level medium --seed 0")
      == CommandResult { exit_code: 0, stdout }
  })
}

test "with --fill, a bad figure, an empty file and a repeat are refused" with scenarios {
  set_time_limit(120s)
  (text, message) = each(
    ("{house_text}figure\npolygon 0,0 6,0 6,4 0,4\nline 6,4 9,6\n", "1b: there's a loose end"),
    ("# Nothing yet\n", "there's no `figure`"),
    (ringed_triangles_text, "1a and 1b would be the same figure"),
  )

  with_tool(() => {
    write_file("bad.txt", text)
    ran = run_command("sheets --figures bad.txt --fill --level easy --seed 7")
    expect ran.exit_code == 1 and ran.stdout == "" and ran.stderr.starts_with("strokes: {message}")
    expect read_file("sheets/own-bad-easy-7-puzzles.svg") is none
    expect read_file("sheets/own-bad-easy-7-key.svg") is none
  })
}
