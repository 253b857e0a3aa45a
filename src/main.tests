// These tests run the real main on a simulated machine.
import server/scenarios { CommandResult, read_file, run_command, write_file }
import ./samples { envelope_text, house_text, ringed_triangles_text, rooms_text, turned_house_text }

pub fn with_tool(scene: fn()) {
  scenarios.run(main, autostart: false, files: [("taken", "")], scene)
}

test "saves the sheet that the level and the seed name, and prints its answers" with scenarios {
  set_time_limit(120s)
  handout = Sheet.make(:easy, 5).handout()
  with_tool(() => {
    ran = run_command("class/week-1 --level easy --seed 5")
    expect ran.exit_code == 0 and ran.stderr == ""
    expect ran.stdout == "Saved easy-5-puzzles.svg\nSaved easy-5-key.svg\n" + handout.answers()
    expect read_file("class/week-1/easy-5-puzzles.svg") == worksheet.draw(handout)
    expect read_file("class/week-1/easy-5-key.svg") == key.draw(handout)
  })
}

test "a wrong command line exits with 2" with scenarios {
  arguments = each(
    "",
    "out --level tiny",
    "out --seed -1",
    "out --seed 18446744073709551616",
    "sheets --fill",
    "sheets --fill --level easy --seed 7",
  )

  with_tool(() => {
    ran = run_command(arguments)
    expect ran.exit_code == 2 and ran.stdout == ""
  })
}

test "a folder that can't be made exits with 1" with scenarios {
  with_tool(() => {
    ran = run_command("taken")
    expect ran.exit_code == 1 and ran.stdout == "" and ran.stderr.starts_with("strokes: \"taken\"")
  })
}

pub fn run_figures(path: Str, text: [u8]) -> CommandResult {
  write_file(path, text)
  run_command("sheets --figures {path}")
}

test "saves her own figures under their file's name, and prints their answers" with scenarios {
  text = """
    figure
    circle 0,0 1,0
    circle 0,0 0,1
    figure
    polygon 0,0 4,0 2,3 0,0
    figure
    line 0,0 0.1,0 6,0 6,6 0,6 0,0
    line 6,0 5.8,0
    line 0,0 3.1,3.1
    line 2.9,2.9 6,6
    polygon 0,6 6,6 3,9
    line 6,0 0,6
    """
  stdout = """
    Saved own-start-puzzles.svg
    Saved own-start-key.svg
    1a  1 stroke, 0 odd junctions
    1b  1 stroke, 0 odd junctions
    1c  1 stroke, 2 odd junctions

    """
  handout = Lesson.read(text).handout(["start"])
  with_tool(() => {
    expect run_figures("week2/start.txt", text) == CommandResult { exit_code: 0, stdout }
    expect read_file("sheets/own-start-puzzles.svg") == worksheet.draw(handout)
    expect read_file("sheets/own-start-key.svg") == key.draw(handout)
  })
}

expect stem("week.2/a.b.txt") == "a.b"
  and stem("week.2/start") == "start"
  and stem(".txt") == ".txt"

test "a lesson may fill the sheet with figures and their look-alikes" with scenarios {
  text = """
    # The house
    {house_text}
    alike 3
    alike 2

    # The envelope
    {envelope_text}
    alike 1
    alike 3

    figure  # a star in a ring
    circle 0,0 0,5
    regular 3 0,0 0,5
    regular 3 0,0 0,-5
    figure  # a crossed square in a ring
    circle 3,3 0,0
    polygon 0,0 6,0 6,6 0,6
    line 0,0 6,6
    line 0,6 6,0
    {rooms_text}
    """
  stdout = """
    Saved own-lesson-puzzles.svg
    Saved own-lesson-key.svg
    1a  1 stroke, 2 odd junctions
    1b  3 strokes, 6 odd junctions
    1c  2 strokes, 4 odd junctions
    2a  2 strokes, 4 odd junctions
    2b  1 stroke, 2 odd junctions
    2c  3 strokes, 6 odd junctions
    3a  1 stroke, 0 odd junctions
    3b  2 strokes, 4 odd junctions
    3c  4 strokes, 8 odd junctions

    """
  with_tool(() => {
    expect run_figures("lesson.txt", text) == CommandResult { exit_code: 0, stdout }
  })
}

test "her figures may be exactly at the limits, and need six strokes" with scenarios {
  text = """
    figure  # corners 6 mm apart
    polygon 0,0 0.9,0 0.9,0.7 0.8,0.7 0.8,0.8 0.7,0.8 0.7,0.9 0,0.9
    figure  # odd junctions 9 mm apart
    polygon 0,0 0.6,0 0.6,0.4 0,0.4
    line 0.2,0 0.2,0.4
    line 0.3,0 0.3,0.4
    figure  # sixteen squares, six strokes
    polygon 0,0 4,0 4,4 0,4
    line 1,0 1,4
    line 2,0 2,4
    line 3,0 3,4
    line 0,1 4,1
    line 0,2 4,2
    line 0,3 4,3
    """
  stdout = """
    Saved own-tight-puzzles.svg
    Saved own-tight-key.svg
    1a  1 stroke, 0 odd junctions
    1b  2 strokes, 4 odd junctions
    1c  6 strokes, 12 odd junctions

    """
  with_tool(() => {
    expect run_figures("tight.txt", text) == CommandResult { exit_code: 0, stdout }
  })
}

test "a file may have a byte order mark, tabs, bare points and dots in its name" with scenarios {
  text = "\u{feff}figure\t# a corner 4 mm from a line\npolygon .0,0\t+54,0 54.,20 27,4 0,20\n"
    + "figure  # a radius of 2 mm\npolygon 0,0 54,0 27,27\ncircle 27,29 27,27\n"
  stdout = """
    Saved own-at.limits-puzzles.svg
    Saved own-at.limits-key.svg
    1a  1 stroke, 0 odd junctions
    1b  1 stroke, 0 odd junctions

    """
  with_tool(() => {
    expect run_figures("week.2/at.limits.txt", text) == CommandResult { exit_code: 0, stdout }
  })
}

test "figures that only come near to a fault are saved" with scenarios {
  text = """
    figure  # split beside a corner
    polygon 0,7 7,3 7.0000000003,3 8,3 9,9
    figure  # the walls meet the roof
    regular 3 0,0 0,5
    polygon -4.330127,-2.5 4.330127,-2.5 4.330127,-8 -4.330127,-8
    figure  # a crossed square
    polygon 0,0 6,0 6,6 0,6
    line 0,0 6,6
    line 0,6 6,0
    figure  # on its corner, it's printed smaller
    polygon 3,0 6,3 3,6 0,3
    line 3,0 3,6
    line 0,3 6,3
    figure
    circle 0,0 5,0
    line 5,0 0,5
    figure  # a shorter chord
    circle 0,0 5,0
    line 3,4 -3,4
    """
  stdout = """
    Saved own-good-puzzles.svg
    Saved own-good-key.svg
    1a  1 stroke, 0 odd junctions
    1b  1 stroke, 2 odd junctions
    1c  2 strokes, 4 odd junctions
    2a  2 strokes, 4 odd junctions
    2b  1 stroke, 2 odd junctions
    2c  1 stroke, 2 odd junctions

    """
  with_tool(() => {
    expect run_figures("good.txt", text) == CommandResult { exit_code: 0, stdout }
  })
}

test "a refusal exits with 1, saves no page, and says where the fault is" with scenarios {
  crossed = "figure\npolygon 0,0 100,0 100,100 0,100\nline 0,0 100,100\nline 0,100 100,0\n"
  ringed = "figure\ncircle 0,0 5,0\n"
  turned_chord = "line 3.5723634,3.4983167 -3.5723634,3.4983167\n"
  (text, message) = each(
    ("{house_text}{crossed}line 55,0 55,100\n", "1b: the junctions or corners at 50,50 and 55,45"),
    ("figure\nregular 4 0,0 4,4\ncircle 0,0 2,0\n", "1a: it's in separate parts"),
    ("{house_text}figure\ncircle 0,0 1,0\n{turned_house_text}", "1a and 1c are the same figure"),
    (ringed + "line 5,0 0,5\n" + ringed + turned_chord, "1a and 1b are the same figure"),
    ("# Monday\n\nfigure\ncircle 0,0 5\n", "line 4: `5` isn't a point"),
    ("", "there's no `figure`"),
  )

  with_tool(() => {
    ran = run_figures("bad.txt", text)
    expect ran.exit_code == 1 and ran.stdout == "" and ran.stderr.starts_with("strokes: {message}")
    expect read_file("sheets/own-bad-puzzles.svg") is none
    expect read_file("sheets/own-bad-key.svg") is none
  })
}

test "a near miss is named, with a point that she can copy" with scenarios {
  roof = "regular 3 0,0 0,5\npolygon -4.33,-2.5 4.33,-2.5 4.33,-8 -4.33,-8\n"
  (shapes, typed, meant) = each(
    (roof, "4.33,-2.5 ", "4.330127"),
    ("regular 6 0,0 0,5\nline 4.33,2.5 -4.33,-2.5\n", "4.33,", "4.330127"),
    ("polygon -5,-5 5,-5 5,5 -5,5\ncircle 0,0 7.08,0\n", "5,5 ", "5.006316"),
  )

  with_tool(() => {
    ran = run_figures("miss.txt", "figure\n{shapes}")
    expect ran.exit_code == 1 and ran.stdout == "" and ran.stderr.starts_with("strokes: 1a: ")
    expect ["just misses", typed, meant].all(part => ran.stderr.contains(part))
  })
}

test "pasted line breaks end a comment, and count in a line's number" with scenarios {
  pasted = "figure\npolygon 0,0 6,0 6,6 0,6 # walls\u{2028}line 0,0 6,6\nfigure\n"
    + "polygon 0,0 6,0 6,4 0,4 # envelope\rline 0,0 6,4 # one flap\u{b}line 0,4 6,0\r\n"
  stdout = """
    Saved own-pasted-puzzles.svg
    Saved own-pasted-key.svg
    1a  1 stroke, 2 odd junctions
    1b  2 strokes, 4 odd junctions

    """
  with_tool(() => {
    expect run_figures("pasted.txt", pasted) == CommandResult { exit_code: 0, stdout }
    ran = run_figures("breaks.txt", "# Monday\r\n\rfigure\u{2029}circle 0,0 5\n")
    expect ran.exit_code == 1 and ran.stdout == "" and ran.stderr.starts_with("strokes: line 4:")
  })
}

test "a file that can't be read is refused, but a comment may hold any bytes" with scenarios {
  with_tool(() => {
    ran = run_command("sheets --figures missing.txt")
    expect ran.exit_code == 1 and ran.stdout == "" and ran.stderr.contains("missing.txt")
    expect run_figures("latin.txt", concat([house_text, "# caf", [u8(0xe9)]])).exit_code == 0
    expect run_figures("latin.txt", concat([house_text, [u8(0xe9)]])).stderr.contains("line 4")
  })
}

test "--figures with a level or a seed is a wrong command line" with scenarios {
  option = each("--level medium", "--seed 0", "--seed 7")
  with_tool(() => {
    write_file("house.txt", house_text)
    ran = run_command("sheets --figures house.txt {option}")
    expect ran.exit_code == 2 and ran.stdout == ""
  })
}

test "--fill fills the rest of her sheet, and names it for her file, the level and the seed"
    with scenarios {
  set_time_limit(120s)
  stdout = """
    Saved own-start-easy-7-puzzles.svg
    Saved own-start-easy-7-key.svg
    1a  1 stroke, 2 odd junctions
    1b  2 strokes, 4 odd junctions
    1c  3 strokes, 6 odd junctions
    2a  2 strokes, 4 odd junctions
    2b  3 strokes, 6 odd junctions
    2c  1 stroke, 2 odd junctions
    3a  3 strokes, 6 odd junctions
    3b  2 strokes, 4 odd junctions
    3c  1 stroke, 2 odd junctions

    """
  with_tool(() => {
    write_file("week2/start.txt", house_text + "alike 2\nalike 3\n")
    expect run_command("sheets --figures week2/start.txt --fill --level easy --seed 7")
      == CommandResult { exit_code: 0, stdout }
    for page in ["puzzles", "key"] {
      saved = read_file("sheets/own-start-easy-7-{page}.svg")
      expect saved is some(svg) and svg.contains(">own start easy 7<")
    }
  })
}

test "--fill goes on in a row that she has begun, and its level is medium" with scenarios {
  set_time_limit(120s)
  stdout = """
    Saved own-four-medium-2-puzzles.svg
    Saved own-four-medium-2-key.svg
    1a  1 stroke, 2 odd junctions
    1b  3 strokes, 6 odd junctions
    1c  2 strokes, 4 odd junctions
    2a  4 strokes, 8 odd junctions
    2b  1 stroke, 2 odd junctions
    2c  2 strokes, 4 odd junctions
    3a  4 strokes, 8 odd junctions
    3b  3 strokes, 6 odd junctions
    3c  1 stroke, 2 odd junctions

    """
  with_tool(() => {
    write_file("four.txt", "{house_text}alike 3\nalike 2\n{rooms_text}")
    expect run_command("sheets --figures four.txt --fill --seed 2")
      == CommandResult { exit_code: 0, stdout }
  })
}

test "--fill may come first, and fill eight places" with scenarios {
  set_time_limit(120s)
  stdout = """
    Saved own-rooms-hard-7-puzzles.svg
    Saved own-rooms-hard-7-key.svg
    1a  4 strokes, 8 odd junctions
    1b  3 strokes, 6 odd junctions
    1c  1 stroke, 0 odd junctions
    2a  1 stroke, 2 odd junctions
    2b  2 strokes, 4 odd junctions
    2c  3 strokes, 6 odd junctions
    3a  3 strokes, 6 odd junctions
    3b  4 strokes, 8 odd junctions
    3c  1 stroke, 2 odd junctions

    """
  with_tool(() => {
    write_file("rooms.txt", rooms_text)
    expect run_command("sheets --fill --seed 7 --level hard --figures rooms.txt")
      == CommandResult { exit_code: 0, stdout }
  })
}

test "--fill adds nothing to nine places, but still names the level and the seed" with scenarios {
  set_time_limit(120s)
  text = "{house_text}alike 3\nalike 2\n{envelope_text}alike 1\nalike 3\n"
    + "{rooms_text}alike 3\nalike 5\n"
  stdout = """
    Saved own-full-medium-0-puzzles.svg
    Saved own-full-medium-0-key.svg
    1a  1 stroke, 2 odd junctions
    1b  3 strokes, 6 odd junctions
    1c  2 strokes, 4 odd junctions
    2a  2 strokes, 4 odd junctions
    2b  1 stroke, 2 odd junctions
    2c  3 strokes, 6 odd junctions
    3a  4 strokes, 8 odd junctions
    3b  3 strokes, 6 odd junctions
    3c  5 strokes, 10 odd junctions

    """
  with_tool(() => {
    write_file("full.txt", text)
    expect run_command("sheets --figures full.txt --fill --level medium --seed 0")
      == CommandResult { exit_code: 0, stdout }
  })
}

test "with --fill, a bad figure, an empty file and a repeat are refused" with scenarios {
  set_time_limit(120s)
  (text, message) = each(
    ("{house_text}figure\npolygon 0,0 6,0 6,4 0,4\nline 6,4 9,6\n", "1b: there's a loose end"),
    ("# Nothing yet\n", "there's no `figure`"),
    (ringed_triangles_text, "1a and 1b would be the same figure"),
  )

  with_tool(() => {
    write_file("bad.txt", text)
    ran = run_command("sheets --figures bad.txt --fill --level easy --seed 7")
    expect ran.exit_code == 1 and ran.stdout == "" and ran.stderr.starts_with("strokes: {message}")
    expect read_file("sheets/own-bad-easy-7-puzzles.svg") is none
    expect read_file("sheets/own-bad-easy-7-key.svg") is none
  })
}

test "a new seed that would repeat her figure is passed over for another" {
  set_time_limit(120s)
  Random.below.answer_next(7)
  Random.below.answer_next(5)
  handout = filled_handout(Lesson.read(ringed_triangles_text), "ring", :easy, none)
  expect handout.name == ["own", "ring", "easy", "5"]
}
