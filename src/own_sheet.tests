// What the command saves and prints for a good file of her own figures.
import server/scenarios { CommandResult, read_file }
import ./key
import ./lesson { Lesson }
import ./main { run_figures, with_tool }
import ./samples { envelope_text, house_text, rooms_text }
import ./worksheet

test "saves her own figures under their file's name, and prints their answers" with scenarios {
  text = """
    figure
    circle 0,0 1,0
    circle 0,0 0,1
    figure
    polygon 0,0 4,0 2,3 0,0
    figure
    line 0,0 0.1,0 6,0 6,6 0,6 0,0
    line 6,0 5.8,0
    line 0,0 3.1,3.1
    line 2.9,2.9 6,6
    polygon 0,6 6,6 3,9
    line 6,0 0,6
    """
  stdout = """
    Saved own-start-puzzles.svg
    Saved own-start-key.svg
    1a  1 stroke, 0 odd junctions
    1b  1 stroke, 0 odd junctions
    1c  1 stroke, 2 odd junctions

    """
  handout = Lesson.read(text).handout(["start"])
  with_tool(() => {
    expect run_figures("week2/start.txt", text) == CommandResult { exit_code: 0, stdout }
    expect read_file("sheets/own-start-puzzles.svg") == worksheet.draw(handout)
    expect read_file("sheets/own-start-key.svg") == key.draw(handout)
  })
}

test "a lesson may fill the sheet with figures and their look-alikes" with scenarios {
  text = """
    # The house
    {house_text}
    alike 3
    alike 2

    # The envelope
    {envelope_text}
    alike 1
    alike 3

    figure  # a star in a ring
    circle 0,0 0,5
    regular 3 0,0 0,5
    regular 3 0,0 0,-5
    figure  # a crossed square in a ring
    circle 3,3 0,0
    polygon 0,0 6,0 6,6 0,6
    line 0,0 6,6
    line 0,6 6,0
    {rooms_text}
    """
  stdout = """
    Saved own-lesson-puzzles.svg
    Saved own-lesson-key.svg
    1a  1 stroke, 2 odd junctions
    1b  3 strokes, 6 odd junctions
    1c  2 strokes, 4 odd junctions
    2a  2 strokes, 4 odd junctions
    2b  1 stroke, 2 odd junctions
    2c  3 strokes, 6 odd junctions
    3a  1 stroke, 0 odd junctions
    3b  2 strokes, 4 odd junctions
    3c  4 strokes, 8 odd junctions

    """
  with_tool(() => {
    expect run_figures("lesson.txt", text) == CommandResult { exit_code: 0, stdout }
  })
}

test "her figures may be exactly at the limits, and need six strokes" with scenarios {
  text = """
    figure  # corners 6 mm apart
    polygon 0,0 0.9,0 0.9,0.7 0.8,0.7 0.8,0.8 0.7,0.8 0.7,0.9 0,0.9
    figure  # odd junctions 9 mm apart
    polygon 0,0 0.6,0 0.6,0.4 0,0.4
    line 0.2,0 0.2,0.4
    line 0.3,0 0.3,0.4
    figure  # sixteen squares, six strokes
    polygon 0,0 4,0 4,4 0,4
    line 1,0 1,4
    line 2,0 2,4
    line 3,0 3,4
    line 0,1 4,1
    line 0,2 4,2
    line 0,3 4,3
    """
  stdout = """
    Saved own-tight-puzzles.svg
    Saved own-tight-key.svg
    1a  1 stroke, 0 odd junctions
    1b  2 strokes, 4 odd junctions
    1c  6 strokes, 12 odd junctions

    """
  with_tool(() => {
    expect run_figures("tight.txt", text) == CommandResult { exit_code: 0, stdout }
  })
}

test "a file may have a byte order mark, tabs, bare points and dots in its name" with scenarios {
  text = "\u{feff}figure\t# a corner 4 mm from a line\npolygon .0,0\t+54,0 54.,20 27,4 0,20\n"
    + "figure  # a radius of 2 mm\npolygon 0,0 54,0 27,27\ncircle 27,29 27,27\n"
  stdout = """
    Saved own-at.limits-puzzles.svg
    Saved own-at.limits-key.svg
    1a  1 stroke, 0 odd junctions
    1b  1 stroke, 0 odd junctions

    """
  with_tool(() => {
    expect run_figures("week.2/at.limits.txt", text) == CommandResult { exit_code: 0, stdout }
  })
}

test "figures that only come near to a fault are saved" with scenarios {
  text = """
    figure  # split beside a corner
    polygon 0,7 7,3 7.0000000003,3 8,3 9,9
    figure  # the walls meet the roof
    regular 3 0,0 0,5
    polygon -4.330127,-2.5 4.330127,-2.5 4.330127,-8 -4.330127,-8
    figure  # a crossed square
    polygon 0,0 6,0 6,6 0,6
    line 0,0 6,6
    line 0,6 6,0
    figure  # on its corner, it's printed smaller
    polygon 3,0 6,3 3,6 0,3
    line 3,0 3,6
    line 0,3 6,3
    figure
    circle 0,0 5,0
    line 5,0 0,5
    figure  # a shorter chord
    circle 0,0 5,0
    line 3,4 -3,4
    """
  stdout = """
    Saved own-good-puzzles.svg
    Saved own-good-key.svg
    1a  1 stroke, 0 odd junctions
    1b  1 stroke, 2 odd junctions
    1c  2 strokes, 4 odd junctions
    2a  2 strokes, 4 odd junctions
    2b  1 stroke, 2 odd junctions
    2c  1 stroke, 2 odd junctions

    """
  with_tool(() => {
    expect run_figures("good.txt", text) == CommandResult { exit_code: 0, stdout }
  })
}
