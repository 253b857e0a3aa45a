// These tests run the real main on a simulated machine, and try its command line. The helpers also
// serve own_sheet.tests, refusal.tests, saving.tests and fill.tests.
import server/scenarios { CommandResult, read_file, run_command, write_file }
import ./samples { house_text, ringed_triangles_text }

pub fn with_tool(scene: fn()) {
  scenarios.run(main, autostart: false, files: [("taken", "")], scene)
}

pub fn run_figures(path: Str, text: [u8]) -> CommandResult {
  write_file(path, text)
  run_command("sheets --figures {path}")
}

test "saves the sheet that the level and the seed name, and prints its answers" with scenarios {
  set_time_limit(120s)
  handout = Sheet.make(:easy, 5).handout()
  with_tool(() => {
    ran = run_command("class/week-1 --level easy --seed 5")
    expect ran.exit_code == 0 and ran.stderr == ""
    expect ran.stdout == "Saved easy-5-puzzles.svg\nSaved easy-5-key.svg\n" + handout.answers()
    expect read_file("class/week-1/easy-5-puzzles.svg") == worksheet.draw(handout)
    expect read_file("class/week-1/easy-5-key.svg") == key.draw(handout)
  })
}

test "a wrong command line exits with 2" with scenarios {
  arguments = each(
    "",
    "out --level tiny",
    "out --seed -1",
    "out --seed 18446744073709551616",
    "sheets --fill",
    "sheets --fill --level easy --seed 7",
  )

  with_tool(() => {
    ran = run_command(arguments)
    expect ran.exit_code == 2 and ran.stdout == ""
  })
}

test "--figures with a level or a seed is a wrong command line" with scenarios {
  option = each("--level medium", "--seed 0", "--seed 7")
  with_tool(() => {
    write_file("house.txt", house_text)
    ran = run_command("sheets --figures house.txt {option}")
    expect ran.exit_code == 2 and ran.stdout == ""
  })
}

test "a folder that can't be made exits with 1" with scenarios {
  with_tool(() => {
    ran = run_command("taken")
    expect ran.exit_code == 1 and ran.stdout == "" and ran.stderr.starts_with("strokes: \"taken\"")
  })
}

expect stem("week.2/a.b.txt") == "a.b"
  and stem("week.2/start") == "start"
  and stem(".txt") == ".txt"

test "a new seed that would repeat her figure is passed over for another" {
  set_time_limit(120s)
  Random.below.answer_next(7)
  Random.below.answer_next(5)
  handout = filled_handout(Lesson.read(ringed_triangles_text), "ring", :easy, none)
  expect handout.name == ["own", "ring", "easy", "5"]
}
