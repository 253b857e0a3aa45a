// These tests run the real main on a simulated machine.
import server/scenarios { read_file, run_command }

fn with_tool(scene: fn()) {
  scenarios.run(main, autostart: false, files: [("taken", "")], scene)
}

test "saves the sheet that the level and the seed name, and prints its answers" with scenarios {
  set_time_limit(120s)
  handout = Sheet.make(:easy, 5).handout()
  with_tool(() => {
    ran = run_command("class/week-1 --level easy --seed 5")
    expect ran.exit_code == 0 and ran.stderr == ""
    expect ran.stdout == "Saved easy-5-puzzles.svg\nSaved easy-5-key.svg\n" + handout.answers()
    expect read_file("class/week-1/easy-5-puzzles.svg") == worksheet.draw(handout)
    expect read_file("class/week-1/easy-5-key.svg") == key.draw(handout)
  })
}

test "a wrong command line exits with 2" with scenarios {
  arguments = each("", "out --level tiny", "out --seed -1", "out --seed 18446744073709551616")
  with_tool(() => {
    ran = run_command(arguments)
    expect ran.exit_code == 2 and ran.stdout == ""
  })
}

test "a folder that can't be made exits with 1" with scenarios {
  with_tool(() => {
    ran = run_command("taken")
    expect ran.exit_code == 1 and ran.stdout == "" and ran.stderr.starts_with("strokes: \"taken\"")
  })
}
