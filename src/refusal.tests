// What the command says about a bad file of her own figures.
import server/scenarios { CommandResult, read_file, run_command }
import ./main { run_figures, with_tool }
import ./samples { house_text, turned_house_text }

test "a refusal exits with 1, saves no page, and says where the fault is" with scenarios {
  crossed = "figure\npolygon 0,0 100,0 100,100 0,100\nline 0,0 100,100\nline 0,100 100,0\n"
  ringed = "figure\ncircle 0,0 5,0\n"
  turned_chord = "line 3.5723634,3.4983167 -3.5723634,3.4983167\n"
  (text, message) = each(
    ("{house_text}{crossed}line 55,0 55,100\n", "1b: the junctions or corners at 50,50 and 55,45"),
    ("figure\nregular 4 0,0 4,4\ncircle 0,0 2,0\n", "1a: it's in separate parts"),
    ("{house_text}figure\ncircle 0,0 1,0\n{turned_house_text}", "1a and 1c are the same figure"),
    (ringed + "line 5,0 0,5\n" + ringed + turned_chord, "1a and 1b are the same figure"),
    ("# Monday\n\nfigure\ncircle 0,0 5\n", "line 4: `5` isn't a point"),
    ("", "there's no `figure`"),
  )

  with_tool(() => {
    ran = run_figures("bad.txt", text)
    expect ran.exit_code == 1 and ran.stdout == "" and ran.stderr.starts_with("strokes: {message}")
    expect read_file("sheets/own-bad-puzzles.svg") is none
    expect read_file("sheets/own-bad-key.svg") is none
  })
}

test "a near miss is named, with a point that she can copy" with scenarios {
  roof = "regular 3 0,0 0,5\npolygon -4.33,-2.5 4.33,-2.5 4.33,-8 -4.33,-8\n"
  (shapes, typed, meant) = each(
    (roof, "4.33,-2.5 ", "4.330127"),
    ("regular 6 0,0 0,5\nline 4.33,2.5 -4.33,-2.5\n", "4.33,", "4.330127"),
    ("polygon -5,-5 5,-5 5,5 -5,5\ncircle 0,0 7.08,0\n", "5,5 ", "5.006316"),
  )

  with_tool(() => {
    ran = run_figures("miss.txt", "figure\n{shapes}")
    expect ran.exit_code == 1 and ran.stdout == "" and ran.stderr.starts_with("strokes: 1a: ")
    expect ["just misses", typed, meant].all(part => ran.stderr.contains(part))
  })
}

test "pasted line breaks end a comment, and count in a line's number" with scenarios {
  pasted = "figure\npolygon 0,0 6,0 6,6 0,6 # walls\u{2028}line 0,0 6,6\nfigure\n"
    + "polygon 0,0 6,0 6,4 0,4 # envelope\rline 0,0 6,4 # one flap\u{b}line 0,4 6,0\r\n"
  stdout = """
    Saved own-pasted-puzzles.svg
    Saved own-pasted-key.svg
    1a  1 stroke, 2 odd junctions
    1b  2 strokes, 4 odd junctions

    """
  with_tool(() => {
    expect run_figures("pasted.txt", pasted) == CommandResult { exit_code: 0, stdout }
    ran = run_figures("breaks.txt", "# Monday\r\n\rfigure\u{2029}circle 0,0 5\n")
    expect ran.exit_code == 1 and ran.stdout == "" and ran.stderr.starts_with("strokes: line 4:")
  })
}

test "a file that can't be read is refused, but a comment may hold any bytes" with scenarios {
  with_tool(() => {
    ran = run_command("sheets --figures missing.txt")
    expect ran.exit_code == 1 and ran.stdout == "" and ran.stderr.contains("missing.txt")
    expect run_figures("latin.txt", concat([house_text, "# caf", [u8(0xe9)]])).exit_code == 0
    expect run_figures("latin.txt", concat([house_text, [u8(0xe9)]])).stderr.contains("line 4")
  })
}
