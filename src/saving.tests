import file_details
import system { FakeDisk }
import server/scenarios { main_host, read_file, run_command, write_file }
import ./key
import ./lesson { Lesson }
import ./main { run_figures, with_tool }
import ./samples { house_text }
import ./worksheet

test "if a folder has the key's name, nothing is saved or printed" with scenarios {
  with_tool(() => {
    write_file("sheets/own-house-key.svg/keep.txt", "A folder has the key's name.\n")
    ran = run_figures("house.txt", house_text)
    expect ran.exit_code == 1 and ran.stdout == "" and ran.stderr.contains("own-house-key.svg")
    expect read_file("sheets/own-house-puzzles.svg") is none
  })
}

// Runs the house over an old pair of pages. The disk fails once after `calls` calls, or from then
// on. Returns whether the run got that far.
fn check_failing_disk(calls: Size, recovers: Bool) -> Bool {
  handout = Lesson.read(house_text).handout(["house"])
  [puzzles_path, key_path] = ["sheets/own-house-puzzles.svg", "sheets/own-house-key.svg"]
  write_file(puzzles_path, "old")
  write_file(key_path, "old")
  failing = [Int(calls)] + List.filled(if recovers { 0 } else { 1000 }, 0)
  main_host().edit_disk(disk => { disk.failing_calls = failing })
  ran = run_command("sheets --figures house.txt")
  unused = main_host().edit_disk(disk => replace(edit disk.failing_calls, []).size)

  pages = [read_file(puzzles_path), read_file(key_path)]
  is_new = [pages[0] == worksheet.draw(handout), pages[1] == key.draw(handout)]
  expect is_new == [false, false] or pages.all(page => page != "old")
  expect [0, 1].all(i => is_new[i] or pages[i] == "old" or pages[i] is none)
  expect if ran.exit_code == 0 {
    is_new == [true, true]
  } else {
    ran.exit_code == 1 and ran.stdout == ""
  }

  unused < failing.size
}

test "wherever the disk fails, no new page is left beside an old one" with scenarios {
  set_time_limit(120s)
  recovers = each(true, false)
  with_tool(() => {
    write_file("house.txt", house_text)
    var calls = 0
    while check_failing_disk(calls, recovers) { calls += 1 }
    expect calls > 10
  })
}

test "a disk with room for just one page leaves both old ones" with scenarios {
  room = worksheet.draw(Lesson.read(house_text).handout(["house"])).size + 100
  paths = ["sheets/own-house-puzzles.svg", "sheets/own-house-key.svg"]
  with_tool(() => {
    write_file("house.txt", house_text)
    for path in paths { write_file(path, "old") }
    main_host().edit_disk(disk => { disk.free_bytes = room })
    ran = run_command("sheets --figures house.txt")
    expect ran.exit_code == 1 and ran.stdout == "" and ran.stderr.contains("own-house-key.svg")
    expect paths.all(path => read_file(path) == "old")
  })
}

test "pages keep their permissions, and a read-only one stops both from being replaced"
    with Fs, Disk, FileInfo, FileControl = FakeDisk.new() {
  pages = [Page { file_name: "puzzles", svg: "new" }, Page { file_name: "key", svg: "new" }]
  for page in pages { Fs.files["sheets/{page.file_name}"] = copy "old".bytes }
  file_details.chmod("sheets/key", 0o444)
  expect save_pages("sheets", pages[0], pages[1]) fails io.Error { reason: :denied, .. }
  expect io.read_text("sheets/puzzles") == "old" and io.read_text("sheets/key") == "old"

  // The folder needn't be readable, as one for handing in work isn't.
  file_details.chmod("sheets/key", 0o640)
  file_details.chmod("sheets", 0o300)
  save_pages("sheets", pages[0], pages[1])
  expect io.read_text("sheets/puzzles") == "new" and io.read_text("sheets/key") == "new"
  expect file_details.metadata("sheets/key", follow: false) is some(saved)
    and saved.mode & 0o777 == 0o640
}
