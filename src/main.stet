// strokes FOLDER [--level LEVEL] [--seed N]
// strokes FOLDER --figures FILE [--fill [--level LEVEL] [--seed N]]
import cli
import io
import system
import ./handout { Handout }
import ./key
import ./lesson { Lesson }
import ./refusal { Refusal }
import ./saving { Page, save_pages }
import ./sheet { Level, Sheet }
import ./worksheet

// Makes a page of figures to trace in as few strokes as possible, and prints the answers.
data Options {
  folder: cli.File,    // where to save the pages
  level: Level?,       // how many lines the figures have, which is medium if you leave it out
  seed: u64?,          // make this sheet again, and not a random one
  figures: cli.File?,  // make the sheet from your own figures, which this file describes
  fill: Bool,          // with --figures, fill the other places from the level and seed's sheet
}
  where figures is none or fill or (level is none and seed is none),
    "--figures can't be given with --level or --seed, unless you add --fill",
    figures is not none or not fill, "--fill needs --figures"

Options is cli.Cli {
  folder as "FOLDER",
  level as "--level LEVEL",
  seed as "--seed N",
  figures as "--figures FILE",
  fill as "--fill"
}

// A random seed is kept short, since a teacher may copy it from a printed page.
const random_seeds = 1_000_000

// The file's name, without its folder and its last extension.
fn stem(path: Str) -> Str {
  (before, after) = path.cut_last('/')
  name = after else before
  (start, _) = name.cut_last('.')
  if start.is_empty() { name } else { start }
}

fn chosen_sheet(level: Level?, seed: u64?) -> Sheet {
  Sheet.make(level else :medium, seed else u64(Random.below(random_seeds)))
}

fn own_handout(file: cli.File, options: Options) -> Handout {
  // A comment needn't be UTF-8. Anywhere else, a stray byte makes a bad instruction.
  text = io.read(file.path()).utf8_lossy()
  lesson = Lesson.read(text)
  name = stem(file.text())
  if not options.fill { return lesson.handout([name]) }
  filled_handout(lesson, name, options.level, options.seed)
}

fn filled_handout(lesson: Lesson, name: Str, level: Level?, seed: u64?) -> Handout {
  loop {
    sheet = chosen_sheet(level, seed)
    filled = lesson.filled_from(sheet) catch refusal {
      // If she didn't choose the seed, she has nothing to mend, and another will do.
      if seed is none { continue }
      fail refusal
    }

    return filled.handout([name] + sheet.name())
  }
}

fn run(options: Options) {
  // A failure to print can't stop a page from being saved, and a failure to save prints nothing.
  claim before io.write_stdout(_) { save_pages returned _ }
  claim never uses Stdout except [io.write_stdout]

  // This comes first, so that a refusal leaves nothing behind.
  own = if options.figures is some(file) { own_handout(file, options) } else { none }
  io.make_folders(options.folder.path())
  handout = own else chosen_sheet(options.level, options.seed).handout()

  // The files are named for their sheet, so that sheets can share a folder.
  name = handout.name.join("-")
  puzzles = Page { file_name: "{name}-puzzles.svg", svg: worksheet.draw(handout) }
  key_page = Page { file_name: "{name}-key.svg", svg: key.draw(handout) }
  save_pages(options.folder.path(), puzzles, key_page)
  io.write_stdout("Saved {puzzles.file_name}\nSaved {key_page.file_name}\n" + handout.answers())
}

fn main() -> u8 {
  options = cli.read<Options>("strokes") catch e { return cli.report(e) }
  run(options) catch e {
    return match e {
      Refusal(refusal) => io.report(1, "strokes: {system.unquoted_line(refusal.message)}")
      io.Error(error) => io.report(1, "strokes: {error}")
    }
  }

  0
}
