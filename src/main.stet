// strokes FOLDER [--level LEVEL] [--seed N]
// strokes FOLDER --figures FILE
import cli
import io
import system
import ./handout { Handout }
import ./key
import ./lesson { Lesson, Refusal }
import ./sheet { Level, Sheet }
import ./worksheet

// Makes a page of figures to trace in as few strokes as possible, and prints the answers.
data Options {
  folder: cli.File,    // where to save the pages
  level: Level?,       // how many lines the figures have, which is medium if you leave it out
  seed: u64?,          // make this sheet again, and not a random one
  figures: cli.File?,  // make the sheet from your own figures, which this file describes
}
  where figures is none or (level is none and seed is none),
    "--figures can't be given with --level or --seed"

Options is cli.Cli {
  folder as "FOLDER", level as "--level LEVEL", seed as "--seed N", figures as "--figures FILE"
}

// A random seed is kept short, since a teacher may copy it from a printed page.
const random_seeds = 1_000_000

// The files are named for their sheet, so one sheet never replaces a page of another.
fn save_page(folder: cli.File, handout: Handout, page: Str, contents: Str) {
  name = "{handout.name.join("-")}-{page}.svg"
  io.save("{folder.path()}/{name}", contents)
  io.write_stdout("Saved {name}\n")
}

// The file's name, without its folder and its last extension.
fn stem(path: Str) -> Str {
  (before, after) = path.cut_last('/')
  name = after else before
  (start, _) = name.cut_last('.')
  if start.is_empty() { name } else { start }
}

fn own_handout(file: cli.File) -> Handout {
  // A comment needn't be UTF-8. Anywhere else, a stray byte makes a bad instruction.
  text = io.read(file.path()).utf8_lossy()
  Lesson.read(text).handout([stem(file.text())])
}

fn run(options: Options) {
  // This comes first, so that a refusal leaves nothing behind.
  own = if options.figures is some(file) { own_handout(file) } else { none }
  io.make_folders(options.folder.path())
  handout = own else {
    seed = options.seed else u64(Random.below(random_seeds))
    Sheet.make(options.level else :medium, seed).handout()
  }

  save_page(options.folder, handout, "puzzles", worksheet.draw(handout))
  save_page(options.folder, handout, "key", key.draw(handout))
  io.write_stdout(handout.answers())
}

fn main() -> u8 {
  options = cli.read<Options>("strokes") catch e { return cli.report(e) }
  run(options) catch e {
    return match e {
      Refusal(refusal) => io.report(1, "strokes: {system.unquoted_line(refusal.message)}")
      io.Error(error) => io.report(1, "strokes: {error}")
    }
  }

  0
}
