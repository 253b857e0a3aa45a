// strokes FOLDER [--level LEVEL] [--seed N]
import cli
import io
import ./key
import ./sheet { Level, Sheet, label }
import ./worksheet

// Makes a page of figures to trace in as few strokes as possible, and prints the answers.
data Options {
  folder: cli.File,        // where to save the pages
  level: Level = :medium,  // how many lines the figures have
  seed: u64?,              // make this sheet again, and not a random one
}

Options is cli.Cli {
  folder as "FOLDER", level as "--level LEVEL", seed as "--seed N"
}

// A random seed is kept short, since a teacher may copy it from a printed page.
const random_seeds = 1_000_000

fn answers(sheet: Sheet) -> Text {
  var lines = ""
  for row_index, row in sheet.rows {
    for column, puzzle in row.puzzles {
      lines.add("{label(row_index, column)}  {puzzle.answer()}\n")
    }
  }

  lines
}

// The names have the level and the seed, so one sheet never replaces a page of another.
fn save_page(folder: cli.File, sheet: Sheet, page: Str, contents: Str) {
  name = "{sheet.level.name}-{sheet.seed}-{page}.svg"
  io.save("{folder.path()}/{name}", contents)
  io.write_stdout("Saved {name}\n")
}

fn run(options: Options) {
  io.make_folders(options.folder.path())
  sheet = Sheet.make(options.level, options.seed else u64(Random.below(random_seeds)))
  save_page(options.folder, sheet, "puzzles", worksheet.draw(sheet))
  save_page(options.folder, sheet, "key", key.draw(sheet))
  io.write_stdout(answers(sheet))
}

fn main() -> u8 {
  options = cli.read<Options>("strokes") catch e { return cli.report(e) }
  run(options) catch e { return io.report(1, "strokes: {e}") }
  0
}
