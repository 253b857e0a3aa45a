// strokes FOLDER [--level LEVEL] [--seed N]
import cli
import io
import ./handout { Handout }
import ./key
import ./sheet { Level, Sheet }
import ./worksheet

// Makes a page of figures to trace in as few strokes as possible, and prints the answers.
data Options {
  folder: cli.File,        // where to save the pages
  level: Level = :medium,  // how many lines the figures have
  seed: u64?,              // make this sheet again, and not a random one
}

Options is cli.Cli {
  folder as "FOLDER", level as "--level LEVEL", seed as "--seed N"
}

// A random seed is kept short, since a teacher may copy it from a printed page.
const random_seeds = 1_000_000

// The files are named for their sheet, so one sheet never replaces a page of another.
fn save_page(folder: cli.File, handout: Handout, page: Str, contents: Str) {
  name = "{handout.series}-{handout.name}-{page}.svg"
  io.save("{folder.path()}/{name}", contents)
  io.write_stdout("Saved {name}\n")
}

fn run(options: Options) {
  io.make_folders(options.folder.path())
  handout = Sheet.make(options.level, options.seed else u64(Random.below(random_seeds))).handout()
  save_page(options.folder, handout, "puzzles", worksheet.draw(handout))
  save_page(options.folder, handout, "key", key.draw(handout))
  io.write_stdout(handout.answers())
}

fn main() -> u8 {
  options = cli.read<Options>("strokes") catch e { return cli.report(e) }
  run(options) catch e { return io.report(1, "strokes: {e}") }
  0
}
