import cli
import io
import ./key
import ./lineup { Entry }
import ./maker { Level }
import ./sheet

// Makes a maze for a paper ladder, and saves it and its key as SVG pages to print.
data Options {
  level: Level = :medium,  // how large a house, and how many side rooms
  seed: u32?,              // which puzzle to make; a random one if it's left out
  out: cli.File?,          // the folder to save in; this one if it's left out
}

Options is cli.Cli {
  level as "-l --level", seed as "-s --seed", out as "-o --out FOLDER"
}

// Any seed will do, but one that's picked for the user should be easy to copy from the page.
const random_seeds = 1_000_000

fn run(options: Options) {
  folder: Path = options.out?.path() else "."
  io.make_folders(folder)

  seed = options.seed else u32(Random.below(random_seeds))
  entry = Entry(options.level, seed)
  (puzzle, named, caption) = (entry.puzzle, entry.named, entry.caption())
  stem = "ladder-{options.level.name}-{seed}"
  io.save("{folder}/{stem}-plan.svg", sheet.draw(puzzle, named, caption))
  io.save("{folder}/{stem}-key.svg", key.draw(puzzle, named, caption))
  Console.print("Saved {stem}-plan.svg and {stem}-key.svg ({puzzle.key.size} moves).")
}

fn main() -> u8 {
  options = cli.read<Options>("ladder") catch e { return cli.report(e) }
  run(options) catch e { return io.report(1, "ladder: {e}") }
  0
}
