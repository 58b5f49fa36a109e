import cli
import io
import ./book { Book }
import ./entry { Entry }
import ./key
import ./lineup { Counts }
import ./maker { Level }
import ./sheet

// Makes a maze for a paper ladder, and saves it and its key as SVG pages to print.
// With --book, it saves one HTML file of many mazes, with hints and keys at the back.
// Print a book on one side only, unless it's made with --two-sided.
data Options {
  level: Level?,    // how large a house, and how many side rooms; medium if it's left out
  book: Counts?,    // how many easy, medium and hard puzzles, as in 3,2,1; 1 to 30 in all
  two_sided: Bool,  // with --book, put the ladders on a last sheet, to print on both sides
  seed: u32?,       // which puzzle to make, or a book's first; a random one if it's left out
  out: cli.File?,   // the folder to save in; this one if it's left out
}

Options is cli.Cli {
  level as "-l --level",
  book as "--book E,M,H",
  two_sided as "--two-sided",
  seed as "-s --seed",
  out as "-o --out FOLDER"
}

// If the parser and `check_combination` both find a mistake, the second is the one that's reported.
fn read_options() -> Options {
  options = cli.read<Options>("ladder") catch e {
    if e.reason != :help { check_combination(has_level: "{e.name}" is "-l" | "--level") }
    fail e
  }

  check_combination(has_level: options.level is not none)
  options
}

// This goes by the command line's words, since it may not have parsed. A book has its own levels,
// so even a misspelled --level is refused for being beside it.
fn check_combination(has_level: Bool) {
  has_book = Env.args().any(word => word == "--book" or word.starts_with("--book="))
  is_two_sided = Env.args().any(word => word == "--two-sided")
  if has_book and has_level {
    fail cli.invalid("ladder", "--level can't be used with --book")
  }

  if is_two_sided and not has_book {
    fail cli.invalid("ladder", "--two-sided can only be used with --book")
  }
}

// Any seed will do, but one that's picked for the user should be easy to copy from the page.
const random_seeds = 1_000_000

// Returns the exit code.
fn save_puzzle(folder: Path, level: Level, seed: u32) -> u8 {
  stem = "ladder-{level.name}-{seed}"
  (plan_name, key_name) = ("{stem}-plan.svg", "{stem}-key.svg")
  {
    io.make_folders(folder)
    entry = Entry(level, seed)
    io.save("{folder}/{plan_name}", sheet.draw(entry))
    io.save("{folder}/{key_name}", key.draw(entry))
    Console.print("Saved {plan_name} and {key_name} ({entry.puzzle.key.size} moves).")
  } catch e {
    return io.report(1, "ladder: {e}")
  }

  0
}

// Returns the exit code.
fn save_book(folder: Path, counts: Counts, seed: u32, is_two_sided: Bool) -> u8 {
  ending = if is_two_sided { "-two-sided" } else { "" }
  name = "ladder-book-{counts.easy}-{counts.medium}-{counts.hard}-seed-{seed}{ending}.html"
  {
    io.make_folders(folder)
    book = Book(lineup.choose(counts, seed), is_two_sided)
    io.save("{folder}/{name}", book.draw())
    for line in book.contents() { Console.print(line) }
    Console.print("Saved {name} ({book.page_count()} pages).")
  } catch e {
    return io.report(1, "ladder: can't save {name}: {e}")
  }

  0
}

fn main() -> u8 {
  options = read_options() catch e { return cli.report(e) }
  folder: Path = options.out?.path() else "."
  seed = options.seed else u32(Random.below(random_seeds))
  if options.book is some(counts) {
    save_book(folder, counts, seed, options.two_sided)
  } else {
    save_puzzle(folder, options.level else :medium, seed)
  }
}
