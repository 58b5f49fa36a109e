// Has the command save a puzzle or a book, and reads it back. Call these inside `main.with_tool`.
import server/scenarios { read_file, run_command }
import ./maker { Level }
import ./reading
import ./svg { Picture }

pub fn file(path: Str) -> Text { read_file("./{path}") else panic("{path} wasn't saved") }

fn output_of(options: Str) -> Text {
  ran = run_command(options)
  expect ran.exit_code == 0 and ran.stderr == ""
  ran.stdout
}

pub data SavedPuzzle {
  output: Text,
  paper: Picture,  // The child's page, measured in squares.
  key: List<Picture>,
}

pub fn puzzle(level: Level, seed: u32) -> SavedPuzzle {
  output = output_of("--level {level.name} --seed {seed}")
  stem = "ladder-{level.name}-{seed}"
  paper = reading.in_squares(svg.read(file("{stem}-plan.svg"))[0])
  SavedPuzzle { output, paper, key: svg.read(file("{stem}-key.svg")) }
}

pub data SavedBook { output: Text, name: Text, html: Text }

pub fn book(counts: Str, seed: Int, is_two_sided: Bool = false) -> SavedBook {
  (option, ending) = if is_two_sided { ("--two-sided", "-two-sided") } else { ("", "") }
  output = output_of("--book {counts} --seed {seed} {option}")
  name = "ladder-book-{counts.replace(",", "-")}-seed-{seed}{ending}.html"
  SavedBook { output, name, html: file(name) }
}

pub fn SavedBook.pages(self) -> List<List<Picture>> { reading.book_pages(@html) }
