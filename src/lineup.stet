// Which puzzles a book has, and in what order.
import ./entry { Entry }
import ./maker { Level }

const most_puzzles = 30

type Count = Int where 0 <= it <= most_puzzles

// How many puzzles of each level.
pub data Counts { easy: Count, medium: Count, hard: Count }
  where 1 <= easy + medium + hard <= most_puzzles

pub Counts is Shown {
  fn text(self) -> Text { "{@easy},{@medium},{@hard}" }
}

pub Counts is FromText {
  misfit = "must be three whole numbers that total 1 to 30, such as 3,2,1"

  fn read(text: Str) -> Counts? {
    [some(easy), some(medium), some(hard)] =
      text.split(',').map(digits => count_in(digits)) else return none
    if 1 <= easy + medium + hard <= most_puzzles { Counts { easy, medium, hard } } else { none }
  }
}

fn count_in(digits: Str) -> Count? { Count.of(try digits.parse_digits(10)) }

fn Counts.at(self, level: Level) -> Count {
  match level {
    :easy => @easy
    :medium => @medium
    :hard => @hard
  }
}

// Each level takes `seed` and those that follow. The sort is stable, so ties stay in that order.
pub fn choose(counts: Counts, seed: u32) -> List<Entry> {
  Level.all.flat_map(level => {
    entries = List.filled_by(counts.at(level), at => Entry(level, seed +% u32(at)))
    entries.sorted_by(entry => entry.puzzle.key.size)
  })
}
