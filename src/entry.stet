// A puzzle as it goes on paper, whether on pages of its own or in a book.
import ./drawing
import ./floor { Room }
import ./maker { Level }
import ./puzzle { Puzzle }

// A puzzle, with all else that its pages show.
pub data Entry { level: Level, seed: u32, puzzle: Puzzle, named: Map<Room, Text> }

pub fn Entry.new(level: Level, seed: u32) -> Entry {
  Entry.of(maker.make(level, seed), level, seed)
}

pub fn Entry.of(take puzzle: Puzzle, level: Level, seed: u32) -> Entry {
  named = drawing.room_names(puzzle.plan, seed)
  Entry { level, seed, puzzle, named }
}

pub fn Entry.caption(self) -> Text { "level {@level.name}, seed {@seed}" }
