// What a child finds on a single puzzle's pages, as the command saves them.
import server/scenarios
import ./child { Board }
import ./main { with_tool }
import ./maker { Level }
import ./reading { around, in_squares, walls, words }
import ./samples
import ./saved { SavedPuzzle }

test "a child with just the saved pages can follow the key, and finds no shorter way"
    with scenarios {
  set_time_limit(120s)
  (level, seed) = each(samples.printed)
  with_tool(() => {
    SavedPuzzle { output, paper, key } = saved.puzzle(level, seed)
    board = Board(paper)
    fewest = board.fewest_moves() else panic("there's no way out")
    expect output.ends_with("({fewest} moves).\n")
    expect paper.marks.any(mark => mark.text.ends_with("in {fewest} moves?"))
    expect key[0].marks.any(mark => mark.text.starts_with("The fewest moves: {fewest},"))

    child.expect_way_out(board, key[2..], fewest)
  })
}

test "on the saved pages, side rooms have walls, and are just where the key turns off the walks"
    with scenarios {
  set_time_limit(120s)
  (level, seed) = each(samples.for_side_rooms)
  with_tool(() => {
    SavedPuzzle { paper, key, .. } = saved.puzzle(level, seed)
    side_rooms = reading.side_rooms(key)
    start = child.squares_under(around(child.start_of(paper)))
    expect side_rooms.size >= level.side_rooms and start.size == level.length

    for room in side_rooms {
      lengths = child.walls_around(paper, room).values()
      expect reading.rooms(paper).has(room) and lengths.size >= 2
      expect lengths.all(length => length >= 1)
    }

    expect child.turns_off_the_walks(paper, in_squares(key[1])) == Set.of(side_rooms)
  })
}

test "a key doesn't give a side room away by turning in it at move 1" with scenarios {
  (level, seed): (Level, u32) = each((:easy, 15), (:medium, 16))
  with_tool(() => {
    turns = words(saved.puzzle(level, seed).key).filter(line => line.contains(", at move "))
    expect not turns.is_empty() and turns.filter(turn => turn.ends_with(" at move 1")) == []
  })
}

test "a single hard key's numbers can be under 6 points, and a book of that puzzle has larger ones"
    with scenarios {
  set_time_limit(120s)
  with_tool(() => {
    SavedPuzzle { output, key, .. } = saved.puzzle(:hard, 836099)
    expect output
      == "Saved ladder-hard-836099-plan.svg and ladder-hard-836099-key.svg (109 moves).\n"
    pages = saved.book("0,0,1", 836099).pages()
    expect walls(in_squares(pages[0][0])) == walls(in_squares(key[1]))

    (single, in_book) =
      (reading.position_sizes(key), pages.flat_map(page => reading.position_sizes(page)))
    expect single.last()?.0 == 109 and in_book.size == single.size
    for at, (position, size) in single {
      expect size < 6.0 and in_book[at].0 == position and in_book[at].1 > size
      expect position >= 100 or in_book[at].1 >= 9.0
    }
  })
}
