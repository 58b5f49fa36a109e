// What a child finds in a book, as the command saves it.
import server/scenarios
import ./child { Board, ends_of, place_of }
import ./main { with_tool }
import ./reading { BackPages, in_squares, ladders, numbers_in, walls, words }
import ./saved

test "a child with just a book finds each puzzle's own hints and key, and no hint misleads"
    with scenarios {
  set_time_limit(120s)
  (counts, seed, is_two_sided) =
    each(("5,1,0", 340, false), ("1,0,1", 57, false), ("2,2,0", 15, false), ("4,1,0", 0, true))
  with_tool(() => {
    book = saved.book(counts, seed, is_two_sided)
    (pages, printed) = (book.pages(), book.output.lines())
    expect printed.last() == "Saved {book.name} ({pages.size} pages)."

    for at, line in printed[..printed.size - 1].filter(line => not line.starts_with("Ladders ")) {
      (title, paper) = ("Puzzle {at + 1}", in_squares(pages[at][0]))
      BackPages { first_hints, second_hints, key } = reading.back_pages(pages, pages[at], title)
      board = Board(paper)
      fewest = board.fewest_moves() else panic("there's no way out")
      [number, own_seed, moves, key_page] = numbers_in(line) else panic("expected four numbers")
      expect number == at + 1 and moves == fewest and pages[key_page - 1] == key[0]
      expect words(pages[at]).has(title)
        and words(pages[at]).any(text => text.ends_with("seed {own_seed}"))

      hint = reading.house_under(second_hints, title)
      pictures = key.flat_map(page => page[1..])
      expect pictures.all(picture => walls(in_squares(picture)) == walls(paper))
      expect walls(hint) == walls(paper) and reading.mat(hint) == reading.mat(paper)
      child.expect_way_out(board, pictures[1..], fewest)

      // The first hint's rooms are the key's side rooms, and each has the swing of its stop.
      rooms = reading.hinted_rooms(first_hints, title, paper)
      expect Set.of(rooms) == Set.of(reading.side_rooms(key[0]))
      (stops, lines) = (ladders(hint)[1..], reading.lines_under(second_hints, title))
      sweeps = hint.marks.filter(mark => mark.get("class") == "sweep")
      expect stops.size == lines.size == rooms.size
      for index, stop in stops {
        ends = ends_of(stop)
        before = board.fewest_moves_until(other => place_of(other) == place_of(ends))
          else panic("it can't get there")
        after = Board { ..board, start: ends }.fewest_moves() else panic("it can't get out")
        expect numbers_in(lines[index]) == [before, after] and before + after == fewest
        expect rooms[index].distance_to(sweeps[3 * index].middle()) == 0.0
      }
    }
  })
}

test "a first hint names every room that the key turns in and that no shortest walk enters"
    with scenarios {
  set_time_limit(120s)
  (counts, seed) = each(("1,0,0", 85), ("1,0,0", 269), ("0,0,1", 45))
  with_tool(() => {
    pages = saved.book(counts, seed).pages()
    BackPages { first_hints, key, .. } = reading.back_pages(pages, pages[0], "Puzzle 1")
    paper = in_squares(pages[0][0])
    expect child.turns_off_the_walks(paper, in_squares(key[0][1]))
      == Set.of(reading.hinted_rooms(first_hints, "Puzzle 1", paper))
  })
}

test "a child with a two-sided book finds ladders that just cover START, and cuts into nothing else"
    with scenarios {
  set_time_limit(120s)
  (counts, seed) = each(("2,2,1", 13), ("0,1,1", 13), ("1,0,1", 13), ("0,2,0", 5), ("1,0,0", 2))
  with_tool(() => {
    book = saved.book(counts, seed, is_two_sided: true)
    pages = book.pages()
    for at, page in pages { expect words(page).has("Page {at + 1}") }

    for at in 0..numbers_in(counts.replace(",", " ")).sum() {
      note = words(pages[at]).first_where(line => line.starts_with("Your ladder is on page "))
        else panic("no page is given")
      [number] = numbers_in(note) else panic("expected one page")
      expect book.output.contains(" are on page {number}.\n")

      start = reading.printed_size(child.start_of(pages[at][0]))
      cut_outs = reading.ladders_for(pages[number - 1][0], at + 1)
      expect cut_outs.map(ladder => reading.printed_size(ladder)) == List.filled(6, start)
    }

    // Scissors go through both sides of a sheet.
    cut = pages.chunks(2).filter(sides => sides.any(side => reading.dashed_boxes(side[0]).size > 0))
    [[front]] = cut else panic("expected one sheet, with nothing on its back")
    expect front.size == 1 and words(front).all(line => {
      line is "" | "Ladders to Cut Out" or line.cut(' ').0 is "Puzzle" | "Puzzles" | "Page"
    })
  })
}

test "a ladder that's cut from a two-sided book says which puzzle it's for" with scenarios {
  set_time_limit(120s)
  with_tool(() => {
    book = saved.book("1,1,1", 13, is_two_sided: true)
    expect book.output == """
      1. easy, seed 13, 25 moves, key on page 6
      2. medium, seed 13, 41 moves, key on page 7
      3. hard, seed 13, 81 moves, key on page 9
      Ladders for puzzle 1 are on page 11.
      Ladders for puzzle 2 are on page 11.
      Ladders for puzzle 3 are on page 11.
      Saved {book.name} (11 pages).

      """

    page = book.pages()[10][0]
    expect ladders(page).flat_map(ladder => reading.words_on(page, ladder))
      == [1, 2, 3].flat_map(puzzle => List.filled(6, "Puzzle {puzzle}"))
  })
}
