// These tests run the real main on a simulated machine.
import codec
import sha256
import server/scenarios { main_host, read_file, run_command, write_file }
import ./child { Board, ends_of, place_of }
import ./maker { Level }
import ./reading { BackPages, around, in_squares, ladders, numbers_in, walls, words }
import ./samples
import ./saved { SavedPuzzle }

fn with_tool(scene: fn()) {
  scenarios.run(main, autostart: false, files: [("taken", "")], scene)
}

test "it saves the pages in a new folder, and the same ones for the same seed" with scenarios {
  with_tool(() => {
    ran = run_command("--level easy --seed 7 --out class/monday")
    expect ran.exit_code == 0 and ran.stdout.starts_with("Saved ladder-easy-7-plan.svg")
    expect run_command("-l easy -s 7") == ran

    for name in ["ladder-easy-7-plan.svg", "ladder-easy-7-key.svg"] {
      page = saved.file("class/monday/{name}")
      expect page.starts_with("<svg") and read_file("./{name}") == page
      expect page.contains(`width="190mm" height="254mm" viewBox="0 0 760 1016"`)
      expect page.contains("The Key") == name.contains("key")
    }
  })
}

// These are hashes of the plan followed by the key, as earlier versions saved them.
test "a single puzzle's output and pages stay the same, byte for byte" with scenarios {
  set_time_limit(120s)
  (options, stem, moves, hash) = each(
    ("-l easy -s 7", "easy-7", 28, "50ab9cfa06a4fd7a44e60f734346ba7d"),
    ("-l easy -s 343", "easy-343", 23, "46d122fde5f3bbbe66012cd8b7f5f68d"),
    ("-s 0", "medium-0", 43, "e66a704732b80854da8cf230dee1cee2"),
    ("-l hard -s 836099", "hard-836099", 109, "ef25e45dc2769676d401477c61f9e2c3"),
  )
  with_tool(() => {
    names = ["ladder-{stem}-plan.svg", "ladder-{stem}-key.svg"]
    expect run_command(options).stdout == "Saved {names[0]} and {names[1]} ({moves} moves).\n"
    pages = names.map(name => saved.file(name))
    expect codec.hex(sha256.sha256(pages.join(""))).starts_with(hash)
  })
}

test "a seed that's picked at random makes the same puzzle again" with scenarios {
  with_tool(() => {
    ran = run_command("--level easy")
    seed = ran.stdout.split('-').get(2) else panic("no file was named")
    expect run_command("--level easy --seed {seed}") == ran
  })
}

test "a wrong option exits with 2, and a folder that can't be made with 1" with scenarios {
  with_tool(() => {
    for wrong in ["--level expert", "--seed -1", "--seed 4294967296", "--seed x", "extra"] {
      expect run_command(wrong).exit_code == 2
    }

    ran = run_command("--level easy --out taken")
    expect ran.exit_code == 1 and ran.stdout == "" and ran.stderr.contains("taken")
  })
}

test "a run that fails prints nothing, and its error names what's wrong" with scenarios {
  (options, exit_code, named) = each(
    ("--level expert --seed 1", 2, "level"),
    ("--level easy --seed 4294967296", 2, "seed"),
    ("--level easy --seed 1 --out taken", 1, "taken"),
    ("--level easy --seed 1435", 1, "ladder-easy-1435-plan.svg"),
    ("--level medium --seed 64 --out class", 1, "ladder-medium-64-plan.svg"),
  )
  scenarios.run(
    main,
    autostart: false,
    files: [
      ("taken", "a file\n"),
      ("ladder-easy-1435-plan.svg/note", "a folder has the page's name\n"),
      ("class/ladder-medium-64-plan.svg/note", "a folder has the page's name\n"),
    ],
    () => {
      ran = run_command(options)
      expect ran.exit_code == exit_code and ran.stdout == "" and ran.stderr.contains(named)
    },
  )
}

test "a child with just the saved pages can follow the key, and finds no shorter way"
    with scenarios {
  set_time_limit(120s)
  (level, seed) = each(samples.printed)
  with_tool(() => {
    SavedPuzzle { output, paper, key } = saved.puzzle(level, seed)
    board = Board(paper)
    fewest = board.fewest_moves() else panic("there's no way out")
    expect output.ends_with("({fewest} moves).\n")
    expect paper.marks.any(mark => mark.text.ends_with("in {fewest} moves?"))
    expect key[0].marks.any(mark => mark.text.starts_with("The fewest moves: {fewest},"))

    child.expect_way_out(board, key[2..], fewest)
  })
}

test "on the saved pages, side rooms have walls, and are just where the key turns off the walks"
    with scenarios {
  set_time_limit(120s)
  (level, seed) = each(samples.for_side_rooms)
  with_tool(() => {
    SavedPuzzle { paper, key, .. } = saved.puzzle(level, seed)
    side_rooms = reading.side_rooms(key)
    start = child.squares_under(around(child.start_of(paper)))
    expect side_rooms.size >= level.side_rooms and start.size == level.length

    for room in side_rooms {
      lengths = child.walls_around(paper, room).values()
      expect reading.rooms(paper).has(room) and lengths.size >= 2
      expect lengths.all(length => length >= 1)
    }

    expect child.turns_off_the_walks(paper, in_squares(key[1])) == Set.of(side_rooms)
  })
}

fn file_names() -> Set<Text> { main_host().edit_disk(disk => Set.of(disk.files.keys())) }

test "a book is one file, which replaces an old one" with scenarios {
  with_tool(() => {
    name = "class/ladder-book-2-0-0-seed-7.html"
    write_file(name, "an old book\n")
    before = file_names()
    expect run_command("--book 2,0,0 --seed 7 --out class").exit_code == 0
    expect read_file(name)?.starts_with("<!doctype html>") == true
    expect file_names() == before
  })
}

// These hashes are from before there were two-sided books.
test "a one-sided book stays the same, byte for byte" with scenarios {
  set_time_limit(120s)
  (counts, seed, hash) = each(
    ("3,2,1", 0, "1740fabede46196cca2e8401bd100dbb"),
    ("8,0,0", 4294967293, "80756bdba6815935bde1f1a68d740d6a"),
    ("0,2,0", 5, "6c26825a8e278b3a3afbf85ebd23317c"),
  )
  with_tool(() => {
    book = saved.book(counts, seed).html
    expect codec.hex(sha256.sha256(book)).starts_with(hash)
  })
}

// These hashes are from before the ladders had words on them.
test "up to its page of ladders, a two-sided book stays the same, byte for byte" with scenarios {
  set_time_limit(120s)
  (counts, seed, hash) = each(
    ("1,1,1", 13, "02a266a2ca9234174e84c948b9161f06"),
    ("3,2,0", 0, "bad00e60f5268340d15ecf8de60592f2"),
  )
  with_tool(() => {
    book = saved.book(counts, seed, is_two_sided: true).html
    expect codec.hex(sha256.sha256(book.cut_text("Ladders to Cut Out").0)).starts_with(hash)
  })
}

test "a seed that's picked at random makes the same book again" with scenarios {
  with_tool(() => {
    ran = run_command("--book 2,0,0")
    [seed] = reading.each_between(ran.stdout, "-seed-", ".html") else panic("no file was named")
    expect run_command("--book 2,0,0 --seed {seed}") == ran
  })
}

test "wrong counts, or any level beside them, exit with 2, name --book and make nothing"
    with scenarios {
  options = each(
    "--book 0,0,0",
    "--book 20,10,1",
    "--book -1,2,3",
    "--book 3,2",
    "--book=",
    "--book",
    "--book 1,1,0 --level medium",
    "-l easy --book=1,0,0",
    "--level expert --book 1,0,0",
    "--book=1,0,0 -lexpert",
    "--book 1,0,0 --level",
    "--level --book 1,0,0",
    "--two-sided --book 0,0,0",
    "--two-sided --book 1,0,0 --level easy",
  )
  with_tool(() => {
    before = file_names()
    ran = run_command("--seed 1 --out class {options}")
    expect ran.exit_code == 2 and ran.stdout == "" and ran.stderr.contains("--book")
    expect file_names() == before and not main_host().edit_disk(disk => disk.is_folder("class"))
  })
}

test "a book that can't be saved exits with 1, names its file and prints nothing" with scenarios {
  out = each("", "--out taken")
  with_tool(() => {
    write_file("ladder-book-2-0-0-seed-7.html/note", "a folder has the book's name\n")
    ran = run_command("--book 2,0,0 --seed 7 {out}")
    expect ran.exit_code == 1 and ran.stdout == ""
    expect ran.stderr.contains("ladder-book-2-0-0-seed-7.html")
  })
}

test "a book prints a line for each puzzle, and then its name" with scenarios {
  set_time_limit(120s)
  (options, output) = each(
    (
      "--book 3,2,1 --seed 0",
      """
        1. easy, seed 2, 23 moves, key on page 10
        2. easy, seed 0, 25 moves, key on page 11
        3. easy, seed 1, 30 moves, key on page 12
        4. medium, seed 0, 43 moves, key on page 14
        5. medium, seed 1, 54 moves, key on page 15
        6. hard, seed 0, 69 moves, key on page 17
        Saved ladder-book-3-2-1-seed-0.html (18 pages).
        """,
    ),
    (
      "--book 8,0,0 --seed 4294967293",
      """
        1. easy, seed 2, 23 moves, key on page 12
        2. easy, seed 0, 25 moves, key on page 13
        3. easy, seed 3, 26 moves, key on page 14
        4. easy, seed 4294967293, 29 moves, key on page 16
        5. easy, seed 4294967294, 29 moves, key on page 17
        6. easy, seed 4, 29 moves, key on page 18
        7. easy, seed 1, 30 moves, key on page 19
        8. easy, seed 4294967295, 32 moves, key on page 21
        Saved ladder-book-8-0-0-seed-4294967293.html (22 pages).
        """,
    ),
    (
      "--book 0,0,1 --seed 57 --out class",
      """
        1. hard, seed 57, 100 moves, key on page 4
        Saved ladder-book-0-0-1-seed-57.html (6 pages).
        """,
    ),
    (
      "--book 1,0,1 --seed 13",
      """
        1. easy, seed 13, 25 moves, key on page 5
        2. hard, seed 13, 81 moves, key on page 6
        Saved ladder-book-1-0-1-seed-13.html (7 pages).
        """,
    ),
  )
  with_tool(() => {
    write_file("ladder-book-1-0-1-seed-13.html", "an old book\n")
    ran = run_command(options)
    expect ran.exit_code == 0 and ran.stdout == "{output}\n" and ran.stderr == ""
  })
}

test "a two-sided book also prints a line for each box of ladders" with scenarios {
  set_time_limit(120s)
  (options, output) = each(
    (
      "--book 3,2,0 --seed 0 --two-sided",
      """
        1. easy, seed 2, 23 moves, key on page 9
        2. easy, seed 0, 25 moves, key on page 10
        3. easy, seed 1, 30 moves, key on page 11
        4. medium, seed 0, 43 moves, key on page 13
        5. medium, seed 1, 54 moves, key on page 14
        Ladders for puzzles 1 to 3 are on page 17.
        Ladders for puzzles 4 to 5 are on page 17.
        Saved ladder-book-3-2-0-seed-0-two-sided.html (17 pages).
        """,
    ),
    (
      "--book 1,0,1 --seed 13 --two-sided",
      """
        1. easy, seed 13, 25 moves, key on page 5
        2. hard, seed 13, 81 moves, key on page 6
        Ladders for puzzle 1 are on page 9.
        Ladders for puzzle 2 are on page 9.
        Saved ladder-book-1-0-1-seed-13-two-sided.html (9 pages).
        """,
    ),
    (
      "--book 0,0,1 --seed 57 --two-sided --out class",
      """
        1. hard, seed 57, 100 moves, key on page 4
        Ladders for puzzle 1 are on page 7.
        Saved ladder-book-0-0-1-seed-57-two-sided.html (7 pages).
        """,
    ),
    (
      "--book 8,0,0 --seed 4294967293 --two-sided",
      """
        1. easy, seed 2, 23 moves, key on page 12
        2. easy, seed 0, 25 moves, key on page 13
        3. easy, seed 3, 26 moves, key on page 14
        4. easy, seed 4294967293, 29 moves, key on page 16
        5. easy, seed 4294967294, 29 moves, key on page 17
        6. easy, seed 4, 29 moves, key on page 18
        7. easy, seed 1, 30 moves, key on page 19
        8. easy, seed 4294967295, 32 moves, key on page 21
        Ladders for puzzles 1 to 8 are on page 23.
        Saved ladder-book-8-0-0-seed-4294967293-two-sided.html (23 pages).
        """,
    ),
    (
      "--book 0,2,0 --seed 5 --two-sided",
      """
        1. medium, seed 5, 46 moves, key on page 5
        2. medium, seed 6, 51 moves, key on page 6
        Ladders for puzzles 1 to 2 are on page 9.
        Saved ladder-book-0-2-0-seed-5-two-sided.html (9 pages).
        """,
    ),
    (
      "--book 3,2,1 --seed 0 --two-sided",
      """
        1. easy, seed 2, 23 moves, key on page 10
        2. easy, seed 0, 25 moves, key on page 11
        3. easy, seed 1, 30 moves, key on page 12
        4. medium, seed 0, 43 moves, key on page 14
        5. medium, seed 1, 54 moves, key on page 15
        6. hard, seed 0, 69 moves, key on page 17
        Ladders for puzzles 1 to 3 are on page 19.
        Ladders for puzzles 4 to 5 are on page 19.
        Ladders for puzzle 6 are on page 19.
        Saved ladder-book-3-2-1-seed-0-two-sided.html (19 pages).
        """,
    ),
  )
  with_tool(() => {
    write_file("ladder-book-0-2-0-seed-5-two-sided.html", "an old book\n")
    ran = run_command(options)
    expect ran.exit_code == 0 and ran.stdout == "{output}\n" and ran.stderr == ""
  })
}

test "a two-sided book replaces an old one, and leaves the one-sided book alone" with scenarios {
  with_tool(() => {
    stem = "class/ladder-book-2-0-0-seed-7"
    for name in ["{stem}.html", "{stem}-two-sided.html"] { write_file(name, "an old book\n") }
    before = file_names()
    expect run_command("--two-sided --book 2,0,0 --seed 7 --out class").exit_code == 0
    expect read_file("{stem}-two-sided.html")?.contains("Ladders to Cut Out") == true
    expect read_file("{stem}.html") == "an old book\n" and file_names() == before
  })
}

test "a two-sided book that can't be saved exits with 1, names its file and prints nothing"
    with scenarios {
  out = each("", "--out taken")
  with_tool(() => {
    name = "ladder-book-2-0-0-seed-7-two-sided.html"
    write_file("{name}/note", "a folder has the book's name\n")
    ran = run_command("--book 2,0,0 --seed 7 --two-sided {out}")
    expect ran.exit_code == 1 and ran.stdout == "" and ran.stderr.contains(name)
  })
}

test "--two-sided without --book exits with 2, names --two-sided and makes nothing" with scenarios {
  options = each(
    "--two-sided",
    "--two-sided --level easy --seed 1",
    "--two-sided --level expert",
    "--seed x --two-sided",
    "--two-sided=yes",
  )
  with_tool(() => {
    before = file_names()
    ran = run_command("--out class {options}")
    expect ran.exit_code == 2 and ran.stdout == "" and ran.stderr.contains("--two-sided")
    expect file_names() == before and not main_host().edit_disk(disk => disk.is_folder("class"))
  })
}

test "the help explains --two-sided, even beside it" with scenarios {
  with_tool(() => {
    ran = run_command("--two-sided --help")
    expect ran.exit_code == 0 and ran == run_command("--help")
    expect ran.stdout.lines()
      .any(line => line.contains("--two-sided") and line.contains("both sides"))
  })
}

test "a child with just a book finds each puzzle's own hints and key, and no hint misleads"
    with scenarios {
  set_time_limit(120s)
  (counts, seed, is_two_sided) =
    each(("5,1,0", 340, false), ("1,0,1", 57, false), ("2,2,0", 15, false), ("4,1,0", 0, true))
  with_tool(() => {
    book = saved.book(counts, seed, is_two_sided)
    (pages, printed) = (book.pages(), book.output.lines())
    expect printed.last() == "Saved {book.name} ({pages.size} pages)."

    for at, line in printed[..printed.size - 1].filter(line => not line.starts_with("Ladders ")) {
      (title, paper) = ("Puzzle {at + 1}", in_squares(pages[at][0]))
      BackPages { first_hints, second_hints, key } = reading.back_pages(pages, pages[at], title)
      board = Board(paper)
      fewest = board.fewest_moves() else panic("there's no way out")
      [number, own_seed, moves, key_page] = numbers_in(line) else panic("expected four numbers")
      expect number == at + 1 and moves == fewest and pages[key_page - 1] == key[0]
      expect words(pages[at]).has(title)
        and words(pages[at]).any(text => text.ends_with("seed {own_seed}"))

      hint = reading.house_under(second_hints, title)
      pictures = key.flat_map(page => page[1..])
      expect pictures.all(picture => walls(in_squares(picture)) == walls(paper))
      expect walls(hint) == walls(paper) and reading.mat(hint) == reading.mat(paper)
      child.expect_way_out(board, pictures[1..], fewest)

      // The first hint's rooms are the key's side rooms, and each has the swing of its stop.
      rooms = reading.hinted_rooms(first_hints, title, paper)
      expect Set.of(rooms) == Set.of(reading.side_rooms(key[0]))
      (stops, lines) = (ladders(hint)[1..], reading.lines_under(second_hints, title))
      sweeps = hint.marks.filter(mark => mark.get("class") == "sweep")
      expect stops.size == lines.size == rooms.size
      for index, stop in stops {
        ends = ends_of(stop)
        before = board.fewest_moves_until(other => place_of(other) == place_of(ends))
          else panic("it can't get there")
        after = Board { ..board, start: ends }.fewest_moves() else panic("it can't get out")
        expect numbers_in(lines[index]) == [before, after] and before + after == fewest
        expect rooms[index].distance_to(sweeps[3 * index].middle()) == 0.0
      }
    }
  })
}

test "a first hint names every room that the key turns in and that no shortest walk enters"
    with scenarios {
  set_time_limit(120s)
  (counts, seed) = each(("1,0,0", 85), ("1,0,0", 269), ("0,0,1", 45))
  with_tool(() => {
    pages = saved.book(counts, seed).pages()
    BackPages { first_hints, key, .. } = reading.back_pages(pages, pages[0], "Puzzle 1")
    paper = in_squares(pages[0][0])
    expect child.turns_off_the_walks(paper, in_squares(key[0][1]))
      == Set.of(reading.hinted_rooms(first_hints, "Puzzle 1", paper))
  })
}

test "a key doesn't give a side room away by turning in it at move 1" with scenarios {
  (level, seed): (Level, u32) = each((:easy, 15), (:medium, 16))
  with_tool(() => {
    turns = words(saved.puzzle(level, seed).key).filter(line => line.contains(", at move "))
    expect not turns.is_empty() and turns.filter(turn => turn.ends_with(" at move 1")) == []
  })
}

test "a single hard key's numbers can be under 6 points, and a book of that puzzle has larger ones"
    with scenarios {
  set_time_limit(120s)
  with_tool(() => {
    SavedPuzzle { output, key, .. } = saved.puzzle(:hard, 836099)
    expect output
      == "Saved ladder-hard-836099-plan.svg and ladder-hard-836099-key.svg (109 moves).\n"
    pages = saved.book("0,0,1", 836099).pages()
    expect walls(in_squares(pages[0][0])) == walls(in_squares(key[1]))

    (single, in_book) =
      (reading.position_sizes(key), pages.flat_map(page => reading.position_sizes(page)))
    expect single.last()?.0 == 109 and in_book.size == single.size
    for at, (position, size) in single {
      expect size < 6.0 and in_book[at].0 == position and in_book[at].1 > size
      expect position >= 100 or in_book[at].1 >= 9.0
    }
  })
}

test "a seed whose plan is dropped gives its next one that keeps every rule" with scenarios {
  set_time_limit(120s)
  (options, output) = each(
    (
      "--book 1,0,0 --seed 85",
      """
        1. easy, seed 85, 36 moves, key on page 4
        Saved ladder-book-1-0-0-seed-85.html (4 pages).
        """,
    ),
    (
      "--level easy --seed 269",
      "Saved ladder-easy-269-plan.svg and ladder-easy-269-key.svg (30 moves).",
    ),
    (
      "--level hard --seed 45",
      "Saved ladder-hard-45-plan.svg and ladder-hard-45-key.svg (71 moves).",
    ),
    (
      "--level easy --seed 15",
      "Saved ladder-easy-15-plan.svg and ladder-easy-15-key.svg (32 moves).",
    ),
    (
      "--book 3,2,0 --seed 14",
      """
        1. easy, seed 15, 32 moves, key on page 9
        2. easy, seed 16, 32 moves, key on page 10
        3. easy, seed 14, 39 moves, key on page 11
        4. medium, seed 15, 47 moves, key on page 12
        5. medium, seed 14, 49 moves, key on page 13
        Saved ladder-book-3-2-0-seed-14.html (14 pages).
        """,
    ),
    (
      "--book 0,2,0 --seed 34 --two-sided",
      """
        1. medium, seed 34, 43 moves, key on page 5
        2. medium, seed 35, 45 moves, key on page 6
        Ladders for puzzles 1 to 2 are on page 9.
        Saved ladder-book-0-2-0-seed-34-two-sided.html (9 pages).
        """,
    ),
  )
  with_tool(() => {
    ran = run_command(options)
    expect ran.exit_code == 0 and ran.stdout == "{output}\n" and ran.stderr == ""
  })
}

test "a child with a two-sided book finds ladders that just cover START, and cuts into nothing else"
    with scenarios {
  set_time_limit(120s)
  (counts, seed) = each(("2,2,1", 13), ("0,1,1", 13), ("1,0,1", 13), ("0,2,0", 5), ("1,0,0", 2))
  with_tool(() => {
    book = saved.book(counts, seed, is_two_sided: true)
    pages = book.pages()
    for at, page in pages { expect words(page).has("Page {at + 1}") }

    for at in 0..numbers_in(counts.replace(",", " ")).sum() {
      note = words(pages[at]).first_where(line => line.starts_with("Your ladder is on page "))
        else panic("no page is given")
      [number] = numbers_in(note) else panic("expected one page")
      expect book.output.contains(" are on page {number}.\n")

      start = reading.printed_size(child.start_of(pages[at][0]))
      cut_outs = reading.ladders_for(pages[number - 1][0], at + 1)
      expect cut_outs.map(ladder => reading.printed_size(ladder)) == List.filled(6, start)
    }

    // Scissors go through both sides of a sheet.
    cut = pages.chunks(2).filter(sides => sides.any(side => reading.dashed_boxes(side[0]).size > 0))
    [[front]] = cut else panic("expected one sheet, with nothing on its back")
    expect front.size == 1 and words(front).all(line => {
      line is "" | "Ladders to Cut Out" or line.cut(' ').0 is "Puzzle" | "Puzzles" | "Page"
    })
  })
}

test "a ladder that's cut from a two-sided book says which puzzle it's for" with scenarios {
  set_time_limit(120s)
  with_tool(() => {
    book = saved.book("1,1,1", 13, is_two_sided: true)
    expect book.output == """
      1. easy, seed 13, 25 moves, key on page 6
      2. medium, seed 13, 41 moves, key on page 7
      3. hard, seed 13, 81 moves, key on page 9
      Ladders for puzzle 1 are on page 11.
      Ladders for puzzle 2 are on page 11.
      Ladders for puzzle 3 are on page 11.
      Saved {book.name} (11 pages).

      """

    page = book.pages()[10][0]
    expect ladders(page).flat_map(ladder => reading.words_on(page, ladder))
      == [1, 2, 3].flat_map(puzzle => List.filled(6, "Puzzle {puzzle}"))
  })
}
