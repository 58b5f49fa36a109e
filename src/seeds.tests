// A seed is printed on each puzzle so that it can be made again. These tests pin what seeds give.
import codec
import sha256
import server/scenarios { run_command, write_file }
import ./main { with_tool }
import ./saved

// These are hashes of the plan followed by the key.
test "a single puzzle's output and pages stay the same, byte for byte" with scenarios {
  set_time_limit(120s)
  (options, stem, moves, hash) = each(
    ("-l easy -s 7", "easy-7", 28, "50ab9cfa06a4fd7a44e60f734346ba7d"),
    ("-l easy -s 343", "easy-343", 23, "46d122fde5f3bbbe66012cd8b7f5f68d"),
    ("-s 0", "medium-0", 43, "e66a704732b80854da8cf230dee1cee2"),
    ("-l hard -s 836099", "hard-836099", 109, "ef25e45dc2769676d401477c61f9e2c3"),
  )
  with_tool(() => {
    names = ["ladder-{stem}-plan.svg", "ladder-{stem}-key.svg"]
    expect run_command(options).stdout == "Saved {names[0]} and {names[1]} ({moves} moves).\n"
    pages = names.map(name => saved.file(name))
    expect codec.hex(sha256.sha256(pages.join(""))).starts_with(hash)
  })
}

test "a book stays the same, byte for byte" with scenarios {
  set_time_limit(120s)
  (counts, seed, is_two_sided, hash) = each(
    ("3,2,1", 0, false, "1740fabede46196cca2e8401bd100dbb"),
    ("8,0,0", 4294967293, false, "80756bdba6815935bde1f1a68d740d6a"),
    ("0,2,0", 5, false, "6c26825a8e278b3a3afbf85ebd23317c"),
    ("0,0,1", 57, false, "a206f94567851773afd4e1a7448827ea"),
    ("1,1,1", 13, true, "08189e187cbbe528050db8295afd9b65"),
    ("3,2,0", 0, true, "891085079fd4083fc3d0df4d6f6fcf24"),
  )
  with_tool(() => {
    book = saved.book(counts, seed, is_two_sided)
    expect codec.hex(sha256.sha256(book.html)).starts_with(hash)
  })
}

// Each command line, and all that it prints.
const outputs: List<(Text, Text)> = [
  // A single puzzle prints the names of its pages.
  ("--seed 0", "Saved ladder-medium-0-plan.svg and ladder-medium-0-key.svg (43 moves)."),
  (
    "-l hard -s 376 -o class/monday",
    "Saved ladder-hard-376-plan.svg and ladder-hard-376-key.svg (86 moves).",
  ),

  // A book prints a line for each puzzle, and then its name.
  (
    "--book 02,0,00 --seed 7",
    """
      1. easy, seed 7, 28 moves, key on page 5
      2. easy, seed 8, 33 moves, key on page 6
      Saved ladder-book-2-0-0-seed-7.html (6 pages).
      """,
  ),
  (
    "--book 3,2,1 --seed 0",
    """
      1. easy, seed 2, 23 moves, key on page 10
      2. easy, seed 0, 25 moves, key on page 11
      3. easy, seed 1, 30 moves, key on page 12
      4. medium, seed 0, 43 moves, key on page 14
      5. medium, seed 1, 54 moves, key on page 15
      6. hard, seed 0, 69 moves, key on page 17
      Saved ladder-book-3-2-1-seed-0.html (18 pages).
      """,
  ),
  (
    "--book 8,0,0 --seed 4294967293",
    """
      1. easy, seed 2, 23 moves, key on page 12
      2. easy, seed 0, 25 moves, key on page 13
      3. easy, seed 3, 26 moves, key on page 14
      4. easy, seed 4294967293, 29 moves, key on page 16
      5. easy, seed 4294967294, 29 moves, key on page 17
      6. easy, seed 4, 29 moves, key on page 18
      7. easy, seed 1, 30 moves, key on page 19
      8. easy, seed 4294967295, 32 moves, key on page 21
      Saved ladder-book-8-0-0-seed-4294967293.html (22 pages).
      """,
  ),
  (
    "--book 0,0,1 --seed 57 --out class",
    """
      1. hard, seed 57, 100 moves, key on page 4
      Saved ladder-book-0-0-1-seed-57.html (6 pages).
      """,
  ),
  (
    "--book 1,0,1 --seed 13",
    """
      1. easy, seed 13, 25 moves, key on page 5
      2. hard, seed 13, 81 moves, key on page 6
      Saved ladder-book-1-0-1-seed-13.html (7 pages).
      """,
  ),

  // A two-sided book also prints a line for each box of ladders.
  (
    "--two-sided --book 0,1,1 --seed 4294967295",
    """
      1. medium, seed 4294967295, 51 moves, key on page 5
      2. hard, seed 4294967295, 75 moves, key on page 7
      Ladders for puzzle 1 are on page 9.
      Ladders for puzzle 2 are on page 9.
      Saved ladder-book-0-1-1-seed-4294967295-two-sided.html (9 pages).
      """,
  ),
  (
    "--book 3,2,0 --seed 0 --two-sided",
    """
      1. easy, seed 2, 23 moves, key on page 9
      2. easy, seed 0, 25 moves, key on page 10
      3. easy, seed 1, 30 moves, key on page 11
      4. medium, seed 0, 43 moves, key on page 13
      5. medium, seed 1, 54 moves, key on page 14
      Ladders for puzzles 1 to 3 are on page 17.
      Ladders for puzzles 4 to 5 are on page 17.
      Saved ladder-book-3-2-0-seed-0-two-sided.html (17 pages).
      """,
  ),
  (
    "--book 1,0,1 --seed 13 --two-sided",
    """
      1. easy, seed 13, 25 moves, key on page 5
      2. hard, seed 13, 81 moves, key on page 6
      Ladders for puzzle 1 are on page 9.
      Ladders for puzzle 2 are on page 9.
      Saved ladder-book-1-0-1-seed-13-two-sided.html (9 pages).
      """,
  ),
  (
    "--book 0,0,1 --seed 57 --two-sided --out class",
    """
      1. hard, seed 57, 100 moves, key on page 4
      Ladders for puzzle 1 are on page 7.
      Saved ladder-book-0-0-1-seed-57-two-sided.html (7 pages).
      """,
  ),
  (
    "--book 8,0,0 --seed 4294967293 --two-sided",
    """
      1. easy, seed 2, 23 moves, key on page 12
      2. easy, seed 0, 25 moves, key on page 13
      3. easy, seed 3, 26 moves, key on page 14
      4. easy, seed 4294967293, 29 moves, key on page 16
      5. easy, seed 4294967294, 29 moves, key on page 17
      6. easy, seed 4, 29 moves, key on page 18
      7. easy, seed 1, 30 moves, key on page 19
      8. easy, seed 4294967295, 32 moves, key on page 21
      Ladders for puzzles 1 to 8 are on page 23.
      Saved ladder-book-8-0-0-seed-4294967293-two-sided.html (23 pages).
      """,
  ),
  (
    "--book 0,2,0 --seed 5 --two-sided",
    """
      1. medium, seed 5, 46 moves, key on page 5
      2. medium, seed 6, 51 moves, key on page 6
      Ladders for puzzles 1 to 2 are on page 9.
      Saved ladder-book-0-2-0-seed-5-two-sided.html (9 pages).
      """,
  ),
  (
    "--book 3,2,1 --seed 0 --two-sided",
    """
      1. easy, seed 2, 23 moves, key on page 10
      2. easy, seed 0, 25 moves, key on page 11
      3. easy, seed 1, 30 moves, key on page 12
      4. medium, seed 0, 43 moves, key on page 14
      5. medium, seed 1, 54 moves, key on page 15
      6. hard, seed 0, 69 moves, key on page 17
      Ladders for puzzles 1 to 3 are on page 19.
      Ladders for puzzles 4 to 5 are on page 19.
      Ladders for puzzle 6 are on page 19.
      Saved ladder-book-3-2-1-seed-0-two-sided.html (19 pages).
      """,
  ),

  // Each of these has a seed that comes first to a plan whose key turns where it mustn't. That plan
  // is dropped, and the seed gives its next one.
  (
    "--book 1,0,0 --seed 85",
    """
      1. easy, seed 85, 36 moves, key on page 4
      Saved ladder-book-1-0-0-seed-85.html (4 pages).
      """,
  ),
  (
    "--level easy --seed 269",
    "Saved ladder-easy-269-plan.svg and ladder-easy-269-key.svg (30 moves).",
  ),
  (
    "--level hard --seed 45",
    "Saved ladder-hard-45-plan.svg and ladder-hard-45-key.svg (71 moves).",
  ),
  (
    "--level easy --seed 15",
    "Saved ladder-easy-15-plan.svg and ladder-easy-15-key.svg (32 moves).",
  ),
  (
    "--book 3,2,0 --seed 14",
    """
      1. easy, seed 15, 32 moves, key on page 9
      2. easy, seed 16, 32 moves, key on page 10
      3. easy, seed 14, 39 moves, key on page 11
      4. medium, seed 15, 47 moves, key on page 12
      5. medium, seed 14, 49 moves, key on page 13
      Saved ladder-book-3-2-0-seed-14.html (14 pages).
      """,
  ),
  (
    "--book 0,2,0 --seed 34 --two-sided",
    """
      1. medium, seed 34, 43 moves, key on page 5
      2. medium, seed 35, 45 moves, key on page 6
      Ladders for puzzles 1 to 2 are on page 9.
      Saved ladder-book-0-2-0-seed-34-two-sided.html (9 pages).
      """,
  ),
]

test "each command line prints just its own output" with scenarios {
  set_time_limit(120s)
  (options, output) = each(outputs)
  with_tool(() => {
    // Replacing a book makes no difference to what's printed.
    for name in ["ladder-book-1-0-1-seed-13.html", "ladder-book-0-2-0-seed-5-two-sided.html"] {
      write_file(name, "an old book\n")
    }

    ran = run_command(options)
    expect ran.exit_code == 0 and ran.stdout == "{output}\n" and ran.stderr == ""
  })
}
