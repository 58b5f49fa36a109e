test "counts are three whole numbers that total 1 to 30" {
  (easy, medium, hard) = (each(-1..=31), each(-1, 0, 1, 15, 30), each(-1, 0, 1, 15, 30))
  text = "{easy},{medium},{hard}"
  if min(easy, min(medium, hard)) >= 0 and 1 <= easy + medium + hard <= 30 {
    expect Counts.read(text) == Counts { easy, medium, hard }
    expect Counts.read(text)?.text() == text
  } else {
    expect Counts.read(text) is none
  }
}

test "nothing else is read as counts" {
  expect Counts.read(
    each(
      "",
      "3",
      "3,2",
      "3,2,1,",
      ",3,2,1",
      "3,2,1,0",
      "3,,1",
      "3, 2,1",
      "+3,2,1",
      "1.0,2,1",
      "a,b,c",
      "3,x,2,1",
      "18446744073709551617,0,0",
      "9223372036854775807,9223372036854775807,3",
    )
  ) is none
}

expect Counts.read("03,2,1") == Counts { easy: 3, medium: 2, hard: 1 }

test "each level starts from the book's seed, and its shorter keys come first" {
  entries = choose(Counts { easy: 3, medium: 2, hard: 0 }, 0)
  expect entries.map(entry => "{entry.level.name} {entry.seed}")
    == ["easy 2", "easy 0", "easy 1", "medium 0", "medium 1"]
}

test "0 follows the last seed, and ties stay in the order that their seeds were taken" {
  entries = choose(Counts { easy: 8, medium: 0, hard: 0 }, 4294967293)
  expect entries.map(entry => entry.seed) == [2, 0, 3, 4294967293, 4294967294, 4, 1, 4294967295]
  expect entries.map(entry => entry.puzzle.key.size) == [23, 25, 26, 29, 29, 29, 30, 32]
}
