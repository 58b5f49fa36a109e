import ./ladder { Axis }
import ./reading { around, in_squares, ladder_patch, ladders, patch, points, text_patch }
import ./samples
import ./svg

expect sentence(["Den"]) == ["Turn in the Den."]

expect sentence(["Map Room", "Pottery", "Bathroom"])
  == ["Turn in the Map Room, then the Pottery, then the Bathroom."]

expect sentence(["Den", "Gym", "Lab", "Snug", "Vault"])
  == ["Turn in the Den, then the Gym, then the Lab, then the Snug,", "then the Vault."]

test "30 first hints fit on one page at 9 points, even with eight of the longest names each" {
  (rooms, name) = (each(1, 4, 5, 8), each("Cloakroom 2", "Map Room 2", "Workshop 2"))
  page = svg.read(drawing.page("", listed(List.filled(30, List.filled(rooms, name)))))[0]
  texts = page.marks.filter(mark => mark.tag == "text")
  expect texts.all(text => points(text) >= 9.0)
  expect texts.sum(text => text.text.count(name)) == 30 * rooms

  // The page's number goes below this.
  above_foot = patch(svg.Bounds { ..page.frame, bottom: 995.0 })
  boxes = texts.map(text => text_patch(text))
  for at, box in boxes {
    expect above_foot.holds(box) and not boxes[..at].any(other => other.overlaps(box))
  }
}

test "a second hint has its house, and the key's first swing in each side room with its letter" {
  set_time_limit(120s)
  (level, seed) = each(samples.printed + samples.many + [(:easy, samples.close_turns)])
  entry = Entry(level, seed)
  (puzzle, length) = (entry.puzzle, entry.puzzle.plan.length)
  [page, drawn] = svg.read(drawing.page("", second([entry], 0))) else panic("expected one house")
  hint = in_squares(drawn)
  reading.expect_house(hint, entry)
  expect (reading.walls(hint) + [reading.mat(hint)]).all(part => patch(hint.frame).holds(part))

  var rooms = Set<floor.Room>(), moves = List<Int>()
  for at, step in puzzle.key {
    room = reading.side_room_of(step, puzzle) else continue
    if not rooms.has(room) { moves.push(at + 1) }
    rooms.add(room)
  }

  swings = moves.map(move => puzzle.key[move - 1])
  shapes = swings.map(swing => ladder_patch(swing.to, length))
  reading.expect_sweeps(hint, swings, length, reading.walls(hint))
  expect ladders(hint).map(mark => around(mark))
    == [ladder_patch(puzzle.plan.start, length)] + shapes
  expect not hint.marks.any(mark => mark.tag == "polyline" or mark.get("class") == "position")

  // The letters are drawn last, so nothing covers them.
  letters = hint.marks.last_items(2 * moves.size)
  lines = page.marks.filter(mark => mark.text.contains("from START"))
  expect lines.size == moves.size == puzzle.side_rooms.size
  expect drawn.marks.last_items(2 * moves.size)
    .all(mark => mark.tag != "text" or points(mark) >= 9.0)
  for at, move in moves {
    (disc, letter, name) = (around(letters[2 * at]), letters[2 * at + 1], "ABCDEF"[at..at + 1])
    expect letter.text == name and disc.holds(text_patch(letter))
    expect shapes[at].holds(disc.grown(-45))
    expect shapes.count(shape => shape.overlaps(disc)) == 1
    expect not letters[..2 * at].any(other => around(other).overlaps(disc))

    expect move > 1
    expect lines[at].text == "{name}: {move} moves from START, {puzzle.key.size - move} to go."
  }
}

test "however two ladders cross or overlap, each letter is on its own and clear of the other" {
  length: Length = each(3, 4)
  poses = [
    Pose { x: 4, y: 4, axis: each(Axis.all) },
    Pose { x: each(0..9), y: each(0..9), axis: each(Axis.all) },
  ]

  if poses[0] == poses[1] { return }
  discs = letter_spots(poses, length).map(spot => {
    reading.Patch { left: 50 * spot.x, top: 50 * spot.y, right: 50 * spot.x, bottom: 50 * spot.y }
  })

  expect not discs[0].grown(50).overlaps(discs[1].grown(50))
  for at, disc in discs {
    expect ladder_patch(poses[at], length).holds(disc.grown(30))
    expect not ladder_patch(poses[1 - at], length).overlaps(disc.grown(50))
  }
}
