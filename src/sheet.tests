import ./maker
import ./puzzle { Puzzle }
import ./reading {
  Patch, around, each_between, expect_house, hundredths, in_squares, ladder_patch, ladders, only,
  patch, with_text,
}
import ./samples { study_plan }
import ./svg { Mark, Picture }

fn sample() -> Entry {
  (level, seed) = each(samples.printed)
  Entry(level, seed)
}

// Its page as read back, measured in squares.
fn paper_of(entry: Entry) -> Picture {
  [picture] = svg.read(draw(entry)) else panic("expected one picture")
  in_squares(picture)
}

fn dashed(marks: [Mark]) -> List<Mark> { marks.filter(mark => mark.get("stroke-dasharray") != "") }

test "the page has the house that was searched, with its mat, its start and its fewest moves" {
  set_time_limit(120s)
  entry = sample()
  (puzzle, paper) = (entry.puzzle, paper_of(entry))
  expect_house(paper, entry)

  start = around(only(dashed(ladders(paper))))
  expect start == ladder_patch(puzzle.plan.start, puzzle.plan.length)
  expect start.holds(around(with_text(paper, "START")))
  expect paper.marks.any(mark => mark.text.ends_with("Can you do it in {puzzle.key.size} moves?"))
}

test "a ladder that's cut out fits the start, has a dot to swing about at each end, and spoils nothing" {
  set_time_limit(120s)
  entry = sample()
  (puzzle, paper) = (entry.puzzle, paper_of(entry))
  box = around(only(dashed(paper.marks).filter(mark => mark.get("fill") == "none")))
  cut_outs = ladders(paper).map(mark => around(mark)).filter(ladder => box.holds(ladder))
  expect cut_outs.size == 2 and not cut_outs[0].overlaps(cut_outs[1])

  for ladder in ladders(paper).filter(mark => box.holds(around(mark))) {
    expect hundredths(ladder.length("width")) == 100 * (puzzle.plan.length - 1) + 60
    expect hundredths(ladder.length("height")) == 60

    corner = ladder.lines[0][0]
    dots = paper.marks.filter(mark => mark.tag == "circle" and around(ladder).holds(around(mark)))
    expect dots.map(
      dot => (hundredths(dot.middle().x - corner.x), hundredths(dot.middle().y - corner.y))
    ) == [(30, 30), (100 * (puzzle.plan.length - 1) + 30, 30)]
  }

  expect (reading.walls(paper) + [reading.mat(paper)]).all(part => part.bottom < box.top)
  expect paper.marks.all(mark => patch(paper.frame).holds(around(mark)))
}

test "the ladders to cut out have the plan's scale, and the shape of the start" {
  puzzle = Puzzle.of(study_plan()) else panic("the plan wasn't kept")
  sheet = draw(Entry.of(puzzle, :easy, 0))
  expect each_between(sheet, "scale(", ")")[..3] == ["4.500", "4.500", "4.500"]
  expect each_between(sheet, "<rect x='-6' ", "/>")[..3]
    .all(shape => shape == "y='-6' width='52' height='12' rx='6'")
  expect sheet.contains("in 10 moves?")
}

test "every room has a name of its own, even in a house with more rooms than names" {
  rooms = List.filled_by(100, n => {
    Room { left: n % 10 * 2, top: n / 10 * 2, right: n % 10 * 2 + 2, bottom: n / 10 * 2 + 2 }
  })

  expect Set.of(drawing.room_names(Plan { ..study_plan(), rooms }, 0).values()).size == 100
}

// Whether pillars, with or without START, leave the room free squares but no two side by side.
fn is_squeezed(plan: Plan, room: Room) -> Bool {
  start = plan.start.area(plan.length)
  free =
    room.squares().filter(at => not plan.floor.is_solid(at.tile()) and not start.has(at.x, at.y))
  not free.is_empty() and not free.any(a => free.any(b => b.y == a.y and b.x == a.x + 1))
}

test "a room's name isn't under a pillar, even if no two of its free squares are side by side" {
  (level, seed) = each((maker.Level.easy, u32(1051)), (maker.Level.hard, u32(413)))
  entry = Entry(level, seed)
  (plan, paper) = (entry.puzzle.plan, paper_of(entry))
  expect plan.rooms.any(room => is_squeezed(plan, room))

  for _, name in entry.named {
    middle = around(with_text(paper, name)).grown(10)
    expect not reading.walls(paper).any(wall => wall.overlaps(middle))
  }
}
