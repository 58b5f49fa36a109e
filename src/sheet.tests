import ./floor { Tile }
import ./maker
import ./puzzle { Plan }
import ./reading { blocks, each_between }
import ./samples { study_plan }

test "the page has a block for each solid tile of the house, and no others" {
  puzzle = maker.make(:easy, u32(each(0..5)))
  drawn = blocks(draw(puzzle, drawing.room_names(puzzle.plan, 0), ""))
  for y in 0..=20 {
    for x in 0..=20 {
      is_covered = drawn.any(b => b.left < 10 * x < b.right and b.top < 10 * y < b.bottom)
      expect is_covered == puzzle.plan.floor.is_solid(Tile { x, y })
    }
  }
}

test "the ladders to cut out have the plan's scale, and the shape of the start" {
  puzzle = Puzzle.of(study_plan()) else panic("the plan wasn't kept")
  sheet = draw(puzzle, drawing.room_names(puzzle.plan, 0), "")
  expect each_between(sheet, "scale(", ")")[..3] == ["4.500", "4.500", "4.500"]
  expect each_between(sheet, "<rect x='-6' ", "/>")[..3]
    .all(shape => shape == "y='-6' width='52' height='12' rx='6'")
  expect sheet.contains("in 10 moves?")
}

test "every room has a name of its own, even in a house with more rooms than names" {
  rooms = List.filled_by(100, n => {
    Room { left: n % 10 * 2, top: n / 10 * 2, right: n % 10 * 2 + 2, bottom: n / 10 * 2 + 2 }
  })

  expect Set.of(drawing.room_names(Plan { ..study_plan(), rooms }, 0).values()).size == 100
}
