import ./drawing { Point }
import ./maker { Level }
import ./reading { Block, blocks, each_between, numbers }
import ./sheet

fn pages(level: Level, seed: Int) -> (Puzzle, Text, Text) {
  puzzle = maker.make(level, u32(seed))
  named = drawing.room_names(puzzle.plan, 0)
  (puzzle, sheet.draw(puzzle, named, ""), draw(puzzle, named, ""))
}

// The markup of each small picture, after the map.
fn drawn_panels(key: Str) -> List<Text> { each_between(key, `<svg y="18"`, "</svg>") }

fn drawn_numbers(panel: Str) -> List<(Int, Point)> {
  each_between(panel, `class="position" transform="translate(`, "</text>").map(position => {
    at = numbers(position.cut(')').0)
    moves = position.cut_last('>').1?.to_int() else panic("expected a number")
    (moves, Point { x: at[0], y: at[1] })
  })
}

test "every position is numbered in order, inside its picture and clear of the other numbers" {
  (puzzle, _, key) = pages(each(Level.easy, Level.medium), each(0..4))
  positions = poses(puzzle.key)
  var next = 0
  for panel in drawn_panels(key) {
    view = numbers(each_between(panel, `viewBox="`, `"`)[0])
    drawn = drawn_numbers(panel)
    for at, (moves, spot) in drawn {
      expect moves == next + at and spot == middle(positions[moves], puzzle.plan.length)
      expect view[0] + 9 <= spot.x <= view[0] + view[2] - 9
      expect view[1] + 9 <= spot.y <= view[1] + view[3] - 9
      for (_, other) in drawn[..at] {
        expect (spot.x - other.x).pow(2) + (spot.y - other.y).pow(2) >= 20 * 20
      }
    }

    next += drawn.size - 1
  }

  expect next == puzzle.key.size
}

fn distance(x: F64, y: F64, block: Block) -> F64 {
  dx = max(max(F64(block.left) - x, x - F64(block.right)), 0.0)
  dy = max(max(F64(block.top) - y, y - F64(block.bottom)), 0.0)
  (dx * dx + dy * dy).sqrt()
}

test "each drawn sweep joins its two positions, and misses the walls on the child's page" {
  (puzzle, plan_page, key) = pages(each(Level.easy, Level.medium), each(0..4))
  walls = blocks(plan_page)
  expect blocks(key) == walls

  swings = puzzle.key.filter(step => step.move.is_swing)
  drawn = drawn_panels(key).flat_map(panel => each_between(panel, `transform="matrix(`, "A"))
  expect drawn.size == swings.size
  for at, sweep in drawn {
    [a, b, c, d, x, y] = numbers(sweep.cut(')').0) else panic("expected a matrix")
    span = sweep.cut_last('H').1?.to_int() else panic("expected a radius")
    (from, to) = (swings[at].from, swings[at].to)
    expect middle(from, puzzle.plan.length) == Point { x: x + a * span / 2, y: y + b * span / 2 }
    expect middle(to, puzzle.plan.length) == Point { x: x + c * span / 2, y: y + d * span / 2 }

    for degrees in 0..=90 by 5 {
      for along in 0..=span by 4 {
        u = F64(along) * F64(degrees).to_radians().cos()
        v = F64(along) * F64(degrees).to_radians().sin()
        spot = (F64(x) + F64(a) * u + F64(c) * v, F64(y) + F64(b) * u + F64(d) * v)
        expect walls.all(wall => distance(spot.0, spot.1, wall) > 6.0)
      }
    }
  }
}
