import ./child { Push, is_near, pushed, pushes }
import ./svg { Spot }

// A paper ladder, moved a little at a time. It shares no geometry with the code, and measures in
// squares, with (0, 0) at the top left corner of the house.
const paper_radius = 0.3

fn paper_ends(pose: Pose, length: Int) -> (Spot, Spot) {
  first = Spot { x: F64(pose.x) + 0.5, y: F64(pose.y) + 0.5 }
  match pose.axis {
    :across => (first, Spot { ..first, x: first.x + F64(length - 1) })
    :down => (first, Spot { ..first, y: first.y + F64(length - 1) })
  }
}

fn lies_at(ends: (Spot, Spot), pose: Pose, length: Int) -> Bool {
  (a, b) = paper_ends(pose, length)
  (is_near(ends.0, a) and is_near(ends.1, b)) or (is_near(ends.0, b) and is_near(ends.1, a))
}

// The least distance between the paper and a pillar, or a piece of wall with its two posts, during
// a push. It's negative if they overlap.
fn clearance(ends: (Spot, Spot), push: Push, tile: Tile) -> F64 {
  (half_x, half_y) = if tile.is_square() {
    (0.45, 0.45)
  } else if tile.x % 2 == 0 {
    (0.1, 0.6)
  } else {
    (0.6, 0.1)
  }

  var least = F64.infinity()
  for moment in 0..=30 {
    (a, b) = pushed(ends, push, F64(moment) / 30.0)
    for rung in 0..=16 {
      along = F64(rung) / 16.0
      x = max((a.x + (b.x - a.x) * along - F64(tile.x) / 2.0).abs() - half_x, 0.0)
      y = max((a.y + (b.y - a.y) * along - F64(tile.y) / 2.0).abs() - half_y, 0.0)
      least = min(least, (x * x + y * y).sqrt() - paper_radius)
    }
  }

  least
}

test "a move is refused just when the paper ladder would bump, and it's never a close call" {
  set_time_limit(120s)
  length: Length = each(3, 4)
  from = Pose { x: 6, y: 6, axis: each(Axis.all) }
  ends = paper_ends(from, length)
  push = each(pushes)
  moves = Move.all.filter(move => {
    from.after(length, move) is some(to) and lies_at(pushed(ends, push, 1.0), to, length)
  })

  expect moves.size == 1
  for y in 4..24 {
    for x in 4..24 {
      tile = Tile { x, y }
      if tile.is_post() { continue }
      var floor = Floor(16, 16)
      floor.set(tile, true)
      space = clearance(ends, push, tile)
      expect has_room(floor, length, from, moves[0]) == (space > 0.0)
      expect space.abs() > 0.08
    }
  }
}

test "a pillar stops a swing that starts and ends clear of it" {
  var floor = Floor(4, 4)
  from = Pose { x: 0, y: 0, axis: :across }
  floor.set(Square { x: 3, y: 3 }.tile(), true)
  expect has_room(floor, 4, from, :swing_down_right)

  floor.set(Square { x: 2, y: 2 }.tile(), true)
  expect not has_room(floor, 4, from, :swing_down_right)
}

test "no move leaves a closed house" {
  corner = Pose { x: 0, y: 0, axis: :across }
  expect Move.all.filter(move => has_room(Floor(3, 3), 3, corner, move))
    == [:down, :swing_down_right, :swing_down_left]
}
