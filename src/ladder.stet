// Where a ladder can lie, how it moves, and whether it has room to.
//
// A ladder is a line from the middle of one square to the middle of another, and everything within
// `radius` of that line. So its ends are round, and it swings about the center of one of them.
import ./floor { Coordinate, Floor, Room, Square, Tile, half_width, square_size, tile_pitch }

part proofs/ladder

pub const radius = 6

// How many squares a ladder covers. A walker is a ladder that covers one.
pub type Length = Int where 1 <= it <= 5

pub type Axis = across | down

// x and y are those of the ladder's left or top end.
pub data Pose { x: Coordinate, y: Coordinate, axis: Axis }

// A swing is named for the quarter circle that it sweeps, as seen from its pivot. That also decides
// which end is the pivot.
pub table Move     | dx: Int | dy: Int | is_swing: Bool {
  right            | 1       | 0       | false
  down             | 0       | 1       | false
  left             | -1      | 0       | false
  up               | 0       | -1      | false
  swing_down_right | 1       | 1       | true
  swing_down_left  | -1      | 1       | true
  swing_up_right   | 1       | -1      | true
  swing_up_left    | -1      | -1      | true
}

// The squares from the left or top end to the other end, along x and along y.
pub fn Pose.span_x(self, length: Length) -> Int {
  if @axis == :across { length - 1 } else { 0 }
}

pub fn Pose.span_y(self, length: Length) -> Int {
  if @axis == :down { length - 1 } else { 0 }
}

pub fn Pose.area(self, length: Length) -> Room {
  Room { left: @x, top: @y, right: @x + @span_x(length) + 1, bottom: @y + @span_y(length) + 1 }
}

// Whether one of the ladder's ends is on the square in column x and row y.
pub spec fn Pose.has_end_on(self, length: Length, x: Int, y: Int) -> Bool {
  match @axis {
    :across => y == @y and (x == @x or x == @x + length - 1)
    :down => x == @x and (y == @y or y == @y + length - 1)
  }
}

// Every way to lay a ladder with an end on this square.
pub fn poses_ending_on(square: Square, length: Length) -> List<Pose> {
  claim every pose: Pose {
    result.has(pose) == pose.has_end_on(length, square.x, square.y)
  }

  Square { x, y } = square
  var poses: List<Pose> = [Pose { x, y, axis: :across }, Pose { x, y, axis: :down }]
  if Coordinate.of(x - length + 1) is some(left) { poses.push(Pose { x: left, y, axis: :across }) }
  if Coordinate.of(y - length + 1) is some(top) { poses.push(Pose { x, y: top, axis: :down }) }
  poses
}

// The square of the end that stays still in a swing, as a tile.
pub fn Pose.pivot(self, length: Length, swing: Move) -> Tile {
  x = if swing.dx < 0 { @x + @span_x(length) } else { @x }
  y = if swing.dy < 0 { @y + @span_y(length) } else { @y }
  Tile { x: 2 * x + 1, y: 2 * y + 1 }
}

// Where a move would end if nothing were in the way, or none if that's off the grid.
pub fn Pose.after(self, length: Length, move: Move) -> Pose? {
  claim if result is some(to) {
    if move.is_swing {
      to.axis != @axis and to.pivot(length, move) == @pivot(length, move)
    } else {
      to.axis == @axis and to.x == @x + move.dx and to.y == @y + move.dy
    }
  }

  (x, y, axis) = if not move.is_swing {
    (@x + move.dx, @y + move.dy, @axis)
  } else if @axis == :across {
    (@x - min(move.dx, 0) * (length - 1), @y + min(move.dy, 0) * (length - 1), Axis.down)
  } else {
    (@x + min(move.dx, 0) * (length - 1), @y - min(move.dy, 0) * (length - 1), Axis.across)
  }

  Pose { x: try Coordinate.of(x), y: try Coordinate.of(y), axis }
}

// Whether the ladder touches nothing solid, from the start of the move to its end.
pub fn has_room(floor: Floor, length: Length, from: Pose, move: Move) -> Bool {
  claim result == is_clear(floor, length, from, move)

  if move.is_swing {
    has_room_to_swing(floor, length, from.pivot(length, move), move)
  } else {
    has_room_to_slide(floor, length, from, move)
  }
}

fn has_room_to_slide(floor: Floor, length: Length, from: Pose, slide: Move) -> Bool {
  left = 2 * (from.x + min(slide.dx, 0)) + 1
  right = 2 * (from.x + from.span_x(length) + max(slide.dx, 0)) + 1
  top = 2 * (from.y + min(slide.dy, 0)) + 1
  bottom = 2 * (from.y + from.span_y(length) + max(slide.dy, 0)) + 1
  for y in top..bottom + 1 {
    for x in left..right + 1 {
      if floor.is_solid(Tile { x, y }) { return false }
    }
  }

  true
}

fn has_room_to_swing(floor: Floor, length: Length, pivot: Tile, swing: Move) -> Bool {
  for j in 0..2 * length - 1 {
    for i in 0..2 * length - 1 {
      tile = Tile { x: pivot.x + swing.dx * i, y: pivot.y + swing.dy * j }
      if floor.is_solid(tile) and is_within_reach(length, i, j) { return false }
    }
  }

  true
}

// Whether a swing reaches the nearest corner of the tile that's i and j tiles from its pivot.
fn is_within_reach(length: Length, i: Int, j: Int) -> Bool {
  require 0 <= i < 2 * length and 0 <= j < 2 * length
  claim never panics

  reach = (length - 1) * square_size + radius
  gap(i) * gap(i) + gap(j) * gap(j) <= reach * reach
}

// The distance from the middle of a square to the near side of the tile that's so many tiles away.
fn gap(tiles: Int) -> Int { max(tiles * tile_pitch - half_width(tiles + 1), 0) }

pub spec fn is_clear(floor: Floor, length: Length, from: Pose, move: Move) -> Bool {
  every tile: Tile {
    if is_in_the_way(length, from, move, tile) { not floor.is_solid(tile) }
  }
}

pub spec fn is_in_the_way(length: Length, from: Pose, move: Move, tile: Tile) -> Bool {
  if move.is_swing {
    pivot = from.pivot(length, move)
    i = if move.dx > 0 { tile.x - pivot.x } else { pivot.x - tile.x }
    j = if move.dy > 0 { tile.y - pivot.y } else { pivot.y - tile.y }
    0 <= i < 2 * length - 1 and 0 <= j < 2 * length - 1 and is_within_reach(length, i, j)
  } else {
    2 * (from.x + min(move.dx, 0))
        < tile.x
        < 2 * (from.x + from.span_x(length) + max(move.dx, 0) + 1)
      and 2 * (from.y + min(move.dy, 0))
        < tile.y
        < 2 * (from.y + from.span_y(length) + max(move.dy, 0) + 1)
  }
}

// The rest states the rule in terms of shapes, and not of tiles. A point is (x / scale, y / scale),
// so it can be as fine as you like.

spec fn is_slide(from: Pose, to: Pose) -> Bool {
  to.axis == from.axis and (to.x - from.x).abs() + (to.y - from.y).abs() == 1
}

spec fn is_quarter_turn(length: Length, from: Pose, to: Pose) -> Bool {
  (level, upright) = if from.axis == :across { (from, to) } else { (to, from) }
  to.axis != from.axis
    and level.has_end_on(length, upright.x, level.y)
    and upright.has_end_on(length, upright.x, level.y)
}

// The moves are the spec's, no more and no fewer: a slide of one square, or a quarter turn about
// either end.
pub proof fn moves_are_slides_and_turns(length: Length, from: Pose, to: Pose) {
  claim is_slide(from, to)
    == Move.all.any(move => not move.is_swing and from.after(length, move) == to)
  claim is_quarter_turn(length, from, to)
    == Move.all.any(move => move.is_swing and from.after(length, move) == to)
}

// Whether the line down the ladder's middle passes over a point at some moment of the move.
pub spec fn is_passed_over(
  length: Length,
  from: Pose,
  move: Move,
  scale: Int,
  x: Int,
  y: Int,
) -> Bool {
  square = square_size * scale
  if move.is_swing {
    pivot = from.pivot(length, move)
    (across, down) = (x - pivot.x * tile_pitch * scale, y - pivot.y * tile_pitch * scale)
    span = (length - 1) * square
    across * move.dx >= 0 and down * move.dy >= 0 and across * across + down * down <= span * span
  } else {
    (across, down) =
      (x - (2 * from.x + 1) * tile_pitch * scale, y - (2 * from.y + 1) * tile_pitch * scale)
    min(move.dx, 0) * square <= across <= (from.span_x(length) + max(move.dx, 0)) * square
      and min(move.dy, 0) * square <= down <= (from.span_y(length) + max(move.dy, 0)) * square
  }
}

// That area goes from the ladder's ends before the move to its ends after it, and no further.
pub proof fn passes_from_end_to_end(length: Length, from: Pose, move: Move, to: Pose, at: Square) {
  spec is_passed =
    is_passed_over(length, from, move, 1, at.tile().x * tile_pitch, at.tile().y * tile_pitch)

  require from.after(length, move) == to

  claim if from.has_end_on(length, at.x, at.y) or to.has_end_on(length, at.x, at.y) { is_passed }
  claim if is_passed {
    min(from.x, to.x) <= at.x <= max(from.x + from.span_x(length), to.x + to.span_x(length))
      and min(from.y, to.y) <= at.y <= max(from.y + from.span_y(length), to.y + to.span_y(length))
  }

  if is_passed and move.is_swing {
    pivot = from.pivot(length, move)
    across = (at.tile().x - pivot.x) * tile_pitch
    down = (at.tile().y - pivot.y) * tile_pitch
    within_circle(across, down, (length - 1) * square_size)
  }
}

spec fn is_in_tile(index: Int, scale: Int, at: Int) -> Bool {
  (index * tile_pitch - half_width(index)) * scale
    <= at
    <= (index * tile_pitch + half_width(index)) * scale
}

// A point of the ladder's middle line, and an offset from it.
pub spec data Point { scale: Int, x: Int, y: Int, dx: Int, dy: Int }

// Whether the point is in the tile, and the ladder covers it at some moment of the move.
spec fn is_contact(length: Length, from: Pose, move: Move, tile: Tile, point: Point) -> Bool {
  Point { scale, x, y, dx, dy } = point
  scale >= 1
    and is_passed_over(length, from, move, scale, x, y)
    and dx * dx + dy * dy <= (radius * scale) * (radius * scale)
    and is_in_tile(tile.x, scale, x + dx)
    and is_in_tile(tile.y, scale, y + dy)
}

// Whether the ladder would touch the tile, if only at its edge.
pub spec fn touches(length: Length, from: Pose, move: Move, tile: Tile) -> Bool {
  any point: Point { is_contact(length, from, move, tile, point) }
}

// A move is refused just when some point of the ladder would touch a wall or a pillar.
pub proof fn has_room_just_if_it_fits(floor: Floor, length: Length, from: Pose, move: Move) {
  claim has_room(floor, length, from, move) == every tile: Tile {
    if floor.is_solid(tile) { not touches(length, from, move, tile) }
  }

  prove every tile: Tile {
    touches(length, from, move, tile) == is_in_the_way(length, from, move, tile)
  } by {
    touches_what_is_in_the_way(length, from, move, tile)
  }
}
