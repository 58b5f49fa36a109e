// Where a ladder can lie, how it moves, and whether it has room to.
//
// A ladder is a line from the middle of one square to the middle of another, and everything within
// `radius` of that line. So its ends are round, and it swings about the center of one of them.
import ./floor { Coordinate, Floor, Room, Tile, half_width, square_size, tile_pitch }

pub const radius = 6

// How many squares a ladder covers. A walker is a ladder that covers one.
pub type Length = Int where 1 <= it <= 5

pub type Axis = across | down

// x and y are those of the ladder's left or top end.
pub data Pose { x: Coordinate, y: Coordinate, axis: Axis }

// A swing is named for the quarter circle that it sweeps, as seen from its pivot. That also decides
// which end is the pivot.
pub table Move     | dx: Int | dy: Int | is_swing: Bool {
  right            | 1       | 0       | false
  down             | 0       | 1       | false
  left             | -1      | 0       | false
  up               | 0       | -1      | false
  swing_down_right | 1       | 1       | true
  swing_down_left  | -1      | 1       | true
  swing_up_right   | 1       | -1      | true
  swing_up_left    | -1      | -1      | true
}

// The squares from the left or top end to the other end, along x and along y.
pub fn Pose.span_x(self, length: Length) -> Int {
  if @axis == :across { length - 1 } else { 0 }
}

pub fn Pose.span_y(self, length: Length) -> Int {
  if @axis == :down { length - 1 } else { 0 }
}

pub fn Pose.area(self, length: Length) -> Room {
  Room { left: @x, top: @y, right: @x + @span_x(length) + 1, bottom: @y + @span_y(length) + 1 }
}

// The square of the end that stays still in a swing, as a tile.
pub fn Pose.pivot(self, length: Length, swing: Move) -> Tile {
  x = if swing.dx < 0 { @x + @span_x(length) } else { @x }
  y = if swing.dy < 0 { @y + @span_y(length) } else { @y }
  Tile { x: 2 * x + 1, y: 2 * y + 1 }
}

// Where a move would end if nothing were in the way, or none if that's off the grid.
pub fn Pose.after(self, length: Length, move: Move) -> Pose? {
  (x, y, axis) = if not move.is_swing {
    (@x + move.dx, @y + move.dy, @axis)
  } else if @axis == :across {
    (@x - min(move.dx, 0) * (length - 1), @y + min(move.dy, 0) * (length - 1), Axis.down)
  } else {
    (@x + min(move.dx, 0) * (length - 1), @y - min(move.dy, 0) * (length - 1), Axis.across)
  }

  Pose { x: try Coordinate.of(x), y: try Coordinate.of(y), axis }
}

// Whether the ladder touches nothing solid, from the start of the move to its end.
pub fn has_room(floor: Floor, length: Length, from: Pose, move: Move) -> Bool {
  if move.is_swing {
    has_room_to_swing(floor, length, from.pivot(length, move), move)
  } else {
    has_room_to_slide(floor, length, from, move)
  }
}

fn has_room_to_slide(floor: Floor, length: Length, from: Pose, slide: Move) -> Bool {
  left = 2 * (from.x + min(slide.dx, 0)) + 1
  right = 2 * (from.x + from.span_x(length) + max(slide.dx, 0)) + 1
  top = 2 * (from.y + min(slide.dy, 0)) + 1
  bottom = 2 * (from.y + from.span_y(length) + max(slide.dy, 0)) + 1
  for y in top..bottom + 1 {
    for x in left..right + 1 {
      if floor.is_solid(Tile { x, y }) { return false }
    }
  }

  true
}

fn has_room_to_swing(floor: Floor, length: Length, pivot: Tile, swing: Move) -> Bool {
  for j in 0..2 * length - 1 {
    for i in 0..2 * length - 1 {
      tile = Tile { x: pivot.x + swing.dx * i, y: pivot.y + swing.dy * j }
      if floor.is_solid(tile) and is_within_reach(length, i, j) { return false }
    }
  }

  true
}

// Whether a swing reaches the nearest corner of the tile that's i and j tiles from its pivot.
fn is_within_reach(length: Length, i: Int, j: Int) -> Bool {
  reach = (length - 1) * square_size + radius
  gap(i) * gap(i) + gap(j) * gap(j) <= reach * reach
}

// The distance from the middle of a square to the near side of the tile that's so many tiles away.
fn gap(tiles: Int) -> Int { max(tiles * tile_pitch - half_width(tiles + 1), 0) }
