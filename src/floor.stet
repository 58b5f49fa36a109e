// The floor of a house, and what stands on it.
//
// Walls stand on the lines between squares, and a pillar stands in a square. To treat them alike,
// the floor is cut into tiles, at twice the resolution of the squares:
//
//     post  wall    post       x and y both even: a post, where two lines cross
//     wall  square  wall       x and y both odd: a square, which is solid if it holds a pillar
//     post  wall    post       otherwise: one square's length of wall

pub const squares_per_side = 32
const tiles_per_side = 2 * squares_per_side

// Lengths are whole numbers of units. These are the true sizes, and also the sizes that are drawn.
pub const square_size = 20
pub const tile_pitch = square_size / 2
const half_wall_thickness = 2
const half_pillar_width = 9

pub type Coordinate = Int where 0 <= it < squares_per_side

// A house leaves a row and a column of squares free, for the mat outside its exit.
pub type Extent = Int where 1 <= it < squares_per_side

// x counts to the right and y counts down, from the top left.
pub data Square { x: Coordinate, y: Coordinate }
pub data Tile { x: Int, y: Int }

// A rectangle of squares. `right` and `bottom` are just past its last column and row.
pub data Room { left: Coordinate, top: Coordinate, right: Coordinate, bottom: Coordinate }

pub fn Room.width(self) -> Int { @right - @left }
pub fn Room.height(self) -> Int { @bottom - @top }
pub fn Room.has(self, x: Int, y: Int) -> Bool { @left <= x < @right and @top <= y < @bottom }

pub fn Room.overlaps(self, other: Room) -> Bool {
  @left < other.right and other.left < @right and @top < other.bottom and other.top < @bottom
}

// The least rectangle that holds both.
pub fn Room.joined(self, other: Room) -> Room {
  Room {
    left: min(@left, other.left),
    top: min(@top, other.top),
    right: max(@right, other.right),
    bottom: max(@bottom, other.bottom),
  }
}

// The places for pieces of wall along the edge that two rooms share, in order.
pub fn Room.border(self, other: Room) -> List<Tile> {
  (left, right) = (max(@left, other.left), min(@right, other.right))
  (top, bottom) = (max(@top, other.top), min(@bottom, other.bottom))
  if left == right and top < bottom {
    List.filled_by(bottom - top, at => Tile { x: 2 * left, y: 2 * (top + at) + 1 })
  } else if top == bottom and left < right {
    List.filled_by(right - left, at => Tile { x: 2 * (left + at) + 1, y: 2 * top })
  } else {
    []
  }
}

pub fn Room.squares(self) -> List<Square> {
  var squares = List<Square>()
  for y in @top..@bottom {
    for x in @left..@right { squares.push(Square { x, y }) }
  }

  squares
}

pub fn Square.tile(self) -> Tile { Tile { x: 2 * @x + 1, y: 2 * @y + 1 } }

pub fn Tile.is_square(self) -> Bool { @x % 2 != 0 and @y % 2 != 0 }
pub fn Tile.is_post(self) -> Bool { @x % 2 == 0 and @y % 2 == 0 }

// How far a solid tile reaches on each side of its center, given its x or its y.
pub fn half_width(index: Int) -> Int {
  if index % 2 == 0 { half_wall_thickness } else { half_pillar_width }
}

// The piece of wall between two squares that are side by side.
pub fn wall_between(a: Square, b: Square) -> Tile { Tile { x: a.x + b.x + 1, y: a.y + b.y + 1 } }

pub type Floor {
  pub readonly width: Extent,
  pub readonly height: Extent,
  solid: [Bool; tiles_per_side * tiles_per_side],
}

// An empty house with no exit. Everything outside it is solid.
pub fn Floor.new(width: Extent, height: Extent) -> Floor {
  var solid = [true; tiles_per_side * tiles_per_side]
  for y in 1..2 * height {
    for x in 1..2 * width { solid[y * tiles_per_side + x] = false }
  }

  Floor { width, height, solid }
}

pub fn Floor.is_solid(self, tile: Tile) -> Bool {
  is_stored = 0 <= tile.x < tiles_per_side and 0 <= tile.y < tiles_per_side
  not is_stored or @solid[tile.y * tiles_per_side + tile.x]
}

pub fn Floor.pillars(self) -> List<Square> {
  var pillars = List<Square>()
  for y in 0..@height {
    for x in 0..@width {
      if @is_solid(Square { x, y }.tile()) { pillars.push(Square { x, y }) }
    }
  }

  pillars
}

// Adds or removes a pillar or a piece of wall. A post stands wherever a wall ends or passes.
pub fn Floor.set(edit self, tile: Tile, is_solid: Bool) {
  require 0 < tile.x < tiles_per_side and 0 < tile.y < tiles_per_side and not tile.is_post()

  @solid[tile.y * tiles_per_side + tile.x] = is_solid
  if tile.is_square() { return }
  for post in neighbors(tile) {
    if post.is_post() and post.x < tiles_per_side and post.y < tiles_per_side {
      @solid[post.y * tiles_per_side + post.x] = neighbors(post).any(wall => @is_solid(wall))
    }
  }
}

// Opens the outer wall between a square of the house and the mat outside it.
pub fn Floor.open_exit(edit self, inside: Square, mat: Square) {
  @set(wall_between(inside, mat), false)
  @set(mat.tile(), false)
}

// Whether the mat is free and just outside the house, and the outer walls' only gap leads to it.
pub fn Floor.has_one_exit(self, mat: Square) -> Bool {
  (right, bottom) = (2 * @width, 2 * @height)
  gap = Tile { x: min(mat.tile().x, right), y: min(mat.tile().y, bottom) }
  ((mat.x == @width and mat.y < @height) or (mat.y == @height and mat.x < @width))
    and not @is_solid(mat.tile())
    and (every x in 0..=right {
      @is_solid(Tile { x, y: 0 })
        and @is_solid(Tile { x, y: bottom }) == (Tile { x, y: bottom } != gap)
    })
    and every y in 0..=bottom {
      @is_solid(Tile { x: 0, y })
        and @is_solid(Tile { x: right, y }) == (Tile { x: right, y } != gap)
    }
}

// Whether the tile is a wall or a pillar of the house. The search counts the ground outside as
// solid too, but on paper that's blank.
pub spec fn Floor.is_built(self, tile: Tile) -> Bool {
  0 <= tile.x <= 2 * @width and 0 <= tile.y <= 2 * @height and @is_solid(tile)
}

pub fn neighbors(tile: Tile) -> [Tile; 4] {
  [
    Tile { x: tile.x - 1, y: tile.y },
    Tile { x: tile.x + 1, y: tile.y },
    Tile { x: tile.x, y: tile.y - 1 },
    Tile { x: tile.x, y: tile.y + 1 },
  ]
}
