// Lays out an empty house: its rooms, the doorways between them, the start and the exit.
//
// The doorways join the rooms as a tree. So a room that's off the way to the exit is a dead end,
// and a ladder that goes in has to come back.
import random { Rng }
import ./floor { Extent, Floor, Room, Square, Tile }
import ./ladder { Length, Pose }
import ./puzzle { Plan }

const narrowest_room = 2

// The pieces of wall between two rooms, in order.
pub data Wall { rooms: (Room, Room), pieces: List<Tile> }

// Builds the wall, apart from a doorway of `width` pieces that begins at `first`.
pub fn Wall.build(self, edit floor: Floor, first: Int, width: Int) {
  for at, piece in @pieces { floor.set(piece, not (first <= at < first + width)) }
}

// The room on the other side, if the wall is one of this room's.
pub fn Wall.beyond(self, room: Room) -> Room? {
  if @rooms.0 == room { @rooms.1 } else if @rooms.1 == room { @rooms.0 } else { none }
}

// Whether a ladder could go through, turn in the room beyond, and come back sideways, with a piece
// of the wall left standing.
pub fn Wall.leads_to_a_turn(self, from: Room, length: Length) -> Bool {
  @beyond(from) is some(room)
    and @pieces.size > length
    and min(room.width(), room.height()) >= length
}

pub data House {
  plan: Plan,             // Every doorway is as wide as its wall, and there are no pillars.
  doorways: List<Wall>,   // The walls that have a doorway.
  dead_ends: List<Room>,  // The rooms that are off the way from the start to the exit.
}

// Returns none if the rooms that came up have no place for the start.
pub fn lay_out(edit rng: Rng, width: Extent, height: Extent, length: Length) -> House? {
  rooms = divide(edit rng, Room { left: 0, top: 0, right: width, bottom: height }, length + 2)
  var floor = Floor(width, height)
  walls = shared_walls(rooms)
  for wall in walls { wall.build(edit floor, 0, 0) }

  first = try rooms.first_where(room => room.left == 0 and room.width() >= length)
  start = Pose { x: 0, y: rng.between(first.top, first.bottom - 1), axis: :across }
  Tree { doorways, ways } = join_rooms(edit rng, walls, first, length)
  for wall in doorways { wall.build(edit floor, 0, wall.pieces.size) }

  var exits = rooms.flat_map(room => exits_from(room, floor))
  rng.shuffle(edit exits)
  exit = exits.max_by(each => ways[each.room].size) else panic("some room is on an outer wall")
  floor.open_exit(exit.inside, exit.mat)

  dead_ends = rooms.filter(room => not ways[exit.room].has(room))
  plan = Plan { floor, rooms, length, start, mat: exit.mat }
  House { plan, doorways, dead_ends }
}

// Cuts an area in two, again and again, until no room is longer than `longest`.
fn divide(edit rng: Rng, area: Room, longest: Int) -> List<Room> {
  if max(area.width(), area.height()) <= longest { return [area] }
  (first, second) = if area.width() > area.height() {
    x = rng.between(area.left + narrowest_room, area.right - narrowest_room)
    (Room { ..area, right: x }, Room { ..area, left: x })
  } else {
    y = rng.between(area.top + narrowest_room, area.bottom - narrowest_room)
    (Room { ..area, bottom: y }, Room { ..area, top: y })
  }

  divide(edit rng, first, longest) + divide(edit rng, second, longest)
}

fn shared_walls(rooms: [Room]) -> List<Wall> {
  var walls = List<Wall>()
  for at, a in rooms {
    for b in rooms[at + 1..] {
      pieces = a.border(b)
      if not pieces.is_empty() { walls.push(Wall { rooms: (a, b), pieces }) }
    }
  }

  walls
}

data Tree {
  doorways: List<Wall>,
  ways: Map<Room, List<Room>>,  // For each room that's joined, the rooms on the way to it.
}

// Wanders from the first room until it's stuck, setting aside a room to turn in wherever it can.
// Then it joins the rooms that are left.
fn join_rooms(edit rng: Rng, walls: [Wall], first: Room, length: Length) -> Tree {
  var tree = Tree { doorways: [], ways: Map.of_pairs([(first, [first])]) }, here = first
  loop {
    onward = walls.filter(wall => wall.beyond(here) is some(room) and not tree.ways.has(room))
    next = rng.choice(onward) else break
    spare = onward.filter(wall => wall != next and wall.leads_to_a_turn(here, length))
    if rng.choice(spare) is some(wall) { _ = tree.join(wall) }
    here = tree.join(next)
  }

  loop {
    frontier = walls.filter(wall => tree.ways.has(wall.rooms.0) != tree.ways.has(wall.rooms.1))
    _ = tree.join(rng.choice(frontier) else return tree)
  }
}

// Puts a doorway in a wall that has a joined room on one side, and returns the room on the other.
fn Tree.join(edit self, wall: Wall) -> Room {
  (a, b) = wall.rooms
  (joined, next) = if @ways.has(a) { (a, b) } else { (b, a) }
  @ways[next] = @ways[joined] + [next]
  @doorways.push(wall)
  next
}

data Exit { room: Room, inside: Square, mat: Square }

// The places in the right and bottom walls where the ladder could leave this room.
fn exits_from(room: Room, floor: Floor) -> List<Exit> {
  var exits = List<Exit>()
  if room.right == floor.width {
    for y in room.top..room.bottom {
      mat = Square { x: room.right, y }
      exits.push(Exit { room, inside: Square { x: mat.x - 1, y }, mat })
    }
  }

  if room.bottom == floor.height {
    for x in room.left..room.right {
      mat = Square { x, y: room.bottom }
      exits.push(Exit { room, inside: Square { x, y: mat.y - 1 }, mat })
    }
  }

  exits
}
