// The rule for which plans are kept. Only this module can make a Puzzle.
import ./floor { Coordinate, Floor, Room, Square }
import ./ladder { Length, Pose }
import ./search { Mover, Reach, Step, explore, walker }

pub data Plan {
  floor: Floor,
  rooms: List<Room>,
  length: Length,
  start: Pose,
  finish: Pose,  // The ladder lies through the exit, with one end on the mat.
  mat: Square,
}

// A walker sets out from the ladder's left or top end.
pub fn Plan.walk_start(self) -> Pose { standing(@start.x, @start.y) }
pub fn Plan.walk_end(self) -> Pose { standing(@mat.x, @mat.y) }

// A walker never swings, so its axis never changes.
fn standing(x: Coordinate, y: Coordinate) -> Pose { Pose { x, y, axis: :across } }

// The ladder's shortest way out.
pub fn Plan.route(self, no_turns_in: Room?) -> List<Step>? {
  explore(@floor, Mover { length: @length, no_turns_in }, @start).route_to(@finish)
}

pub type Puzzle {
  pub readonly plan: Plan,
  pub readonly key: List<Step>,
  pub readonly walk: List<Step>,
  // The rooms that the ladder has to turn in, and that no shortest walk enters.
  pub readonly side_rooms: List<Room>,
}

// Returns none unless the ladder can get out, and only by turning in a side room.
pub fn Puzzle.of(take plan: Plan) -> Puzzle? {
  key = try plan.route(none)
  from_start = explore(plan.floor, walker, plan.walk_start())
  from_exit = explore(plan.floor, walker, plan.walk_end())
  walk = try from_start.route_to(plan.walk_end())
  var side_rooms = List<Room>()
  for room in plan.rooms {
    if not is_walked(room, from_start, from_exit, walk.size) and plan.route(room) is none {
      side_rooms.push(room)
    }
  }

  if side_rooms.is_empty() { return none }
  Puzzle { plan, key, walk, side_rooms }
}

// Whether any walk of `steps` steps from the start to the exit passes through the room.
fn is_walked(room: Room, from_start: Reach, from_exit: Reach, steps: Size) -> Bool {
  for y in room.top..room.bottom {
    for x in room.left..room.right {
      before = from_start.moves_to(standing(x, y)) else continue
      after = from_exit.moves_to(standing(x, y)) else continue
      if before + after <= steps { return true }
    }
  }

  false
}
