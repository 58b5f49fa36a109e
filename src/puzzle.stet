// The rule for which plans are kept. Only this module can make a Puzzle.
import ./floor { Coordinate, Floor, Room, Square, Tile, wall_between }
import ./ladder { Length, Move, Pose, poses_ending_on, touches }
import ./search { Mover, Reach, Step, explore, is_route, pose_after, walker }

part proofs/puzzle, proofs/paper

pub data Plan {
  floor: Floor,
  rooms: List<Room>,
  length: Length,
  start: Pose,
  mat: Square,  // The ladder is out once either end is here.
}

// The walk that the key shows begins at the ladder's left or top end.
pub fn Plan.walk_start(self) -> Pose { standing(@start.x, @start.y) }
pub fn Plan.walk_end(self) -> Pose { standing(@mat.x, @mat.y) }

// Whether a ladder of two squares or more starts in the house, and the mat is outside its one exit.
pub fn Plan.is_well_formed(self) -> Bool {
  @length > 1 and @is_indoors(@start) and @floor.has_one_exit(@mat)
}

fn Plan.is_indoors(self, pose: Pose) -> Bool {
  pose.x + pose.span_x(@length) < @floor.width and pose.y + pose.span_y(@length) < @floor.height
}

// A walker never swings, so its axis never changes.
fn standing(x: Coordinate, y: Coordinate) -> Pose { Pose { x, y, axis: :across } }

// The ladder's shortest way out.
pub fn Plan.route(self, no_turns_in: Room?) -> List<Step>? {
  spec mover = Mover { length: @length, no_turns_in }
  claim if result is some(route) { leads_to_mat(self, mover, route) }
  claim every other: List<Step> {
    if leads_to_mat(self, mover, other) { result is some(route) and route.size <= other.size }
  }

  reach = explore(@floor, Mover { length: @length, no_turns_in }, @start)
  routes = poses_ending_on(@mat, @length).filter_map(finish => reach.route_to(finish))
  routes.min_by(route => route.size)
}

pub type Puzzle {
  pub readonly plan: Plan,
  pub readonly key: List<Step>,
  pub readonly walk: List<Step>,
  // The rooms that the ladder has to turn in, that no shortest walk enters, and that have walls.
  pub readonly side_rooms: List<Room>,
}
  claim @plan.is_well_formed()

  // The key gets an end of the ladder to the mat by legal moves, and no way there is shorter.
  claim is_way_out(@plan, @key)
  claim every route: List<Step> {
    if is_way_out(@plan, route) { @key.size <= route.size }
  }

  // The same goes for the walk.
  claim is_shortest_walk(@plan, @plan.walk_start(), @walk)

  // Every way out turns in each side room. No shortest walk sets foot in one, whichever square of
  // the start it's from.
  claim @side_rooms.size > 0
  claim every room in @side_rooms {
    @plan.rooms.has(room) and is_needed(@plan, room) and is_avoided(@plan, room)
  }

  // Some wall stands between each side room and each room that it opens onto.
  claim every room in @side_rooms { is_walled(@plan, room) }

  // The key turns in no other room that the shortest walks all stay out of.
  claim every room in @plan.rooms {
    if is_detour(@plan, @key, room) { @side_rooms.has(room) }
  }

  // The key's first move doesn't give a side room away.
  claim @key.first() is some(first)
    and every room in @side_rooms { not first.turns_in(@plan.length, room) }

pub spec fn is_way_out(plan: Plan, route: [Step]) -> Bool {
  leads_to_mat(plan, Mover { length: plan.length }, route)
}

// The route may finish in any position that has an end on the mat.
pub spec fn leads_to_mat(plan: Plan, mover: Mover, route: [Step]) -> Bool {
  finish = pose_after(plan.start, route, route.size)
  is_route(plan.floor, mover, plan.start, route, finish)
    and finish.has_end_on(plan.length, plan.mat.x, plan.mat.y)
}

pub spec fn is_walk(plan: Plan, from: Pose, walk: [Step]) -> Bool {
  is_route(plan.floor, walker, from, walk, plan.walk_end())
}

pub spec fn is_shortest_walk(plan: Plan, from: Pose, walk: [Step]) -> Bool {
  is_walk(plan, from, walk) and every other: List<Step> {
    if is_walk(plan, from, other) { walk.size <= other.size }
  }
}

pub spec fn is_needed(plan: Plan, room: Room) -> Bool {
  every route: List<Step> {
    if is_way_out(plan, route) {
      any step in route { step.turns_in(plan.length, room) }
    }
  }
}

pub spec fn is_avoided(plan: Plan, room: Room) -> Bool {
  every from: Pose {
    if stands_on_start(plan, from) { is_avoided_from(plan, from, room) }
  }
}

// Whether the route turns in the room, and no shortest walk enters it.
pub spec fn is_detour(plan: Plan, route: [Step], room: Room) -> Bool {
  (any step in route { step.turns_in(plan.length, room) }) and is_avoided(plan, room)
}

spec fn stands_on_start(plan: Plan, pose: Pose) -> Bool {
  pose == standing(pose.x, pose.y) and match plan.start.axis {
    :across => pose.y == plan.start.y and plan.start.x <= pose.x < plan.start.x + plan.length
    :down => pose.x == plan.start.x and plan.start.y <= pose.y < plan.start.y + plan.length
  }
}

spec fn is_avoided_from(plan: Plan, from: Pose, room: Room) -> Bool {
  every walk: List<Step> {
    if is_shortest_walk(plan, from, walk) { stays_out(from, walk, room) }
  }
}

spec fn stays_out(from: Pose, walk: [Step], room: Room) -> Bool {
  every steps in 0..=walk.size { not is_in(pose_after(from, walk, steps), room) }
}

spec fn is_in(pose: Pose, room: Room) -> Bool { room.has(pose.x, pose.y) }

pub spec fn is_walled(plan: Plan, room: Room) -> Bool {
  every other in plan.rooms {
    if opens_onto(plan.floor, room, other) { has_wall_between(plan.floor, room, other) }
  }
}

spec fn opens_onto(floor: Floor, room: Room, other: Room) -> Bool {
  any a: Square {
    any b: Square {
      is_crossing(room, a, other, b) and not floor.is_solid(wall_between(a, b))
    }
  }
}

// This is a whole square's length of wall, so a pillar or a post doesn't count.
spec fn has_wall_between(floor: Floor, room: Room, other: Room) -> Bool {
  any a: Square {
    any b: Square {
      is_crossing(room, a, other, b) and floor.is_solid(wall_between(a, b))
    }
  }
}

// Whether it's one step from a to b, out of the room and into the other.
spec fn is_crossing(room: Room, a: Square, other: Room, b: Square) -> Bool {
  (a.x - b.x).abs() + (a.y - b.y).abs() == 1
    and room.has(a.x, a.y)
    and not room.has(b.x, b.y)
    and other.has(b.x, b.y)
    and not other.has(a.x, a.y)
}

// Whether the paper ladder can make this move without touching the house's walls and pillars.
pub spec fn fits_on_paper(plan: Plan, from: Pose, move: Move) -> Bool {
  every tile: Tile {
    if plan.floor.is_built(tile) { not touches(plan.length, from, move, tile) }
  }
}

// Whether the paper ladder can make these moves, one after another. This asks nothing of the
// search's own rules for which moves are allowed.
pub spec fn is_steered(plan: Plan, from: Pose, route: [Step]) -> Bool {
  every at in 0..route.size {
    step = route[at]
    step.from == pose_after(from, route, at)
      and step.from.after(plan.length, step.move) == step.to
      and fits_on_paper(plan, step.from, step.move)
  }
}

// Whether a child could get an end to the mat by these moves.
pub spec fn is_steered_out(plan: Plan, from: Pose, route: [Step]) -> Bool {
  is_steered(plan, from, route) and is_out(plan, pose_after(from, route, route.size))
}

spec fn is_out(plan: Plan, pose: Pose) -> Bool {
  pose.has_end_on(plan.length, plan.mat.x, plan.mat.y)
}

// A child can follow the key.
pub proof fn key_can_be_followed(puzzle: Puzzle) {
  claim is_steered_out(puzzle.plan, puzzle.plan.start, puzzle.key)

  prove every step in puzzle.key { fits_on_paper(puzzle.plan, step.from, step.move) } by {
    clear_move_fits(puzzle.plan, step.from, step.move)
  }
}

// A child can't get out in fewer moves, or without turning in each side room.
pub proof fn key_cannot_be_beaten(puzzle: Puzzle, route: List<Step>) {
  require is_steered_out(puzzle.plan, puzzle.plan.start, route)
  claim puzzle.key.size <= route.size
  claim every room in puzzle.side_rooms {
    any step in route { step.turns_in(puzzle.plan.length, room) }
  }

  begins_with_a_way_out(puzzle.plan, route, 0)
}

// Returns none if the plan has to be dropped, as when the ladder can't get out.
pub fn Puzzle.of(take plan: Plan) -> Puzzle? {
  require plan.is_well_formed()

  key = try plan.route(none)
  walk = try explore(plan.floor, walker, plan.walk_start()).route_to(plan.walk_end())
  var side_rooms = List<Room>()
  for room in plan.rooms {
    if plan.has_walls(room) and plan.route(room) is none and not plan.is_on_a_walk(room) {
      proof needs_room(plan, room)
      side_rooms.push(room)
    }
  }

  if side_rooms.is_empty() { return none }
  if plan.gives_away_a_side_room(key, side_rooms) { return none }
  if plan.has_unhinted_detour(key, side_rooms) { return none }

  Puzzle { plan, key, walk, side_rooms }
}

// A child wouldn't have to look for a side room that the first move turns in.
fn Plan.gives_away_a_side_room(self, key: [Step], side_rooms: [Room]) -> Bool {
  side_rooms.any(room => key[0].turns_in(@length, room))
}

// The hints name only side rooms, so they'd leave out a detour to any other.
fn Plan.has_unhinted_detour(self, key: [Step], side_rooms: [Room]) -> Bool {
  @rooms.any(room => not side_rooms.has(room) and @makes_detour(key, room))
}

fn Plan.makes_detour(self, route: [Step], room: Room) -> Bool {
  claim result == is_detour(self, route, room)

  route.any(step => step.turns_in(@length, room)) and not @is_on_a_walk(room)
}

// Whether some wall stands between the room and each room that's next to it.
fn Plan.has_walls(self, room: Room) -> Bool {
  claim if result { is_walled(self, room) }

  @rooms.all(other => is_divided(@floor, room, other))
}

fn is_divided(floor: Floor, room: Room, other: Room) -> Bool {
  claim if result and opens_onto(floor, room, other) { has_wall_between(floor, room, other) }

  border = room.border(other)
  piece = border.first_where(tile => floor.is_solid(tile)) else return border.is_empty()
  proof stands_between(floor, room, other, piece)
  true
}

// Whether a shortest walk to the mat, from any square under the ladder's start, enters the room.
fn Plan.is_on_a_walk(self, room: Room) -> Bool {
  claim result != is_avoided(self, room)

  @start.area(@length).squares().any(at => @is_on_a_walk_from(standing(at.x, at.y), room))
}

fn Plan.is_on_a_walk_from(self, from: Pose, room: Room) -> Bool {
  claim result != is_avoided_from(self, from, room)

  from_start = explore(@floor, walker, from)
  from_exit = explore(@floor, walker, @walk_end())
  walk = from_start.route_to(@walk_end()) else return false
  if is_walked(room, from_start, from_exit, walk.size) {
    proof enters_room(self, from, room, from_start, from_exit, walk)
    return true
  }

  proof avoids_room(self, from, room, from_start, from_exit, walk.size)
  false
}

// Whether any walk of `steps` steps from the start to the exit passes through the room.
fn is_walked(room: Room, from_start: Reach, from_exit: Reach, steps: Size) -> Bool {
  claim result != is_too_far(room, from_start, from_exit, steps)

  for y in room.top..room.bottom {
    for x in room.left..room.right {
      invariant every pose: Pose {
        if is_in(pose, room) and pose.axis == :across and pose.y == y and pose.x < x {
          not is_walked_on(pose, from_start, from_exit, steps)
        }
      }

      if is_walked_on(standing(x, y), from_start, from_exit, steps) { return true }
    }
  }

  false
}

fn is_walked_on(pose: Pose, from_start: Reach, from_exit: Reach, steps: Size) -> Bool {
  from_start.moves_to(pose) is some(before)
    and from_exit.moves_to(pose) is some(after)
    and before + after <= steps
}
