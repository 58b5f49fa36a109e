part of puzzle

proof fn needs_room(plan: Plan, room: Room) {
  spec mover = Mover { length: plan.length, no_turns_in: room }

  require every route: List<Step> { not leads_to_mat(plan, mover, route) }

  claim is_needed(plan, room)
}

// A piece of wall on a border has a square of each room beside it.
proof fn stands_between(floor: Floor, room: Room, other: Room, piece: Tile) {
  require room.border(other).has(piece), floor.is_solid(piece)
  claim if opens_onto(floor, room, other) { has_wall_between(floor, room, other) }

  if opens_onto(floor, room, other) {
    before = Square { x: (piece.x - 1) / 2, y: (piece.y - 1) / 2 }
    after = Square { x: piece.x / 2, y: piece.y / 2 }
    prove wall_between(before, after) == piece and wall_between(after, before) == piece
    prove is_crossing(room, before, other, after) or is_crossing(room, after, other, before)
  }
}

// Going by way of any square of the room takes more than `steps` steps.
spec fn is_too_far(room: Room, from_start: Reach, from_exit: Reach, steps: Size) -> Bool {
  every pose: Pose {
    if is_in(pose, room) and pose.axis == :across {
      not is_walked_on(pose, from_start, from_exit, steps)
    }
  }
}

spec fn is_walk_from(reach: Reach, plan: Plan, start: Pose) -> Bool {
  reach.floor == plan.floor and reach.mover == walker and reach.start == start
}

proof fn avoids_room(
  plan: Plan,
  from: Pose,
  room: Room,
  from_start: Reach,
  from_exit: Reach,
  steps: Size,
) {
  require is_walk_from(from_start, plan, from), is_walk_from(from_exit, plan, plan.walk_end())
  require is_too_far(room, from_start, from_exit, steps)
  claim every walk: List<Step> {
    if is_walk(plan, from, walk) and walk.size <= steps { stays_out(from, walk, room) }
  } by {
    prove every done in 0..=walk.size { not is_in(pose_after(from, walk, done), room) } by {
      search.keeps_up(from_start, walk, plan.walk_end(), done)
      walks_back(plan, from, from_exit, walk, done)
    }
  }
}

// If some square of the room isn't too far, a shortest walk goes by way of that square.
proof fn enters_room(
  plan: Plan,
  from: Pose,
  room: Room,
  from_start: Reach,
  from_exit: Reach,
  shortest: [Step],
) {
  require is_walk_from(from_start, plan, from), is_walk_from(from_exit, plan, plan.walk_end())
  require is_shortest_walk(plan, from, shortest)
  require not is_too_far(room, from_start, from_exit, shortest.size)
  claim not is_avoided_from(plan, from, room)

  prove every pose: Pose {
    if is_in(pose, room) and is_walked_on(pose, from_start, from_exit, shortest.size) {
      not is_avoided_from(plan, from, room)
    }
  } by {
    spec (there, back) = (from_start.way_to(pose), from_exit.way_to(pose))
    search.has_route(from_start, pose)
    search.has_route(from_exit, pose)
    joins_up(plan, from, pose, there, back)
  }
}

// Two walks that meet, one of them from the exit, make a walk by way of where they meet.
proof fn joins_up(plan: Plan, from: Pose, pose: Pose, there: [Step], back: [Step]) {
  spec walk = there + retraced(back)

  require is_route(plan.floor, walker, from, there, pose)
  require is_route(plan.floor, walker, plan.walk_end(), back, pose)

  claim is_walk(plan, from, walk) and pose_after(from, walk, there.size) == pose

  prove every step in back { search.is_legal(plan.floor, walker, backward(step)) }
}

spec fn retraced(walk: [Step]) -> [Step] { walk.reversed().map(step => backward(step)) }

// A walk can be walked backward, so a search from the exit finds each square of it soon enough.
proof fn walks_back(plan: Plan, from: Pose, from_exit: Reach, walk: [Step], done: Int) {
  require is_walk_from(from_exit, plan, plan.walk_end()),
    is_walk(plan, from, walk),
    0 <= done <= walk.size
  decreases walk.size - done
  claim from_exit.is_within(pose_after(from, walk, done), walk.size - done)
  claim pose_after(from, walk, done).axis == :across

  if done < walk.size {
    walks_back(plan, from, from_exit, walk, done + 1)
    steps_back(plan.floor, walk[done])
  }
}

spec fn backward(step: Step) -> Step {
  move: ladder.Move = match step.move {
    :left => :right
    :right => :left
    :up => :down
    else => :up
  }

  Step { from: step.to, move, to: step.from }
}

proof fn steps_back(floor: Floor, step: Step) {
  require search.is_legal(floor, walker, step)
  claim search.is_legal(floor, walker, backward(step)) and step.from.axis == step.to.axis
}
