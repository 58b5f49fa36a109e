// A breadth-first search through a ladder's positions and directions.
import ./floor { Floor, Room, square_size, squares_per_side, tile_pitch }
import ./ladder { Length, Move, Pose, has_room, is_clear, is_passed_over }

part proofs/search

pub data Step { from: Pose, move: Move, to: Pose }

// The rectangle around a move. A swing may miss its far corner.
pub fn Step.area(self, length: Length) -> Room { @from.area(length).joined(@to.area(length)) }

// Whether this is a swing whose middle is in the room. Brushing through a doorway doesn't count.
pub fn Step.turns_in(self, length: Length, room: Room) -> Bool {
  // The square that a swing sweeps has the level ladder for one side, and the upright for another.
  spec level = if @from.axis == :across { @from } else { @to }
  spec upright = if @from.axis == :down { @from } else { @to }

  claim if @from.after(length, @move) == @to {
    result
      == (@from.axis != @to.axis
        and 2 * room.left < 2 * level.x + length < 2 * room.right
        and 2 * room.top < 2 * upright.y + length < 2 * room.bottom)
  }

  pivot = @from.pivot(length, @move)
  @move.is_swing
    and 2 * room.left < pivot.x + @move.dx * (length - 1) < 2 * room.right
    and 2 * room.top < pivot.y + @move.dy * (length - 1) < 2 * room.bottom
}

// A ladder that turns in a room really goes into it, and passes over a point inside its walls.
pub proof fn turning_enters(step: Step, length: Length, room: Room) {
  spec pivot = step.from.pivot(length, step.move)
  spec x = (pivot.x + step.move.dx * (length - 1)) * tile_pitch
  spec y = (pivot.y + step.move.dy * (length - 1)) * tile_pitch

  require step.turns_in(length, room)

  claim is_passed_over(length, step.from, step.move, 1, x, y)
  claim room.left * square_size < x < room.right * square_size
  claim room.top * square_size < y < room.bottom * square_size
}

// What's being moved. `no_turns_in` is for asking whether a ladder can do without a room.
pub data Mover { length: Length, no_turns_in: Room? = none }

pub const walker = Mover { length: 1 }

fn Mover.may_try(self, step: Step) -> Bool {
  // No slide is ruled out, so a walker may take any step that has room.
  claim step.move.is_swing or result

  if step.move.is_swing and @length == 1 { return false }
  not (@no_turns_in is some(room) and step.turns_in(@length, room))
}

pub spec fn is_legal(floor: Floor, mover: Mover, step: Step) -> Bool {
  step.from.after(mover.length, step.move) == step.to
    and mover.may_try(step)
    and is_clear(floor, mover.length, step.from, step.move)
}

// Where a route is after `moves` moves.
pub spec fn pose_after(start: Pose, route: [Step], moves: Int) -> Pose {
  if 1 <= moves <= route.size { route[moves - 1].to } else { start }
}

pub spec fn is_route(floor: Floor, mover: Mover, start: Pose, route: [Step], goal: Pose) -> Bool {
  pose_after(start, route, route.size) == goal and every at in 0..route.size {
    route[at].from == pose_after(start, route, at) and is_legal(floor, mover, route[at])
  }
}

const pose_count = 2 * squares_per_side * squares_per_side

fn index(pose: Pose) -> Int { (pose.y * squares_per_side + pose.x) * 2 + Int(pose.axis) }

// A pose that was reached, in how many moves, and by which move from which earlier visit.
data Visit { pose: Pose, moves: Size, parent: Size, move: Move }

// Every pose that can be reached from a start, nearest first.
pub type Reach {
  pub readonly floor: ProofOnly<Floor>,
  pub readonly mover: Mover,
  pub readonly start: Pose,
  visits: List<Visit>,
  visit_of: [u16?; pose_count],
}
  claim is_tree(@floor, @mover, @start, @visits), is_indexed(@start, @visits, @visit_of)
  claim every at in 0..@visits.size { is_expanded(@floor, @mover, @visits, @visit_of, at) }

pub fn explore(floor: Floor, mover: Mover, start: Pose) -> Reach {
  claim result.floor == floor and result.mover == mover and result.start == start

  var visits: List<Visit> = [Visit { pose: start, moves: 0, parent: 0, move: :right }]
  var visit_of: [u16?; pose_count] = [none; pose_count], parent = 0
  visit_of[index(start)] = 0
  while parent < visits.size {
    // The visits from `parent` on are the queue. It's in order, so no pose is first reached late.
    invariant is_queue(visits, parent)
    invariant every at in 0..parent { is_expanded(floor, mover, visits, visit_of, at) }

    expand(floor, mover, proof_only(start), parent, edit visits, edit visit_of)
    parent += 1
  }

  Reach { floor: proof_only(floor), mover, start, visits, visit_of }
}

// Visits each new pose that's one move from a parent.
fn expand(
  floor: Floor,
  mover: Mover,
  start: ProofOnly<Pose>,
  parent: Size,
  edit visits: List<Visit>,
  edit visit_of: [u16?; pose_count],
) {
  proved require parent < visits.size, is_queue(visits, parent)
  proved require is_tree(floor, mover, start, visits), is_indexed(start, visits, visit_of)
  claim is_tree(floor, mover, start, visits), is_indexed(start, visits, visit_of)
  claim is_queue(visits, parent), is_expanded(floor, mover, visits, visit_of, parent)
  claim has_grown(old visits, old visit_of, visits, visit_of)

  from = visits[parent].pose
  moves = visits[parent].moves + 1
  for tried, move in Move.all {
    invariant is_tree(floor, mover, start, visits), is_indexed(start, visits, visit_of)
    invariant is_queue(visits, parent), has_grown(old visits, old visit_of, visits, visit_of)
    invariant every done: Move {
      if Int(done) < tried { is_followed(floor, mover, visits, visit_of, parent, done) }
    }

    to = from.after(mover.length, move) else continue
    if visit_of[index(to)] is not none or not mover.may_try(Step { from, move, to }) { continue }
    if has_room(floor, mover.length, from, move) {
      visit_of[index(to)] = u16(visits.size)
      visits.push(Visit { pose: to, moves, parent, move })
    }
  }
}

pub fn Reach.size(self) -> Size { @visits.size }

pub fn Reach.moves_to(self, pose: Pose) -> Size? { @visits[try @visit_of[index(pose)]].moves }

// A route of the fewest moves, or none if there's no route.
pub fn Reach.route_to(self, goal: Pose) -> List<Step>? {
  claim if result is some(route) { is_route(@floor, @mover, @start, route, goal) }
  claim every other: List<Step> {
    if is_route(@floor, @mover, @start, other, goal) {
      result is some(route) and route.size <= other.size
    }
  }

  prove every other: List<Step> {
    if is_route(@floor, @mover, @start, other, goal) { @is_within(goal, other.size) }
  } by {
    keeps_up(self, other, goal, other.size)
  }

  last = Int(try @visit_of[index(goal)])
  var at = last, route = List<Step>()
  while at != 0 {
    invariant 0 <= at < @visits.size and route.size + @visits[at].moves == @visits[last].moves
    invariant is_route(@floor, @mover, @visits[at].pose, route, goal)

    visit = @visits[at]
    route.insert(0, Step { from: @visits[visit.parent].pose, move: visit.move, to: visit.pose })
    at = visit.parent
  }

  route
}

pub spec fn Reach.is_within(self, pose: Pose, limit: Int) -> Bool {
  @moves_to(pose) is some(moves) and moves <= limit
}
