// A breadth-first search through a ladder's positions and directions.
import ./floor { Floor, Room, squares_per_side }
import ./ladder { Length, Move, Pose, has_room }

pub data Step { from: Pose, move: Move, to: Pose }

// The rectangle around a move. A swing may miss its far corner.
pub fn Step.area(self, length: Length) -> Room { @from.area(length).joined(@to.area(length)) }

// Whether this is a swing whose middle is in the room. Brushing through a doorway doesn't count.
pub fn Step.turns_in(self, length: Length, room: Room) -> Bool {
  pivot = @from.pivot(length, @move)
  @move.is_swing
    and 2 * room.left < pivot.x + @move.dx * (length - 1) < 2 * room.right
    and 2 * room.top < pivot.y + @move.dy * (length - 1) < 2 * room.bottom
}

// What's being moved. `no_turns_in` is for asking whether a ladder can do without a room.
pub data Mover { length: Length, no_turns_in: Room? = none }

pub const walker = Mover { length: 1 }

fn is_allowed(floor: Floor, mover: Mover, step: Step) -> Bool {
  if step.move.is_swing and mover.length == 1 { return false }
  if mover.no_turns_in is some(room) and step.turns_in(mover.length, room) { return false }
  has_room(floor, mover.length, step.from, step.move)
}

const pose_count = 2 * squares_per_side * squares_per_side

fn index(pose: Pose) -> Int { (pose.y * squares_per_side + pose.x) * 2 + Int(pose.axis) }

// A pose that was reached, in how many moves, and by which move from which earlier visit.
data Visit { pose: Pose, moves: Size, parent: Size, move: Move }

// Every pose that can be reached from a start, nearest first.
pub type Reach { visits: List<Visit>, visit_of: [u16?; pose_count] }

pub fn explore(floor: Floor, mover: Mover, start: Pose) -> Reach {
  var visits: List<Visit> = [Visit { pose: start, moves: 0, parent: 0, move: :right }]
  var visit_of: [u16?; pose_count] = [none; pose_count], parent = 0
  visit_of[index(start)] = 0
  while parent < visits.size {
    from = visits[parent].pose
    moves = visits[parent].moves + 1
    for move in Move.all {
      to = from.after(mover.length, move) else continue
      if visit_of[index(to)] is none and is_allowed(floor, mover, Step { from, move, to }) {
        visit_of[index(to)] = u16(visits.size)
        visits.push(Visit { pose: to, moves, parent, move })
      }
    }

    parent += 1
  }

  Reach { visits, visit_of }
}

pub fn Reach.size(self) -> Size { @visits.size }

pub fn Reach.moves_to(self, pose: Pose) -> Size? { @visits[try @visit_of[index(pose)]].moves }

// A route of the fewest moves, or none if there's no route.
pub fn Reach.route_to(self, pose: Pose) -> List<Step>? {
  var at = Int(try @visit_of[index(pose)]), route = List<Step>()
  while at != 0 {
    visit = @visits[at]
    route.insert(0, Step { from: @visits[visit.parent].pose, move: visit.move, to: visit.pose })
    at = visit.parent
  }

  route
}
