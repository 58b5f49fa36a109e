// The places on the key that the hints give away: its first swing in each side room.
import ./floor { Room }
import ./ladder { Pose }
import ./puzzle { Plan, Puzzle, is_detour, is_steered, is_steered_out, key_can_be_followed }
import ./search { Step, pose_after }

part proofs/stops

// The moves are counted to and from where the ladder lies just after the swing.
pub data Stop { room: Room, swing: Step, from_start: Size, to_go: Size }

// They're in the order that the key comes to them.
pub fn of(puzzle: Puzzle) -> List<Stop> {
  claim result.size == puzzle.side_rooms.size
  claim every room in puzzle.side_rooms { result.any(stop => stop.room == room) }
  claim every at in 1..result.size { result[at - 1].from_start <= result[at].from_start }
  claim every stop in result {
    is_first_swing(puzzle, stop) and never_misleads(puzzle, stop)
  }

  // A child has to find each stop, so none is just one move from the start.
  claim every stop in result { stop.from_start > 1 }

  // A child who trusts the hints isn't stuck, since the key is a way out that keeps to them.
  claim gets_out_by(puzzle.plan, result, puzzle.key)

  proof key_can_be_followed(puzzle)
  puzzle.side_rooms.map(room => stop_in(puzzle, room)).sorted_by(stop => stop.from_start)
}

fn stop_in(puzzle: Puzzle, room: Room) -> Stop {
  claim result.room == room and is_first_swing(puzzle, result) and never_misleads(puzzle, result)

  at = puzzle.key.find_where(step => step.turns_in(puzzle.plan.length, room))
    else panic("the key turns in every side room")
  proof splits_the_key(puzzle, at + 1)
  Stop { room, swing: puzzle.key[at], from_start: at + 1, to_go: puzzle.key.size - at - 1 }
}

pub spec fn is_first_swing(puzzle: Puzzle, stop: Stop) -> Bool {
  1 <= stop.from_start <= puzzle.key.size
    and stop.swing == puzzle.key[stop.from_start - 1]
    and stop.swing.turns_in(puzzle.plan.length, stop.room)
    and every at in 0..stop.from_start - 1 {
      not puzzle.key[at].turns_in(puzzle.plan.length, stop.room)
    }
}

pub spec fn never_misleads(puzzle: Puzzle, stop: Stop) -> Bool {
  is_fewest_to(puzzle.plan, stop.swing.to, stop.from_start)
    and is_fewest_out(puzzle.plan, stop.swing.to, stop.to_go)
    and stop.from_start + stop.to_go == puzzle.key.size
}

// Whether the route gets out, and leaves the shortest walks only to turn in the stops' rooms.
spec fn gets_out_by(plan: Plan, stops: [Stop], route: [Step]) -> Bool {
  is_steered_out(plan, plan.start, route) and every room in plan.rooms {
    if is_detour(plan, route, room) { stops.any(stop => stop.room == room) }
  }
}

// Whether a child can get the ladder there from the start in so many moves, and no fewer.
spec fn is_fewest_to(plan: Plan, pose: Pose, moves: Int) -> Bool {
  (any route: List<Step> { leads_to(plan, pose, route) and route.size == moves })
    and every route: List<Step> {
      if leads_to(plan, pose, route) { moves <= route.size }
    }
}

// The same, for getting from there to the mat.
spec fn is_fewest_out(plan: Plan, pose: Pose, moves: Int) -> Bool {
  (any route: List<Step> { is_steered_out(plan, pose, route) and route.size == moves })
    and every route: List<Step> {
      if is_steered_out(plan, pose, route) { moves <= route.size }
    }
}

spec fn leads_to(plan: Plan, pose: Pose, route: [Step]) -> Bool {
  is_steered(plan, plan.start, route) and pose_after(plan.start, route, route.size) == pose
}
