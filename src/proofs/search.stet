part of search

// Each visit but the first is one legal move on from an earlier one.
spec fn is_tree(floor: Floor, mover: Mover, start: Pose, visits: [Visit]) -> Bool {
  visits.size > 0
    and visits[0].pose == start
    and visits[0].moves == 0
    and every at in 1..visits.size {
      visit = visits[at]
      visit.parent < at
        and visit.moves == visits[visit.parent].moves + 1
        and is_legal(floor, mover, Step {
          from: visits[visit.parent].pose,
          move: visit.move,
          to: visit.pose,
        })
    }
}

spec fn is_indexed(start: Pose, visits: [Visit], visit_of: [u16?; pose_count]) -> Bool {
  visit_of[index(start)] == 0 and every slot in 0..pose_count {
    if visit_of[slot] is some(at) { at < visits.size and index(visits[at].pose) == slot }
  }
}

// The visits are nearest first, and none is more than one move further than the next to be
// expanded.
spec fn is_queue(visits: [Visit], next: Int) -> Bool {
  (every a in 0..visits.size {
    every b in a..visits.size { visits[a].moves <= visits[b].moves }
  })
    and if 0 <= next < visits.size {
      every visit in visits { visit.moves <= visits[next].moves + 1 }
    }
}

// If the move is legal from this visit, then where it leads was visited at most one move later.
spec fn is_followed(
  floor: Floor,
  mover: Mover,
  visits: [Visit],
  visit_of: [u16?; pose_count],
  at: Int,
  move: Move,
) -> Bool {
  0 <= at < visits.size
    and if visits[at].pose.after(mover.length, move) is some(to)
        and is_legal(floor, mover, Step { from: visits[at].pose, move, to }) {
          visit_of[index(to)] is some(next)
            and next < visits.size
            and visits[next].moves <= visits[at].moves + 1
        }
}

spec fn is_expanded(
  floor: Floor,
  mover: Mover,
  visits: [Visit],
  visit_of: [u16?; pose_count],
  at: Int,
) -> Bool {
  every move: Move { is_followed(floor, mover, visits, visit_of, at, move) }
}

spec fn has_grown(
  visits: [Visit],
  visit_of: [u16?; pose_count],
  more: [Visit],
  more_of: [u16?; pose_count],
) -> Bool {
  visits.size <= more.size
    and (every at in 0..visits.size { more[at] == visits[at] })
    and every slot in 0..pose_count {
      if visit_of[slot] is not none { more_of[slot] == visit_of[slot] }
    }
}

// Wherever a route has got to, the search got there at least as soon.
pub proof fn keeps_up(reach: Reach, route: [Step], goal: Pose, moves: Int) {
  require is_route(reach.floor, reach.mover, reach.start, route, goal), 0 <= moves <= route.size
  claim reach.is_within(pose_after(reach.start, route, moves), moves)

  if moves > 0 { keeps_up(reach, route, goal, moves - 1) }
}
