part of search

// Each visit but the first is one legal move on from an earlier one.
spec fn is_tree(floor: Floor, mover: Mover, start: Pose, visits: [Visit]) -> Bool {
  visits.size > 0
    and visits[0].pose == start
    and visits[0].moves == 0
    and every at in 1..visits.size {
      visit = visits[at]
      visit.parent < at
        and visit.moves == visits[visit.parent].moves + 1
        and is_legal(floor, mover, Step {
          from: visits[visit.parent].pose,
          move: visit.move,
          to: visit.pose,
        })
    }
}

spec fn is_indexed(start: Pose, visits: [Visit], visit_of: [u16?; pose_count]) -> Bool {
  visit_of[index(start)] == 0 and every slot in 0..pose_count {
    if visit_of[slot] is some(at) { at < visits.size and index(visits[at].pose) == slot }
  }
}

// The visits are nearest first, and none is more than one move further than the next to be
// expanded.
spec fn is_queue(visits: [Visit], next: Int) -> Bool {
  (every a in 0..visits.size {
    every b in a..visits.size { visits[a].moves <= visits[b].moves }
  })
    and if 0 <= next < visits.size {
      every visit in visits { visit.moves <= visits[next].moves + 1 }
    }
}

// If the move is legal from this visit, then where it leads was visited at most one move later.
spec fn is_followed(
  floor: Floor,
  mover: Mover,
  visits: [Visit],
  visit_of: [u16?; pose_count],
  at: Int,
  move: Move,
) -> Bool {
  0 <= at < visits.size
    and if visits[at].pose.after(mover.length, move) is some(to)
        and is_legal(floor, mover, Step { from: visits[at].pose, move, to }) {
          visit_of[index(to)] is some(next)
            and next < visits.size
            and visits[next].moves <= visits[at].moves + 1
        }
}

spec fn is_expanded(
  floor: Floor,
  mover: Mover,
  visits: [Visit],
  visit_of: [u16?; pose_count],
  at: Int,
) -> Bool {
  every move: Move { is_followed(floor, mover, visits, visit_of, at, move) }
}

spec fn has_grown(
  visits: [Visit],
  visit_of: [u16?; pose_count],
  more: [Visit],
  more_of: [u16?; pose_count],
) -> Bool {
  visits.size <= more.size
    and (every at in 0..visits.size { more[at] == visits[at] })
    and every slot in 0..pose_count {
      if visit_of[slot] is not none { more_of[slot] == visit_of[slot] }
    }
}

// Wherever a route has got to, the search got there at least as soon.
pub proof fn keeps_up(reach: Reach, route: [Step], goal: Pose, moves: Int) {
  require is_route(reach.floor, reach.mover, reach.start, route, goal), 0 <= moves <= route.size
  claim reach.is_within(pose_after(reach.start, route, moves), moves)

  if moves > 0 { keeps_up(reach, route, goal, moves - 1) }
}

// The route by which the search came to a visit.
spec fn route_of(visits: [Visit], at: Int) -> [Step] {
  decreases at

  if not (0 < at < visits.size and visits[at].parent < at) { return [] }
  visit = visits[at]
  step = Step { from: visits[visit.parent].pose, move: visit.move, to: visit.pose }
  route_of(visits, visit.parent) + [step]
}

proof fn leads_to_visit(reach: Reach, at: Int) {
  spec route = route_of(reach.visits, at)

  require 0 <= at < reach.visits.size
  decreases at

  claim is_route(reach.floor, reach.mover, reach.start, route, reach.visits[at].pose)
  claim route.size == reach.visits[at].moves

  if at > 0 { leads_to_visit(reach, reach.visits[at].parent) }
}

pub spec fn Reach.way_to(self, goal: Pose) -> [Step] {
  if @visit_of[index(goal)] is some(at) { route_of(@visits, at) } else { [] }
}

// A pose that the search reached has a route of just the moves that it counted.
pub proof fn has_route(reach: Reach, goal: Pose) {
  require reach.moves_to(goal) is not none
  claim is_route(reach.floor, reach.mover, reach.start, reach.way_to(goal), goal)
  claim reach.moves_to(goal) is some(moves) and reach.way_to(goal).size == moves

  if reach.visit_of[index(goal)] is some(at) { leads_to_visit(reach, at) }
}
