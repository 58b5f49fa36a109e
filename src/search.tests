import random
import ./floor { Square, Tile }

fn cluttered_floor(seed: u16) -> Floor {
  var rng = random.new(seed), floor = Floor(8, 7)
  for _ in 0..rng.below(14) {
    tile = Tile { x: rng.between(1, 15), y: rng.between(2, 13) }
    if not tile.is_post() { floor.set(tile, true) }
  }

  floor
}

// The poses that can be reached in at most 0 moves, 1 move, and so on, until no more are found.
fn spreading(floor: Floor, length: Length, start: Pose) -> List<Set<Pose>> {
  var rounds: List<Set<Pose>> = [Set.of([start])]
  loop {
    known = rounds[rounds.size - 1]
    var more = copy known
    for pose in known {
      for move in Move.all {
        if has_room(floor, length, pose, move) and pose.after(length, move) is some(to) {
          more.add(to)
        }
      }
    }

    if more == known { return rounds }
    rounds.push(more)
  }
}

test "routes are whole, legal, and as short as a plain search finds" (seed: u16, is_long: Bool) {
  floor = cluttered_floor(seed)
  length: Length = if is_long { 4 } else { 3 }
  start = Pose { x: 0, y: 0, axis: :across }
  reach = explore(floor, Mover { length }, start)
  rounds = spreading(floor, length, start)
  expect reach.size() == rounds[rounds.size - 1].size
  for goal in rounds[rounds.size - 1] {
    route = reach.route_to(goal) else panic("the search missed a pose")
    expect route.size == rounds.find_where(round => round.has(goal))
    expect route.size == reach.moves_to(goal)

    var pose = start
    for step in route {
      expect step.from == pose and has_room(floor, length, pose, step.move)
      expect pose.after(length, step.move) == step.to
      pose = step.to
    }

    expect pose == goal
  }
}

test "a walker gets past a pillar that stops a ladder from turning" {
  var floor = Floor(3, 3)
  floor.set(Square { x: 1, y: 1 }.tile(), true)
  start = Pose { x: 0, y: 0, axis: :across }
  expect explore(floor, walker, start).moves_to(Pose { x: 2, y: 2, axis: :across }) == 4
  expect explore(floor, Mover { length: 3 }, start).size() == 1
}

test "a ladder that may not turn in a room can still cross it, and brush it in a swing" {
  start = Pose { x: 0, y: 0, axis: :across }
  upright = Pose { x: 0, y: 0, axis: :down }
  mover = Mover { length: 3, no_turns_in: Room { left: 0, top: 0, right: 4, bottom: 3 } }
  expect explore(Floor(5, 3), mover, start).route_to(upright) is none
  expect explore(Floor(6, 3), mover, start).moves_to(upright) == 7
}
