import ./floor { wall_between }
import ./ladder { Pose }
import ./samples

fn walled_off(take plan: Plan, room: Room) -> Plan {
  for y in room.top..room.bottom {
    for x in room.left..room.right { plan.floor.set(Square { x, y }.tile(), true) }
  }

  plan
}

fn steps_between(plan: Plan, from: Pose, to: Pose) -> Size? {
  explore(plan.floor, walker, from).moves_to(to)
}

// The pairs of rooms that a walker can step between.
fn doorways(plan: Plan) -> Set<(Int, Int)> {
  var pairs = Set<(Int, Int)>()
  for at, room in plan.rooms {
    for from in room.squares() {
      for to in [Square { ..from, x: from.x + 1 }, Square { ..from, y: from.y + 1 }] {
        next = plan.rooms.find_where(other => other.has(to.x, to.y)) else continue
        if next != at and not plan.floor.is_solid(wall_between(from, to)) { pairs.add((at, next)) }
      }
    }
  }

  pairs
}

fn check(puzzle: Puzzle, level: Level) {
  plan = puzzle.plan
  expect puzzle.side_rooms.size >= level.side_rooms and puzzle.key.size >= level.moves
  expect is_passable(plan)

  // Every room can be reached, so with this few doorways they're a tree, and have no loop.
  expect doorways(plan).size == plan.rooms.size - 1
  for x in 0..plan.length {
    expect not plan.floor.is_solid(Square { x, y: plan.start.y }.tile())
  }

  for room in puzzle.side_rooms {
    // Without the room, the ladder is stuck and the walker loses nothing.
    without = walled_off(plan, room)
    expect without.route(none) is none
    expect steps_between(without, plan.walk_start(), plan.walk_end()) == puzzle.walk.size
    expect not puzzle.walk.any(step => room.has(step.to.x, step.to.y))
    expect puzzle.key.any(step => step.turns_in(plan.length, room))
  }
}

test "an easy puzzle needs its side room" {
  set_time_limit(120s)
  check(make(:easy, u32(each(0..40))), :easy)
}

test "a medium puzzle needs its side rooms" {
  set_time_limit(120s)
  check(make(:medium, u32(each(0..6))), :medium)
}

test "a hard puzzle needs its side rooms" {
  set_time_limit(120s)
  check(make(:hard, each(0, 3, 52)), :hard)
}

test "the levels are as README.md lists them" {
  (level, side, length, side_rooms, moves) =
    each((Level.easy, 10, 3, 1, 22), (Level.medium, 14, 4, 2, 40), (Level.hard, 18, 4, 3, 64))
  plan = make(level, 0).plan
  expect plan.floor.width == side and plan.floor.height == side and plan.length == length
  expect level.side_rooms == side_rooms and level.moves == moves
}

test "a seed gives the same puzzle each time, and another seed doesn't" {
  expect make(:easy, 1).plan == make(:easy, 1).plan
  expect make(:easy, 1).plan != make(:easy, 2).plan
}

test "no pillar is put under the ladder, or where it would trap a square" {
  var rng = random.new(0), plan = samples.study_plan()
  expect with_pillar(edit rng, plan, [Square { x: 0, y: 0 }]) is none
  expect with_pillar(edit rng, plan, [Square { x: 1, y: 3 }]) is not none

  plan.floor.set(Square { x: 0, y: 2 }.tile(), true)
  expect with_pillar(edit rng, plan, [Square { x: 1, y: 3 }]) is none
}
