import ./floor { wall_between }
import ./samples { hall, study, study_plan, study_wall }

test "a plan is kept if the ladder has to turn in a side room" {
  puzzle = Puzzle.of(study_plan()) else panic("the plan wasn't kept")
  expect puzzle.side_rooms == [study]
  expect puzzle.key.size == 10 and puzzle.walk.size == 7
  expect puzzle.key[9].to == Pose { x: 3, y: 2, axis: :down }
}

test "a route stops at the nearest position that has an end on the mat" {
  plan = Plan { ..study_plan(), floor: Floor(7, 4), mat: Square { x: 2, y: 2 } }
  expect plan.route(none)?.size == 1
  expect plan.route(hall)?.size == 2
}

test "a plan isn't kept if the ladder can do without the side room" {
  var plan = study_plan()
  plan.floor.set(Square { x: 2, y: 2 }.tile(), false)
  expect plan.route(none) is not none and Puzzle.of(plan) is none
}

test "a plan isn't kept if the ladder can't get out" {
  var plan = study_plan()
  plan.floor.set(Square { x: 6, y: 0 }.tile(), true)
  expect Puzzle.of(plan) is none
}

test "a room isn't a side room if just one of several shortest walks enters it" {
  // A walker can go around the middle pillar on either side, and one side is in the room.
  plan = Plan { ..study_plan(), rooms: [Room { left: 3, top: 0, right: 7, bottom: 3 }] }
  expect plan.route(plan.rooms[0]) is none and Puzzle.of(plan) is none
}

// From the ladder's right end, a walker can pass the nearest pillar on either side.
//
//     +---------------+
//     | . L L L . . . |
//     | . O . O|. . . |
//     | . . . . . . . |
//     | . . . . . . . |
//     | . . O . . . . |
//     +------   ------+
test "a room isn't a side room if a shortest walk from the right end of the start enters it" {
  var floor = Floor(7, 5)
  for (x, y) in [(1, 1), (3, 1), (2, 4)] { floor.set(Square { x, y }.tile(), true) }
  floor.set(wall_between(Square { x: 3, y: 1 }, Square { x: 4, y: 1 }), true)
  mat = Square { x: 3, y: 5 }
  floor.open_exit(Square { x: 3, y: 4 }, mat)
  room = Room { ..study, bottom: 5 }
  start = Pose { x: 1, y: 0, axis: :across }
  plan = Plan { floor, rooms: [Room { ..hall, bottom: 5 }, room], length: 3, start, mat }

  expect plan.route(none) is not none and plan.route(room) is none
  expect [1, 2, 3].map(x => plan.is_on_a_walk_from(standing(x, 0), room)) == [false, false, true]
  expect Puzzle.of(plan) is none
}

test "a room isn't a side room if only a pillar stands between it and the next" {
  var plan = study_plan()
  plan.floor.set(study_wall, false)
  expect plan.route(none) is not none and plan.route(study) is none
  expect not plan.is_on_a_walk(study) and Puzzle.of(plan) is none
}

test "a side room needs a wall for each room that it opens onto, even by one square" {
  // The hall is split into two rooms, and the wall is all in the upper one.
  top = each(1, 3)
  rooms: List<Room> = [Room { ..hall, bottom: top }, Room { ..hall, top }, study]
  var plan = Plan { ..study_plan(), rooms }
  expect Puzzle.of(plan) is none

  plan.floor.set(wall_between(Square { x: 3, y: 3 }, Square { x: 4, y: 3 }), true)
  expect plan.has_walls(study)
}

test "a plan isn't well formed with a second gap in its walls, or with its mat or start astray" {
  plan = study_plan()
  expect plan.is_well_formed()
  expect not Plan { ..plan, mat: Square { x: each(2, 4), y: 4 } }.is_well_formed()
  expect not Plan { ..plan, mat: Square { x: 3, y: each(3, 5) } }.is_well_formed()
  expect not Plan { ..plan, start: Pose { x: 5, y: 0, axis: :across } }.is_well_formed()

  var leaky = copy plan
  leaky.floor.set(each(Tile { x: 14, y: 3 }, Tile { x: 1, y: 8 }), false)
  expect not leaky.is_well_formed()
}
