import ./entry { Entry }
import ./maker
import ./puzzle { Plan }
import ./samples
import ./search { Mover, explore }

test "a hard puzzle's stops are in the key's order, and not in the order of its rooms" {
  set_time_limit(120s)
  Entry { puzzle, named, .. } = Entry(:hard, 57)
  expect of(puzzle).map(stop => (named[stop.room], stop.from_start, stop.to_go))[0]
    == ("Map Room", 10, 90)
  expect of(puzzle).map(stop => named[stop.room]) == ["Map Room", "Pottery", "Bathroom"]
  expect of(puzzle).map(stop => stop.room) != puzzle.side_rooms
}

test "a new search, to a stop or on from it, takes just the moves that the stop states" {
  set_time_limit(120s)
  (level, seed) = each(samples.many)
  puzzle = maker.make(level, seed)
  plan = puzzle.plan
  reach = explore(plan.floor, Mover { length: plan.length }, plan.start)
  expect Set.of(of(puzzle).map(stop => stop.room)) == Set.of(puzzle.side_rooms)
  for stop in of(puzzle) {
    expect reach.moves_to(stop.swing.to) == stop.from_start
    expect Plan { ..plan, start: stop.swing.to }.route(none)?.size == stop.to_go
  }
}

test "a swing whose middle is on the line between two rooms is in neither, so it has no stop" {
  set_time_limit(120s)
  Entry { puzzle, named, .. } = Entry(:hard, 376)
  (plan, swing) = (puzzle.plan, puzzle.key[78])
  rooms = plan.rooms.filter(room => room.overlaps(swing.area(plan.length)))
  expect swing.move.is_swing and rooms.map(room => named[room]).sorted() == ["Larder", "Sunroom"]
  expect not rooms.any(room => swing.turns_in(plan.length, room))
  expect not of(puzzle).any(stop => rooms.has(stop.room))
}
