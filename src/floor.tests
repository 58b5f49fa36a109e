test "a new house is empty, and closed on every side" {
  floor = Floor(3, 2)
  tile = Tile { x: each(-2..9), y: each(-2..7) }
  expect floor.is_solid(tile) == not (1 <= tile.x <= 5 and 1 <= tile.y <= 3)
}

test "a post stands for as long as a wall touches it" {
  var floor = Floor(4, 4)
  post = Tile { x: 4, y: 4 }
  above = wall_between(Square { x: 1, y: 1 }, Square { x: 2, y: 1 })
  beside = wall_between(Square { x: 2, y: 1 }, Square { x: 2, y: 2 })
  floor.set(above, true)
  floor.set(beside, true)
  floor.set(above, false)
  expect floor.is_solid(post) and not floor.is_solid(Tile { x: 4, y: 2 })

  floor.set(beside, false)
  expect floor == Floor(4, 4)
}

test "an exit is a gap between two posts" {
  var floor = Floor(3, 3)
  floor.open_exit(Square { x: 2, y: 1 }, Square { x: 3, y: 1 })
  expect not floor.is_solid(Tile { x: 6, y: 3 }) and not floor.is_solid(Tile { x: 7, y: 3 })
  expect floor.is_solid(Tile { x: 6, y: 2 }) and floor.is_solid(Tile { x: 6, y: 4 })
}

test "a border is the same from either side, and rooms that meet at a corner have none" {
  room = Room { left: 2, top: 2, right: 5, bottom: 5 }
  beside = Room { left: 5, top: 3, right: 7, bottom: 8 }
  above = Room { left: 0, top: 0, right: 3, bottom: 2 }
  expect room.border(beside) == [Tile { x: 10, y: 7 }, Tile { x: 10, y: 9 }]
  expect room.border(above) == [Tile { x: 5, y: 4 }]
  expect beside.border(room) == room.border(beside) and above.border(room) == room.border(above)
  expect room.border(each(room, Room { ..above, right: 2 }, Room { ..beside, left: 6 })).is_empty()
}
