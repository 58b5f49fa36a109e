import ./search { explore, walker }

fn some_house(seed: u32) -> House {
  var rng = random.new(seed)
  loop {
    if lay_out(edit rng, 14, 12, 4) is some(house) { return house }
  }
}

test "each square is in one room, and a walker can reach them all and the mat" (seed: u32) {
  plan = some_house(seed).plan
  for y in 0..12 {
    for x in 0..14 { expect plan.rooms.count(room => room.has(x, y)) == 1 }
  }

  expect explore(plan.floor, walker, plan.walk_start()).size() == 14 * 12 + 1
  expect plan.rooms.any(room => room.has(0, plan.start.y) and room.has(3, plan.start.y))
}

test "closing a doorway cuts off the exit, unless it leads to a dead end" (seed: u32) {
  house = some_house(seed)
  for wall in house.doorways {
    var floor = copy house.plan.floor
    wall.build(edit floor, 0, 0)
    reach = explore(floor, walker, house.plan.walk_start())
    expect reach.size() < 14 * 12 + 1
    expect (reach.moves_to(house.plan.walk_end()) is not none)
      == (house.dead_ends.has(wall.rooms.0) or house.dead_ends.has(wall.rooms.1))
  }
}
