import ./floor { wall_between }
import ./reading { expect_name, in_squares }
import ./svg

const start_room = Room { left: 0, top: 0, right: 3, bottom: 2 }
const least_room = Room { left: 3, top: 0, right: 5, bottom: 2 }

// The smallest rooms that a house can have. Each bit of `pillars` is for one of the dots.
//
//     +-------+-----+
//     | . . . | . . |
//     | L L L | . . |
//     +-------+-----+
fn cramped_plan(pillars: Int) -> Plan {
  var floor = Floor(5, 2)
  for y in 0..2 {
    floor.set(wall_between(Square { x: 2, y }, Square { x: 3, y }), true)
  }

  for bit, square in start_room.squares()[..3] + least_room.squares() {
    floor.set(square.tile(), (pillars >> bit) & 1 == 1)
  }

  start = Pose { x: 0, y: 1, axis: :across }
  Plan { floor, rooms: [start_room, least_room], length: 3, start, mat: Square { x: 5, y: 0 } }
}

test "any name can be read in any room that has a free square, wherever its pillars are" {
  set_time_limit(120s)
  plan = cramped_plan(each(0..128))
  for at, name in names + ["Map Room 2"] {
    named = Map.of_pairs([(start_room, name), (least_room, names[(at + 1) % names.size])])
    picture = in_squares(svg.read(page("", house(plan, named)))[0])
    for room, written in named {
      has_free_square = room.squares().any(square => {
        not plan.floor.is_solid(square.tile()) and not plan.start.area(3).has(square.x, square.y)
      })

      if has_free_square {
        expect_name(picture, plan, room, written)

        // It's no smaller than a tenth of a square.
        expect reading.with_text(picture, written).length("font-size") > 0.1
      } else {
        expect not picture.marks.any(mark => mark.text == written)
      }
    }
  }
}
