// Cuts a key into stages, each of which can be read as one small picture.
import ./drawing { middle }
import ./floor { Room, square_size }
import ./ladder { Length }
import ./puzzle { Puzzle }
import ./search { Step }

pub data Stage {
  first: Size,  // The number of the position that it starts from, where the start is 0.
  steps: List<Step>,
  area: Room,
  side_room: Room?,  // The one that it turns in. Its heading has space for one name.
}

// How many squares a stage's picture shows, each way.
pub fn window(length: Length) -> Int { 2 * length + 1 }

pub fn split(puzzle: Puzzle) -> List<Stage> {
  length = puzzle.plan.length
  var stages = List<Stage>()
  for at, step in puzzle.key {
    side_room = puzzle.side_rooms.first_where(room => step.turns_in(length, room))
    if edit stages.last() is some(stage)
        and stage.has_space_for(step, length)
        and stage.can_name(side_room) {
      stage.steps.push(step)
      stage.area = stage.area.joined(step.area(length))
      stage.side_room = stage.side_room else side_room
    } else {
      stages.push(Stage { first: at, steps: [step], area: step.area(length), side_room })
    }
  }

  stages
}

fn Stage.can_name(self, side_room: Room?) -> Bool {
  side_room is none or @side_room is none or side_room == @side_room
}

// A move has to fit in the window, without crowding an earlier number or hiding a swing.
fn Stage.has_space_for(self, next: Step, length: Length) -> Bool {
  area = @area.joined(next.area(length))
  max(area.width(), area.height()) <= window(length) and @steps.all(step => {
    is_swing_hidden =
      step.move.is_swing and next.move.is_swing and step.area(length).overlaps(next.area(length))
    (a, b) = (middle(step.from, length), middle(next.to, length))
    max((a.x - b.x).abs(), (a.y - b.y).abs()) >= square_size and not is_swing_hidden
  })
}
