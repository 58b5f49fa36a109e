// Cuts a route into stages, each of which can be read as one small picture.
import ./drawing { middle }
import ./floor { Room, square_size }
import ./ladder { Length }
import ./search { Step }

// `first` is the number of the position that the stage starts from, where the start is 0.
pub data Stage { first: Size, steps: List<Step>, area: Room }

// How many squares a stage's picture shows, each way.
pub fn window(length: Length) -> Int { 2 * length + 1 }

pub fn split(route: [Step], length: Length) -> List<Stage> {
  var stages = List<Stage>()
  for at, step in route {
    if edit stages.last() is some(stage) and stage.has_space_for(step, length) {
      stage.steps.push(step)
      stage.area = stage.area.joined(step.area(length))
    } else {
      stages.push(Stage { first: at, steps: [step], area: step.area(length) })
    }
  }

  stages
}

// A move has to fit in the window, without crowding an earlier number or hiding a swing.
fn Stage.has_space_for(self, next: Step, length: Length) -> Bool {
  area = @area.joined(next.area(length))
  max(area.width(), area.height()) <= window(length) and @steps.all(step => {
    is_swing_hidden =
      step.move.is_swing and next.move.is_swing and step.area(length).overlaps(next.area(length))
    (a, b) = (middle(step.from, length), middle(next.to, length))
    max((a.x - b.x).abs(), (a.y - b.y).abs()) >= square_size and not is_swing_hidden
  })
}
