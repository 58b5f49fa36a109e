import ./maker
import ./samples

test "a turn in a second side room starts a new stage, though the last one has space for it" {
  puzzle = maker.make(:easy, samples.close_turns)
  (all_stages, length) = (split(puzzle), puzzle.plan.length)
  expect any at in 1..all_stages.size {
    (before, stage) = (all_stages[at - 1], all_stages[at])
    before.side_room is not none
      and stage.side_room is some(room)
      and before.side_room != room
      and stage.steps[0].turns_in(length, room)
      and before.has_space_for(stage.steps[0], length)
  }
}
