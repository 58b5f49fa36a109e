// The places on the key that the hints give away: its first swing in each side room.
import ./floor { Room }
import ./puzzle { Puzzle }
import ./search { Step }

// The moves are counted to and from where the ladder lies just after the swing.
pub data Stop { room: Room, swing: Step, from_start: Size, to_go: Size }

// They're in the order that the key comes to them.
pub fn of(puzzle: Puzzle) -> List<Stop> {
  puzzle.side_rooms.map(room => stop_in(puzzle, room)).sorted_by(stop => stop.from_start)
}

fn stop_in(puzzle: Puzzle, room: Room) -> Stop {
  at = puzzle.key.find_where(step => step.turns_in(puzzle.plan.length, room))
    else panic("the key turns in every side room")
  Stop { room, swing: puzzle.key[at], from_start: at + 1, to_go: puzzle.key.size - at - 1 }
}
