import ./floor { Floor, Room, Square, wall_between }
import ./ladder { Pose }
import ./maker { Level }
import ./puzzle { Plan }

pub const hall = Room { left: 0, top: 0, right: 4, bottom: 4 }
pub const study = Room { left: 4, top: 0, right: 7, bottom: 4 }
pub const study_wall = wall_between(Square { x: 3, y: 0 }, Square { x: 4, y: 0 })

// The ladder lies across, and the exit faces down. The pillars leave no room to turn in the hall,
// so the ladder has to go past the exit, turn in the study, and come back.
//
//     +---------------+
//     | L L L O|. . . |
//     | . . . . . . . |
//     | . . O . . . . |
//     | . . . . . O . |
//     +------   ------+
pub fn study_plan() -> Plan {
  var floor = Floor(7, 4)
  for pillar in [Square { x: 3, y: 0 }, Square { x: 2, y: 2 }, Square { x: 5, y: 3 }] {
    floor.set(pillar.tile(), true)
  }

  floor.set(study_wall, true)
  mat = Square { x: 3, y: 4 }
  floor.open_exit(Square { x: 3, y: 3 }, mat)
  Plan { floor, rooms: [hall, study], length: 3, start: Pose { x: 0, y: 0, axis: :across }, mat }
}

// Puzzles to read back from their pages. Hard seed 3156 has 19 panels, and 836099 has 109 moves.
pub const printed: List<(Level, u32)> = [
  (:easy, 0),
  (:easy, 1),
  (:easy, 2),
  (:easy, 3),
  (:easy, 4),
  (:medium, 0),
  (:medium, 1),
  (:medium, 2),
  (:medium, 3),
  (:hard, 3156),
  (:hard, 836099),
]

// More puzzles, for what only comes up in some. They're the ones that are quick to make.
pub const many: List<(Level, u32)> = List.filled_by(60, n => (Level.easy, u32(5 + n)))
  + List.filled_by(30, n => (Level.medium, u32(4 + n)))

// Each of these seeds comes first to a plan whose key turns in a dead end that isn't a side room.
// In turn, the ladder needs it but it lacks a wall, it has walls but isn't needed, and neither.
const stray_turns: List<(Level, u32)> = [(:medium, 91), (:medium, 35), (:easy, 285)]

// Puzzles whose side rooms are checked on the saved pages. The first six cover every level, since
// the rest have no hard puzzle.
pub const for_side_rooms: List<(Level, u32)> = [
  (:easy, 1),
  (:easy, 1435),
  (:easy, 1763),
  (:medium, 7),
  (:medium, 64),
  (:hard, 3),
]
  + many
  + stray_turns

// The easy puzzle of this seed turns in two side rooms, close enough together for one panel.
pub const close_turns: u32 = 343
