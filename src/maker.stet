// Adds walls and pillars to an empty house, until the ladder has to turn in side rooms.
//
// An addition stays only if the ladder can still get out. Adding never opens a new way, so a room
// that has become necessary stays so. This only proposes plans: `Puzzle.of` decides what's kept.
import random { Rng }
import ./floor { Extent, Room, Square }
import ./house { House, Wall, lay_out }
import ./ladder { Length }
import ./puzzle { Plan, Puzzle }
import ./search { Step, explore, walker }

// `side_rooms` and `moves` are the least that a puzzle of the level has.
pub table Level | width: Extent | height: Extent | length: Length | side_rooms: Int | moves: Int {
  easy          | 10            | 10             | 3              | 1               | 22
  medium        | 14            | 14             | 4              | 2               | 40
  hard          | 18            | 18             | 4              | 3               | 64
}

// How often to try each kind of addition before going on without it.
const tries = 12
const most_pillars_at_a_corner = 4

// The same level and seed always give the same puzzle. Most houses are dropped at once, and a hard
// puzzle takes a few thousand of them.
pub fn make(level: Level, seed: u32) -> Puzzle {
  claim result.side_rooms.size >= level.side_rooms and result.key.size >= level.moves

  var rng = random.new(seed)
  loop {
    house = lay_out(edit rng, level.width, level.height, level.length) else continue
    plan = furnish(edit rng, house, level.side_rooms) else continue
    puzzle = Puzzle.of(plan) else continue
    if puzzle.side_rooms.size >= level.side_rooms and puzzle.key.size >= level.moves {
      return puzzle
    }
  }
}

// Returns none as soon as it's plain that the ladder won't need that many side rooms.
fn furnish(edit rng: Rng, house: House, side_rooms: Int) -> Plan? {
  var plan = house.plan
  bays = house.doorways.filter_map(wall => bay_through(house, wall))
  if bays.size < side_rooms or plan.route(none) is none { return none }

  // A ladder goes through a narrow door end first, so it has to turn wherever the way out does.
  for wall in house.doorways {
    if not is_off_the_way(house, wall) { narrow(edit rng, wall, rng.between(1, 2), edit plan) }
  }

  key = key_of(plan)
  corners = bays.filter(bay => key.any(step => turns_near(step, plan.length, bay)))
  if corners.size < side_rooms { return none }

  var forced = 0
  for bay in corners {
    if force(edit rng, bay, edit plan) { forced += 1 }
  }

  if forced < side_rooms { return none }

  // A side room needs a piece of wall beside each of its doorways. Useless rooms get one too, and
  // some get wide doorways, so that neither gives the answer away.
  for wall in house.doorways {
    if is_off_the_way(house, wall) {
      width = if rng.chance(0.5) { plan.length } else { 2 }
      narrow(edit rng, wall, min(width, wall.pieces.size - 1), edit plan)
    }
  }

  for _ in 0..2 * side_rooms { lengthen(edit rng, edit plan) }
  plan
}

fn key_of(plan: Plan) -> List<Step> { plan.route(none) else panic("no addition stops the ladder") }

fn is_off_the_way(house: House, wall: Wall) -> Bool {
  house.dead_ends.has(wall.rooms.0) or house.dead_ends.has(wall.rooms.1)
}

// A dead end that's large enough to turn in, and the room on the way out that it opens from.
data TurningBay { from: Room, side_room: Room }

fn bay_through(house: House, wall: Wall) -> TurningBay? {
  (a, b) = wall.rooms
  if house.dead_ends.has(a) == house.dead_ends.has(b) { return none }
  (from, side_room) = if house.dead_ends.has(a) { (b, a) } else { (a, b) }
  if wall.leads_to_a_turn(from, house.plan.length) { TurningBay { from, side_room } } else { none }
}

// Narrows a doorway that's as wide as its wall to `width` squares, or as near as the ladder allows.
fn narrow(edit rng: Rng, wall: Wall, width: Int, edit plan: Plan) {
  for wider in width..wall.pieces.size {
    var firsts = List.filled_by(wall.pieces.size - wider + 1, first => first)
    rng.shuffle(edit firsts)
    for first in firsts {
      wall.build(edit plan.floor, first, wider)
      if is_passable(plan) { return }
    }
  }

  wall.build(edit plan.floor, 0, wall.pieces.size)
}

// Spoils each turn that gets the ladder around a corner without the side room, until there are
// none. If that doesn't work, it returns false and leaves the plan as it was.
fn force(edit rng: Rng, bay: TurningBay, edit plan: Plan) -> Bool {
  for _ in 0..tries {
    var draft = plan
    for _ in 0..=most_pillars_at_a_corner {
      shortcut = draft.route(bay.side_room) else {
        plan = draft
        return true
      }

      turn = shortcut.first_where(step => turns_near(step, plan.length, bay)) else break
      squares = turn.area(plan.length).squares().filter(at => bay.from.has(at.x, at.y))
      draft = with_pillar(edit rng, draft, squares) else break
    }
  }

  false
}

// Adds the pillar that makes the key longest, out of a few that stand in its way.
fn lengthen(edit rng: Rng, edit plan: Plan) {
  squares = key_of(plan).flat_map(step => step.area(plan.length).squares())
  drafts = List.filled_by(tries, _ => with_pillar(edit rng, plan, squares)).filter_map(each => each)
  if drafts.max_by(draft => key_of(draft).size) is some(best) { plan = best }
}

// Tries a pillar on a few of these squares, and returns the first plan that's still passable.
fn with_pillar(edit rng: Rng, plan: Plan, squares: [Square]) -> Plan? {
  for square in rng.sample(squares, tries) {
    is_under_ladder = plan.start.area(plan.length).has(square.x, square.y)
    if is_under_ladder or plan.floor.is_solid(square.tile()) { continue }
    var draft = copy plan
    draft.floor.set(square.tile(), true)
    if is_passable(draft) { return draft }
  }

  none
}

// Whether the ladder can get out, and a walker can reach the mat and every square without a pillar.
fn is_passable(plan: Plan) -> Bool {
  free = plan.floor.width * plan.floor.height - plan.floor.pillars().size + 1
  plan.route(none) is not none and explore(plan.floor, walker, plan.walk_start()).size() == free
}

fn turns_near(step: Step, length: Length, bay: TurningBay) -> Bool {
  area = step.area(length)
  step.move.is_swing and (area.overlaps(bay.from) or area.overlaps(bay.side_room))
}
