// A child with a printed floor plan and a paper ladder. It knows nothing of the program's floors,
// moves or search, and measures in squares.
import math { pi }
import ./reading { Patch, hundredths }
import ./svg { Mark, Picture, Spot }

fn turned(spot: Spot, pivot: Spot, angle: F64) -> Spot {
  (x, y) = (spot.x - pivot.x, spot.y - pivot.y)
  Spot {
    x: pivot.x + x * angle.cos() - y * angle.sin(),
    y: pivot.y + x * angle.sin() + y * angle.cos(),
  }
}

// The eight ways that a child can move it.
pub type Push = slide(F64, F64) | swing(about_first: Bool, angle: F64)

pub const pushes: List<Push> = [
  :slide(1.0, 0.0),
  :slide(-1.0, 0.0),
  :slide(0.0, 1.0),
  :slide(0.0, -1.0),
  :swing(true, pi / 2.0),
  :swing(true, -pi / 2.0),
  :swing(false, pi / 2.0),
  :swing(false, -pi / 2.0),
]

pub fn pushed(ends: (Spot, Spot), push: Push, part: F64) -> (Spot, Spot) {
  (a, b) = ends
  match push {
    :slide(x, y) =>
      (Spot { x: a.x + x * part, y: a.y + y * part }, Spot { x: b.x + x * part, y: b.y + y * part })
    :swing(about_first, angle) => {
      if about_first { (a, turned(b, a, angle * part)) } else { (turned(a, b, angle * part), b) }
    }
  }
}

pub fn is_near(a: Spot, b: Spot) -> Bool { (a.x - b.x).abs() + (a.y - b.y).abs() < 0.001 }

// The centers of a drawn ladder's round ends.
pub fn ends_of(ladder: Mark) -> (Spot, Spot) {
  (box, radius) = (svg.bounds(ladder.lines[0]), ladder.length("rx"))
  (
    Spot { x: box.left + radius, y: box.top + radius },
    Spot { x: box.right - radius, y: box.bottom - radius },
  )
}

// A ladder has no front, so its ends are put in order.
pub fn place_of(ends: (Spot, Spot)) -> List<(Int, Int)> {
  [ends.0, ends.1].map(end => (hundredths(end.x), hundredths(end.y))).sorted()
}

// The spots of a board are this many hundredths of a square apart, which is less than the closest
// call in any move.
const spacing = 5

pub data Board {
  start: (Spot, Spot),
  mat: Patch,
  too_near: Set<(Int, Int)>,  // Where the ladder's middle line can't go without touching a wall.
}

pub fn start_of(paper: Picture) -> Mark {
  reading.only(reading.ladders(paper).filter(mark => mark.get("stroke-dasharray") != ""))
}

pub fn Board.new(paper: Picture) -> Board {
  start = start_of(paper)
  radius = start.length("rx")
  var too_near = Set<(Int, Int)>()
  for wall in reading.walls(paper) {
    near = wall.grown(hundredths(radius))
    for y in near.top / spacing..=near.bottom / spacing {
      for x in near.left / spacing..=near.right / spacing {
        spot = Spot { x: F64(x * spacing) / 100.0, y: F64(y * spacing) / 100.0 }
        if wall.distance_to(spot) <= radius { too_near.add((x, y)) }
      }
    }
  }

  Board { start: ends_of(start), mat: reading.mat(paper), too_near }
}

fn Board.fits(self, ends: (Spot, Spot), push: Push) -> Bool {
  for moment in reverse 1..=20 {
    (a, b) = pushed(ends, push, F64(moment) / 20.0)
    for rung in 0..=12 {
      along = F64(rung) / 12.0
      x = hundredths((a.x + (b.x - a.x) * along) / F64(spacing))
      y = hundredths((a.y + (b.y - a.y) * along) / F64(spacing))
      if @too_near.has((x, y)) { return false }
    }
  }

  true
}

// Everywhere that one push can take the ladder.
pub fn Board.next(self, ends: (Spot, Spot)) -> List<(Spot, Spot)> {
  pushes.filter(push => @fits(ends, push)).map(push => pushed(ends, push, 1.0))
}

pub fn Board.is_out(self, ends: (Spot, Spot)) -> Bool {
  @mat.distance_to(ends.0) == 0.0 or @mat.distance_to(ends.1) == 0.0
}

pub fn Board.fewest_moves(self) -> Int? { @fewest_moves_until(ends => @is_out(ends)) }

// Tries every way, a move at a time.
pub fn Board.fewest_moves_until(self, is_there: fn((Spot, Spot)) -> Bool) -> Int? {
  var seen = Set.of([place_of(@start)]), latest: List<(Spot, Spot)> = [@start], moves = 0
  while not latest.any(ends => is_there(ends)) {
    if latest.is_empty() { return none }
    for ends in replace(edit latest, []).flat_map(ends => @next(ends)) {
      if not seen.has(place_of(ends)) { latest.push(ends) }
      seen.add(place_of(ends))
    }

    moves += 1
  }

  moves
}

// Follows a key's panels, and checks that they get the ladder out in so many moves.
pub fn expect_way_out(board: Board, panels: [Picture], fewest: Int) {
  var ladder = board.start, moves = 0
  for panel in panels {
    // A panel begins where the one before it ended, and draws its last position twice.
    drawn = reading.ladders(reading.in_squares(panel)).map(mark => ends_of(mark))
    expect place_of(drawn[0]) == place_of(ladder)
    for next in drawn[1..drawn.size - 1] {
      expect board.next(ladder).any(ends => place_of(ends) == place_of(next))
      ladder = next
      moves += 1
    }
  }

  expect board.is_out(ladder) and moves == fewest
}

// The square in this column and row.
fn square_at(x: Int, y: Int) -> Patch {
  Patch { left: 100 * x, top: 100 * y, right: 100 * x + 100, bottom: 100 * y + 100 }
}

// The squares that a patch covers, or partly covers.
pub fn squares_under(patch: Patch) -> List<Patch> {
  var squares = List<Patch>()
  for y in patch.top / 100..patch.bottom.ceil_div(100) {
    for x in patch.left / 100..patch.right.ceil_div(100) { squares.push(square_at(x, y)) }
  }

  squares
}

fn squares_beside(square: Patch) -> List<Patch> {
  (x, y) = (square.left / 100, square.top / 100)
  [square_at(x - 1, y), square_at(x + 1, y), square_at(x, y - 1), square_at(x, y + 1)]
}

// Whether a pencil can go from the middle of one square to the middle of the next.
fn can_step(walls: [Patch], from: Patch, to: Patch) -> Bool {
  line = Patch {
    left: min(from.left, to.left),
    top: min(from.top, to.top),
    right: max(from.right, to.right),
    bottom: max(from.bottom, to.bottom),
  }.grown(-49)

  not walls.any(wall => wall.overlaps(line))
}

// Every square of every shortest walk from this one to the mat.
fn walked_squares(paper: Picture, from: Patch) -> Set<Patch> {
  (walls, mat) = (reading.walls(paper), reading.mat(paper))

  // For each square that's been reached, the squares of all the shortest walks to it.
  var ways = Map.of_pairs([(from, Set.of([from]))]), latest: List<Patch> = [from]
  while not ways.has(mat) {
    expect not latest.is_empty()
    var further = Map<Patch, Set<Patch>>()
    for square in latest {
      for next in squares_beside(square) {
        if not ways.has(next) and can_step(walls, square, next) {
          further.get_or_insert(next, Set.of([next])).add_all(ways[square])
        }
      }
    }

    latest = further.keys()
    for square, way in further { ways[square] = way }
  }

  ways[mat]
}

// The rooms that a key's map turns in, and that no shortest walk from any square of START enters.
pub fn turns_off_the_walks(paper: Picture, map: Picture) -> Set<Patch> {
  start = squares_under(reading.around(start_of(paper)))
  walked = start.flat_map(from => walked_squares(paper, from).keys())
  Set.of(reading.rooms_turned_in(map).filter(room => not walked.any(square => room.holds(square))))
}

// Whether there's ink all along the line between two squares. A pillar stops short of that line.
fn is_wall_between(walls: [Patch], a: Patch, b: Patch) -> Bool {
  (left, top) = (max(a.left, b.left), max(a.top, b.top))
  every along in 0..=100 {
    (x, y) = if a.top == b.top { (left, top + along) } else { (left + along, top) }
    walls.any(wall => wall.holds(Patch { left: x, top: y, right: x, bottom: y }))
  }
}

// For each room that's next to this one, how many squares' length of wall is between them.
pub fn walls_around(paper: Picture, room: Patch) -> Map<Patch, Int> {
  (walls, rooms) = (reading.walls(paper), reading.rooms(paper))
  var lengths = Map<Patch, Int>()
  for square in squares_under(room) {
    for next in squares_beside(square) {
      other = rooms.first_where(each => each != room and each.holds(next)) else continue
      lengths.get_or_insert(other, 0) += if is_wall_between(walls, square, next) { 1 } else { 0 }
    }
  }

  lengths
}
