// A child with a printed floor plan and a paper ladder. It knows nothing of the program's floors,
// moves or search, and measures in squares.
import math { pi }
import ./reading { Patch, hundredths }
import ./svg { Mark, Picture, Spot }

fn turned(spot: Spot, pivot: Spot, angle: F64) -> Spot {
  (x, y) = (spot.x - pivot.x, spot.y - pivot.y)
  Spot {
    x: pivot.x + x * angle.cos() - y * angle.sin(),
    y: pivot.y + x * angle.sin() + y * angle.cos(),
  }
}

// The eight ways that a child can move it.
pub type Push = slide(F64, F64) | swing(about_first: Bool, angle: F64)

pub const pushes: List<Push> = [
  :slide(1.0, 0.0),
  :slide(-1.0, 0.0),
  :slide(0.0, 1.0),
  :slide(0.0, -1.0),
  :swing(true, pi / 2.0),
  :swing(true, -pi / 2.0),
  :swing(false, pi / 2.0),
  :swing(false, -pi / 2.0),
]

pub fn pushed(ends: (Spot, Spot), push: Push, part: F64) -> (Spot, Spot) {
  (a, b) = ends
  match push {
    :slide(x, y) =>
      (Spot { x: a.x + x * part, y: a.y + y * part }, Spot { x: b.x + x * part, y: b.y + y * part })
    :swing(about_first, angle) => {
      if about_first { (a, turned(b, a, angle * part)) } else { (turned(a, b, angle * part), b) }
    }
  }
}

pub fn is_near(a: Spot, b: Spot) -> Bool { (a.x - b.x).abs() + (a.y - b.y).abs() < 0.001 }

// The centers of a drawn ladder's round ends.
pub fn ends_of(ladder: Mark) -> (Spot, Spot) {
  (box, radius) = (svg.bounds(ladder.lines[0]), ladder.length("rx"))
  (
    Spot { x: box.left + radius, y: box.top + radius },
    Spot { x: box.right - radius, y: box.bottom - radius },
  )
}

// A ladder has no front, so its ends are put in order.
pub fn place_of(ends: (Spot, Spot)) -> List<(Int, Int)> {
  [ends.0, ends.1].map(end => (hundredths(end.x), hundredths(end.y))).sorted()
}

// The spots of a board are this many hundredths of a square apart, which is less than the closest
// call in any move.
const spacing = 5

pub data Board {
  start: (Spot, Spot),
  mat: Patch,
  too_near: Set<(Int, Int)>,  // Where the ladder's middle line can't go without touching a wall.
}

pub fn Board.new(paper: Picture) -> Board {
  start = reading.only(reading.ladders(paper).filter(mark => mark.get("stroke-dasharray") != ""))
  radius = start.length("rx")
  var too_near = Set<(Int, Int)>()
  for wall in reading.walls(paper) {
    near = wall.grown(hundredths(radius))
    for y in near.top / spacing..=near.bottom / spacing {
      for x in near.left / spacing..=near.right / spacing {
        spot = Spot { x: F64(x * spacing) / 100.0, y: F64(y * spacing) / 100.0 }
        if wall.distance_to(spot) <= radius { too_near.add((x, y)) }
      }
    }
  }

  Board { start: ends_of(start), mat: reading.mat(paper), too_near }
}

fn Board.fits(self, ends: (Spot, Spot), push: Push) -> Bool {
  for moment in reverse 1..=20 {
    (a, b) = pushed(ends, push, F64(moment) / 20.0)
    for rung in 0..=12 {
      along = F64(rung) / 12.0
      x = hundredths((a.x + (b.x - a.x) * along) / F64(spacing))
      y = hundredths((a.y + (b.y - a.y) * along) / F64(spacing))
      if @too_near.has((x, y)) { return false }
    }
  }

  true
}

// Everywhere that one push can take the ladder.
pub fn Board.next(self, ends: (Spot, Spot)) -> List<(Spot, Spot)> {
  pushes.filter(push => @fits(ends, push)).map(push => pushed(ends, push, 1.0))
}

pub fn Board.is_out(self, ends: (Spot, Spot)) -> Bool {
  @mat.distance_to(ends.0) == 0.0 or @mat.distance_to(ends.1) == 0.0
}

// Tries every way, a move at a time.
pub fn Board.fewest_moves(self) -> Int? {
  var seen = Set.of([place_of(@start)]), latest: List<(Spot, Spot)> = [@start], moves = 0
  while not latest.any(ends => @is_out(ends)) {
    if latest.is_empty() { return none }
    for ends in replace(edit latest, []).flat_map(ends => @next(ends)) {
      if not seen.has(place_of(ends)) { latest.push(ends) }
      seen.add(place_of(ends))
    }

    moves += 1
  }

  moves
}
