// The parts that the pages share. Houses and ladders are drawn in the floor's own units, and pages
// in quarters of a millimeter.
import markup
import random
import ./floor { Floor, Room, Square, Tile, half_width, square_size, tile_pitch }
import ./ladder { Axis, Length, Move, Pose, radius }
import ./puzzle { Plan }
import ./search { Step }

// This is 190 by 254 mm, which fits on both A4 and US Letter.
pub const page_width = 760
pub const page_height = 1016

// A page has a margin on its left and on its right.
pub const margin = 20
pub const content_width = page_width - 2 * margin

pub const ink = "#33303d"
const faint_ink = "#6d6880"
pub const ladder_color = "#b86e00"  // For where the ladder goes: START, its trail and its outlines.
const wood = "#f6b73c"
const wood_edge = "#7a4a12"
const pivot_color = "#d1342f"
const swept = "#ff6f59"
const arrow_color = "#b3251f"

// A page as a file of its own.
pub fn page(title: Str, content: Html) -> Text { page_element(title, content).xml() }

pub fn page_element(title: Str, content: Html) -> Html {
  """
    <svg xmlns="http://www.w3.org/2000/svg" width="190mm" height="254mm" viewBox="0 0 {page_width} {page_height}" font-family="Verdana, 'DejaVu Sans', sans-serif" fill="{ink}">
    <title>{title}</title>
    <rect width="{page_width}" height="{page_height}" fill="white"/>
    {content}
    </svg>

    """
}

pub fn caption(words: Str) -> Html {
  """
    <text x="{page_width - margin}" y="1008" font-size="10" text-anchor="end" fill="{faint_ink}">{words}</text>
    """
}

pub data Point { x: Int, y: Int }

// A title, a dashed box and a disc each have two spellings below. A seed's files stay the same,
// byte for byte, so one can't replace the other.

const title_size = 30
pub const title_baseline = 44

pub fn page_title(words: Str, x: Int = margin) -> Html {
  """
    <text x="{x}" y="{title_baseline}" font-size="{title_size}" font-weight="bold">{words}</text>
    """
}

pub fn continued_title(words: Str) -> Html {
  "<text x='{margin}' y='{title_baseline}' font-size='{title_size}' font-weight='bold'>{words}, continued</text>"
}

// The line around ladders that are to be cut out. Its top left `corner` is (0, 0) by default.
pub fn dashed_box(width: Int, height: Int, corner: Point? = none) -> Html {
  (rounding, dashes) = (10, "7 5")
  if corner is some(at) {
    """
      <rect x="{at.x}" y="{at.y}" width="{width}" height="{height}" rx="{rounding}" fill="none" stroke="{ink}" stroke-dasharray="{dashes}"/>
      """
  } else {
    """
      <rect width="{width}" height="{height}" rx="{rounding}" fill="none" stroke="{ink}" stroke-dasharray="{dashes}"/>
      """
  }
}

// A number or a letter on a disc, which marks a ladder in a picture.
pub data Disc {
  radius: F64,
  rim: F64,
  baseline: F64,           // How far below the disc's center the text stands.
  font_size: Int? = none,  // Without one, it takes the size of the text around it.
}

const disc_color = "white"

pub fn Disc.draw(self, class: Str, at: Point, text: Str) -> Html {
  """
    <g class="{class}" transform="translate({at.x} {at.y})"><circle r="{@radius}" fill="{disc_color}" stroke="{ink}" stroke-width="{@rim}"/><text y="{@baseline}" font-size="{@font_size}">{text}</text></g>
    """
}

// A sample of one for a legend, in the page's units.
pub fn legend_disc(at: Point, text: Str) -> Html {
  """
    <circle cx="{at.x}" cy="{at.y}" r="10" fill="{disc_color}" stroke="{ink}"/>
    <text x="{at.x}" y="{at.y + 4}" font-size="11" font-weight="bold" text-anchor="middle">{text}</text>
    """
}

pub fn center(tile: Tile) -> Point { Point { x: tile.x * tile_pitch, y: tile.y * tile_pitch } }

fn first_end(pose: Pose) -> Point { center(Tile { x: 2 * pose.x + 1, y: 2 * pose.y + 1 }) }

pub fn middle(pose: Pose, length: Length) -> Point {
  center(Tile { x: 2 * pose.x + 1 + pose.span_x(length), y: 2 * pose.y + 1 + pose.span_y(length) })
}

// A ladder's exact shape, lying across with the center of its left end at (0, 0).
pub fn capsule(length: Length) -> Html {
  width = (length - 1) * square_size + 2 * radius
  "<rect x='{-radius}' y='{-radius}' width='{width}' height='{2 * radius}' rx='{radius}'/>"
}

// The same shape with rails, rungs, and a dot at each end to swing about.
pub fn wooden_ladder(length: Length) -> Html {
  span = (length - 1) * square_size
  holes = List.filled_by(span / 10 - 1, at => "M{6 + 10 * at} -3.4h8v6.8h-8z").join("")
  """
    <g fill="{wood}" stroke="{wood_edge}" stroke-width="0.6">{capsule(length)}<path d="{holes}" fill="#fffaf0"/>
    <circle r="1.8" fill="{pivot_color}"/><circle cx="{span}" r="1.8" fill="{pivot_color}"/></g>
    """
}

// A plate to go over a wooden ladder's rungs, between its dots. "Puzzles 11 to 30" just fits, and
// prints at 8 points on a hard ladder, which is the smallest.
pub fn name_plate(length: Length, words: Str) -> Html {
  span = (length - 1) * square_size
  size = F64(span) / 10.0
  """
    <rect x="3" y="-4" width="{span - 6}" height="8" fill="white" stroke="{wood_edge}" stroke-width="0.6"/>
    <text x="{span / 2}" y="{(0.35 * size).to_fixed(1)}" font-size="{size}" text-anchor="middle">{words}</text>
    """
}

pub fn placed(pose: Pose, shape: Html) -> Html {
  at = first_end(pose)
  angle = if pose.axis == :down { 90 } else { 0 }
  "<g transform='translate({at.x} {at.y}) rotate({angle})'>{shape}</g>"
}

// The exact area that a swing covers: a quarter disc, grown by the ladder's radius. An arrow shows
// which way a ladder that starts along `axis` goes.
pub fn sweep(pivot: Point, length: Length, swing: Move, axis: Axis) -> Html {
  span = (length - 1) * square_size
  arc = span - 4

  // It's drawn going from right to down, and then mirrored into place.
  mirror = match axis {
    :across => "{swing.dx} 0 0 {swing.dy}"
    :down => "0 {swing.dy} {swing.dx} 0"
  }

  """
    <g class="sweep" transform="matrix({mirror} {pivot.x} {pivot.y})">
    <path d="M0 0H{span}A{span} {span} 0 0 1 0 {span}z" fill="{swept}" stroke="{swept}" stroke-width="{2 * radius}" stroke-linejoin="round" opacity="0.4"/>
    <path transform="rotate(18)" d="M{arc} 0A{arc} {arc} 0 0 1 {(F64(arc) * 0.7071).to_fixed(1)} {(F64(arc) * 0.7071).to_fixed(1)}" fill="none" stroke="{arrow_color}" stroke-width="1.5"/>
    <path transform="rotate(62)" d="M{arc - 4} 0h8l-4.5 7z" fill="{arrow_color}"/>
    </g>
    """
}

pub fn sweeps(steps: [Step], length: Length) -> List<Html> {
  steps.filter(step => step.move.is_swing).map(step => {
    sweep(center(step.from.pivot(length, step.move)), length, step.move, step.from.axis)
  })
}

// A square viewBox that has all of a house and its mat.
pub fn whole_house(floor: Floor) -> Text {
  size = (max(floor.width, floor.height) + 1) * square_size + 8
  "-4 -4 {size} {size}"
}

const names: List<Text> = [
  "Kitchen", "Library", "Pantry", "Study", "Nursery", "Gallery", "Laundry", "Parlor", "Workshop",
  "Bedroom", "Den", "Studio", "Bathroom", "Toy Room", "Lounge", "Office", "Gym", "Sunroom",
  "Dairy", "Bakery", "Aviary", "Cloakroom", "Map Room", "Cat Room", "Tea Room", "Cinema",
  "Lab", "Snug", "Larder", "Pottery", "Armory", "Vault",
]

// A name for each of the plan's rooms. They're shuffled, so a name says nothing about the answer.
pub fn room_names(plan: Plan, seed: u32) -> Map<Room, Text> {
  var rng = random.new(seed), shuffled = copy names, named = Map<Room, Text>()
  rng.shuffle(edit shuffled)
  for at, room in plan.rooms {
    name = shuffled[at % names.size]
    named[room] = if at < names.size { name } else { "{name} {at / names.size + 1}" }
  }

  named
}

// The grid, the room names, the mat, the walls and the pillars. Each page tints the rooms itself.
pub fn house(plan: Plan, named: Map<Room, Text>) -> Html {
  (width, height) = (plan.floor.width * square_size, plan.floor.height * square_size)
  var grid = ""
  for x in 0..width by square_size { grid.add("M{x} 0v{height}") }
  for y in 0..height by square_size { grid.add("M0 {y}h{width}") }

  labels = named.filter_map((room, name) => label(plan, room, name))
  mat = center(plan.mat.tile())
  """
    <path d="{grid}" stroke="{ink}" stroke-opacity="0.2" stroke-width="0.4"/>
    <g text-anchor="middle" fill="{faint_ink}">{labels}</g>
    <rect x="{mat.x - 10}" y="{mat.y - 10}" width="20" height="20" rx="2" fill="#23864b"/>
    <text x="{mat.x}" y="{mat.y + 3}" font-size="6" font-weight="bold" text-anchor="middle" fill="white">EXIT</text>
    {obstacles(plan.floor)}
    """
}

pub fn outline(room: Room) -> Text {
  (left, top) = (room.left * square_size, room.top * square_size)
  "M{left} {top}H{room.right * square_size}V{room.bottom * square_size}H{left}z"
}

// A name takes two squares, or else one. A room that has no free square goes without.
fn label(plan: Plan, room: Room, name: Str) -> Html? {
  for squares in [2, 1] {
    at = center(free_spot(plan, room, squares) else continue)

    // A letter is up to two thirds of its size wide, and there may be a wall at each side.
    width = squares * square_size - 2 * half_width(0)
    size = min(6.5, 1.5 * F64(width) / F64(name.size))
    return "<text x='{at.x}' y='{at.y + 2}' font-size='{size.to_fixed(1)}'>{name}</text>"
  }

  none
}

// The spot nearest the room's middle that has so many squares' width clear of pillars and the
// start.
fn free_spot(plan: Plan, room: Room, squares: Int) -> Tile? {
  under_start = plan.start.area(plan.length).squares()
  taken = (plan.floor.pillars() + under_start).map(square => square.tile())
  var spots = List<Tile>()
  for row in room.top..room.bottom {
    y = 2 * row + 1
    for x in 2 * room.left + squares..=2 * room.right - squares {
      if not taken.any(tile => tile.y == y and (tile.x - x).abs() <= squares) {
        spots.push(Tile { x, y })
      }
    }
  }

  spots.min_by(
    spot => (spot.x - room.left - room.right).abs() + (spot.y - room.top - room.bottom).abs()
  )
}

// Every solid tile of the house, at just the size that the ladder was kept clear of.
fn obstacles(floor: Floor) -> Html {
  var boxes = ""
  for y in 0..=2 * floor.height {
    for x in 0..=2 * floor.width {
      if not floor.is_solid(Tile { x, y }) { continue }
      at = center(Tile { x, y })
      (across, down) = (half_width(x), half_width(y))
      boxes.add("M{at.x - across} {at.y - down}H{at.x + across}V{at.y + down}H{at.x - across}z")
    }
  }

  columns: List<Html> = floor.pillars().map(pillar => {
    at = center(pillar.tile())
    "<circle cx='{at.x}' cy='{at.y}' r='6.5'/><circle cx='{at.x}' cy='{at.y}' r='3.5'/>"
  })

  """
    <path class="solid" d="{boxes}"/>
    <g fill="#8a849c" stroke="#cfcbdb" stroke-width="0.8">{columns}</g>
    """
}
