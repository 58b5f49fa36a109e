// The answer: a map of the whole route, and then each stage with its positions numbered.
import markup
import ./drawing {
  Disc, capsule, ink, ladder_color, margin, middle, outline, placed, sweeps, wooden_ladder,
}
import ./entry { Entry }
import ./floor { square_size }
import ./ladder { Length, Pose }
import ./puzzle { Puzzle }
import ./search { Step }
import ./stages { Stage }
import ./stops

const walker_color = "#1668c7"
const side_room_tint = "#e9d8fa"
const side_room_color = "#9b2fc9"

// A key has a file of its own, or is on numbered pages of a book.
type Page = single | in_book(number: Int)

// A single key, which is all on one page.
pub fn draw(entry: Entry) -> Text {
  drawing.page(
    "Key to Carry the Ladder Through: {entry.caption()}",
    """
      {content(entry, :single, stages.split(entry.puzzle))}
      {drawing.caption(entry.caption())}
      """,
  )
}

// In a book, panels are three abreast, which makes a position's number more than 9 points.
const book_columns = 3
const panels_on_first_page = 6
const panels_on_further_pages = 9

// The stages on each of a key's pages in a book.
pub fn paginate(puzzle: Puzzle) -> List<List<Stage>> {
  all_stages = stages.split(puzzle)
  first = all_stages.first_items(panels_on_first_page)
  further = all_stages[first.size..].chunks(panels_on_further_pages).map(chunk => copy chunk)
  [copy first] + further
}

// One of those pages, counted from 0.
pub fn book_page(entry: Entry, part: Size, page_number: Int) -> Html {
  content(entry, :in_book(page_number), paginate(entry.puzzle)[part])
}

// A page that shows these stages. The one where the key begins has its map and summary too.
fn content(entry: Entry, page: Page, shown: [Stage]) -> Html {
  (heading, top): (Html, Int) = if shown[0].first == 0 {
    (opening(entry, page), below_map)
  } else {
    (drawing.continued_title("The Key"), below_heading)
  }

  """
    <defs>{define_house(entry, page)}</defs>
    {heading}
    {panels(entry, page, shown, top)}
    """
}

fn opening(entry: Entry, page: Page) -> Html {
  // It doesn't show, but a seed's files stay the same, byte for byte.
  line_break = if page == :single { "\n" } else { "" }
  "{overview(entry.puzzle, page)}{line_break}{summary(entry)}"
}

// A page defines the house once for all its pictures. A book is one file, so no two of its pages
// may share an id.
fn define_house(entry: Entry, page: Page) -> Html {
  house: Html = "{floors(entry.puzzle)}{drawing.house(entry.puzzle.plan, entry.named)}"
  match page {
    :single => "<g id=\"house\">{house}</g>"
    :in_book(number) => "<g id=\"house-{number}\">{house}</g>"
  }
}

fn show_house(page: Page) -> Html {
  match page {
    :single => `<use href="#house"/>`
    :in_book(number) => "<use href='#house-{number}'/>"
  }
}

fn floors(puzzle: Puzzle) -> List<Html> {
  puzzle.plan.rooms.map(room => {
    tint = if puzzle.side_rooms.has(room) { side_room_tint } else { "#fffcf3" }
    "<path d='{outline(room)}' fill='{tint}' stroke='#c9c4d6' stroke-width='0.8'/>"
  })
}

fn overview(puzzle: Puzzle, page: Page) -> Html {
  plan = puzzle.plan
  ladder = wooden_ladder(plan.length)
  """
    <svg x="16" y="12" width="370" height="370" viewBox="{drawing.whole_house(plan.floor)}">
    {show_house(page)}
    {sweeps(puzzle.key, plan.length)}
    {placed(plan.start, ladder)}
    <g fill="none" stroke-width="2.2" stroke-linecap="round" stroke-linejoin="round">
    <polyline points="{trail(puzzle.key, plan.length)}" stroke="{ladder_color}"/>
    <polyline points="{trail(puzzle.walk, 1)}" stroke="{walker_color}" stroke-dasharray="0.1 4.9" stroke-width="3"/>
    </g>
    </svg>
    """
}

fn poses(steps: [Step]) -> List<Pose> { [steps[0].from] + steps.map(step => step.to) }

fn trail(steps: [Step], length: Length) -> Text {
  poses(steps).map(pose => middle(pose, length)).map(at => "{at.x},{at.y}").join(" ")
}

fn summary(entry: Entry) -> Html {
  puzzle = entry.puzzle
  swings = puzzle.key.count(step => step.move.is_swing)
  sweep = drawing.sweep(drawing.Point { x: 0, y: 0 }, 3, :swing_down_right, :across)
  disc = drawing.legend_disc(drawing.Point { x: 419, y: 200 }, "7")
  turns = stops.of(puzzle)
  line_height = min(17, 120 / turns.size)
  var rooms = List<Html>()
  for line, stop in turns {
    y = 270 + line * line_height
    rooms.push(
      "<text x='446' y='{y}'>the {entry.named[stop.room]}, at move {stop.from_start}</text>"
    )
  }

  """
    {drawing.page_title("The Key", x: 404)}
    <g font-size="13">
    <text x="404" y="72">The fewest moves: <tspan font-weight="bold">{puzzle.key.size}</tspan>, with {swings.with_noun("swing", "swings")}.</text>
    <path d="M404 102h30" stroke="{ladder_color}" stroke-width="3"/>
    <text x="446" y="107">The trail of the ladder's middle</text>
    <path d="M406 134h28" stroke="{walker_color}" stroke-width="4" stroke-dasharray="0.1 6.5" stroke-linecap="round"/>
    <text x="446" y="139">A shortest walk, of {puzzle.walk.size} steps</text>
    <g transform="translate(409 157) scale(0.5)">{sweep}</g>
    <text x="446" y="172">The area that a swing sweeps</text>
    {disc}
    <text x="446" y="205">The ladder's middle, after 7 moves</text>
    <rect x="406" y="224" width="26" height="26" fill="{side_room_tint}"/>
    <text x="446" y="234">No shortest walk comes in here, but</text>
    <text x="446" y="251">the ladder has to. It turns in</text>
    <g font-weight="bold" fill="{side_room_color}">{rooms}</g>
    </g>
    """
}

// Each panel is drawn in a cell of this size, and they're scaled together to fill the page.
const cell_width = 200
const cell_height = 216
const panels_width = 730

// How far down the page the panels begin, and how far they may go.
const below_map = 392
const below_heading = 72
const panels_bottom = 998

fn panels(entry: Entry, page: Page, shown: [Stage], top: Int) -> Html {
  columns = columns_for(page, shown.size, top)
  var cells = List<Html>()
  for at, stage in shown {
    (x, y) = (at % columns * cell_width, at / columns * cell_height)
    cells.push("<g transform='translate({x} {y})'>{panel(entry, page, stage)}</g>\n")
  }

  scale = scale_for(shown.size, columns, top)
  left = F64(margin) + (F64(panels_width) - scale * F64(columns * cell_width)) / 2.0
  "<g transform='translate({left.to_fixed(1)} {top}) scale({scale.to_fixed(3)})'>{cells}</g>"
}

// A single key has as many columns as make its panels largest.
fn columns_for(page: Page, count: Int, top: Int) -> Int {
  if page is :in_book(_) { return book_columns }
  List.filled_by(count, n => n + 1).max_by(n => scale_for(count, n, top))
    else panic("a key has a move")
}

fn scale_for(count: Int, columns: Int, top: Int) -> F64 {
  min(
    F64(panels_width) / F64(columns * cell_width),
    F64(panels_bottom - top) / F64(count.ceil_div(columns) * cell_height),
  )
}

fn panel(entry: Entry, page: Page, stage: Stage) -> Html {
  (floor, length) = (entry.puzzle.plan.floor, entry.puzzle.plan.length)
  window = stages.window(length)
  left = window_start(stage.area.left, stage.area.right, window, floor.width)
  top = window_start(stage.area.top, stage.area.bottom, window, floor.height)
  size = window * square_size + 8

  positions = poses(stage.steps)
  outlines = positions.map(pose => placed(pose, capsule(length)))
  var numbers = List<Html>()
  for at, pose in positions {
    position = stage.first + at
    numbers.push(disc_for(position, page).draw("position", middle(pose, length), "{position}"))
  }

  note = if stage.side_room is some(room) { "Turn in the {entry.named[room]}" } else { "" }
  """
    <text y="13" font-size="11" font-weight="bold">{stage.first} to {stage.first + stage.steps.size}</text>
    <text x="190" y="13" font-size="10" text-anchor="end" fill="{side_room_color}">{note}</text>
    <svg y="18" width="190" height="190" viewBox="{left * square_size - 4} {top * square_size - 4} {size} {size}">
    {show_house(page)}
    <g fill="#ffd98a" fill-opacity="0.55" stroke="{ladder_color}" stroke-width="0.7">{outlines}</g>
    {sweeps(stage.steps, length)}
    {placed(positions[positions.size - 1], wooden_ladder(length))}
    <polyline points="{trail(stage.steps, length)}" fill="none" stroke="{ink}" stroke-width="1.2"/>
    <g font-weight="bold" text-anchor="middle">{numbers}</g>
    </svg>
    <rect y="18" width="190" height="190" fill="none" stroke="#a9a4b8"/>
    """
}

// Centers a window on the squares from `low` up to `high`, but wastes none of it outside the house.
fn window_start(low: Int, high: Int, window: Int, house: Int) -> Int {
  max(min((low + high - window) / 2, max(house, high) - window), 0)
}

// Three digits need smaller type than two. A single key that's so long is shrunk to fit its page,
// so it takes the largest size that's no wider than a disc. A book's panels aren't shrunk, so it
// can go one size smaller, which clears the disc's rim.
fn disc_for(position: Int, page: Page) -> Disc {
  disc = Disc { radius: 8.8, rim: 0.7, baseline: 3.8, font_size: 11 }
  if position < 100 { return disc }
  match page {
    :single => Disc { ..disc, font_size: 8 }
    :in_book(_) => Disc { ..disc, baseline: 2.6, font_size: 7 }
  }
}
