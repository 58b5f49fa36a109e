// A book's pages of hints. A first hint names the side rooms, and a second shows a stop in each.
import markup
import ./drawing { center, margin, page_width, placed, sweeps, wooden_ladder }
import ./entry { Entry }
import ./floor { Tile }
import ./ladder { Length, Pose }
import ./sheet
import ./stops

// This is just over 9 points.
const font_size = 13
const line_height = 15

// So many of the longest names fit across the page.
const rooms_on_a_line = 4

const first_hints_height = 915

pub fn first(entries: [Entry]) -> Html {
  listed(entries.map(entry => stops.of(entry.puzzle).map(stop => entry.named[stop.room])))
}

// Each puzzle has a list of its side rooms' names. The hints close up as the page fills.
fn listed(puzzles: [List<Text>]) -> Html {
  hints = puzzles.map(names => sentence(names))
  spare = first_hints_height - line_height * hints.sum(lines => lines.size)
  gap = min(spare / hints.size, line_height)
  var y = 80, rows = List<Html>()
  for at, lines in hints {
    rows.push("<text x='{margin}' y='{y}' font-weight='bold'>Puzzle {at + 1}</text>\n")
    for line in lines {
      rows.push("<text x='108' y='{y}'>{line}</text>\n")
      y += line_height
    }

    y += gap
  }

  """
    {drawing.page_title("First Hints")}
    <g font-size="{font_size}">{rows}</g>
    """
}

// One hint, cut into lines.
fn sentence(names: [Text]) -> List<Text> {
  phrases = List.filled_by(names.size, at => {
    opening = if at == 0 { "Turn in" } else { "then" }
    "{opening} the {names[at]}{if at == names.size - 1 { "." } else { "," }}"
  })

  phrases.chunks(rooms_on_a_line).map(line => line.join(" "))
}

// Second hints are two abreast, each in a cell of this size.
pub const second_hints_on_a_page = 4
const cell_width = 370
const cell_height = 466

// One page of them, counted from 0.
pub fn second(entries: [Entry], part: Size) -> Html {
  skipped = part * second_hints_on_a_page
  var cells = List<Html>()
  for at, entry in entries[skipped..].first_items(second_hints_on_a_page) {
    (x, y) = (margin + at % 2 * cell_width, 60 + at / 2 * cell_height)
    cells.push("<g transform='translate({x} {y})'>{cell(entry, skipped + at + 1)}</g>\n")
  }

  """
    {drawing.page_title("Second Hints")}
    <text x="{page_width - margin}" y="{drawing.title_baseline}" font-size="{font_size}" text-anchor="end">Each letter is on the ladder, just after a swing.</text>
    {cells}
    """
}

const stop_disc = drawing.Disc { radius: 9.4, rim: 0.8, baseline: 5.4 }

fn cell(entry: Entry, number: Int) -> Html {
  (plan, all_stops) = (entry.puzzle.plan, stops.of(entry.puzzle))
  swings = all_stops.map(stop => stop.swing)
  poses = swings.map(swing => swing.to)

  // The house gives way if there are many lines to go below it.
  size = min(350, cell_height - 40 - line_height * all_stops.size)
  var letters = List<Html>(), lines = List<Html>()
  for at, spot in letter_spots(poses, plan.length) {
    (stop, letter) = (all_stops[at], Char(u8('A' + at)))
    letters.push(stop_disc.draw("stop", center(spot), "{letter}"))
    lines.push("""
      <text y="{size + 42 + at * line_height}">{letter}: {stop.from_start} moves from START, {stop.to_go} to go.</text>
      """)
  }

  """
    <text y="18" font-size="16" font-weight="bold">Puzzle {number}</text>
    <svg y="26" width="{size}" height="{size}" viewBox="{drawing.whole_house(plan.floor)}">
    {sheet.floor_plan(entry)}
    {sweeps(swings, plan.length)}
    {poses.map(pose => placed(pose, wooden_ladder(plan.length)))}
    <g font-size="15" font-weight="bold" text-anchor="middle">{letters}</g>
    </svg>
    <g font-size="{font_size}">{lines}</g>
    """
}

// A letter goes as near to its ladder's middle as it can, clear of the other letters and ladders.
fn letter_spots(poses: [Pose], length: Length) -> List<Tile> {
  var spots = List<Tile>()
  for pose in poses {
    others = poses.filter(other => other != pose).flat_map(other => tiles_under(other, length))
    own = tiles_under(pose, length)
    spot = own.min_by(tile => {
      (crowds(tile, spots), crowds(tile, others), distance(tile, own[length - 1]))
    }) else panic("a ladder covers a tile")

    spots.push(spot)
  }

  spots
}

fn tiles_under(pose: Pose, length: Length) -> List<Tile> {
  (dx, dy) = if pose.axis == :across { (1, 0) } else { (0, 1) }
  List.filled_by(2 * length - 1, at => Tile {
    x: 2 * pose.x + 1 + at * dx,
    y: 2 * pose.y + 1 + at * dy,
  })
}

// A disc is almost a square wide, which is two tiles.
fn crowds(tile: Tile, others: [Tile]) -> Bool { others.any(other => distance(tile, other) < 2) }

fn distance(a: Tile, b: Tile) -> Int { max((a.x - b.x).abs(), (a.y - b.y).abs()) }
