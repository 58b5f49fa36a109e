// A book's pages of hints. A first hint names the side rooms.
import markup
import ./lineup { Entry }
import ./stops

// This is just over 9 points.
const font_size = 13
const line_height = 15

// So many of the longest names fit across the page.
const rooms_on_a_line = 4

const first_hints_height = 915

pub fn first(entries: [Entry]) -> Html {
  listed(entries.map(entry => stops.of(entry.puzzle).map(stop => entry.named[stop.room])))
}

// Each puzzle has a list of its side rooms' names. The hints close up as the page fills.
fn listed(puzzles: [List<Text>]) -> Html {
  hints = puzzles.map(names => sentence(names))
  spare = first_hints_height - line_height * hints.sum(lines => lines.size)
  gap = min(spare / hints.size, line_height)
  var y = 80, rows = List<Html>()
  for at, lines in hints {
    rows.push("<text x='20' y='{y}' font-weight='bold'>Puzzle {at + 1}</text>\n")
    for line in lines {
      rows.push("<text x='108' y='{y}'>{line}</text>\n")
      y += line_height
    }

    y += gap
  }

  """
    <text x="20" y="44" font-size="30" font-weight="bold">First Hints</text>
    <g font-size="{font_size}">{rows}</g>
    """
}

// One hint, cut into lines.
fn sentence(names: [Text]) -> List<Text> {
  phrases = List.filled_by(names.size, at => {
    opening = if at == 0 { "Turn in" } else { "then" }
    "{opening} the {names[at]}{if at == names.size - 1 { "." } else { "," }}"
  })

  phrases.chunks(rooms_on_a_line).map(line => line.join(" "))
}
