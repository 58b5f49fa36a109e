// The last page of a two-sided book, which has its ladders in boxes to cut out.
import markup
import ./drawing { ink }
import ./lineup { Entry }
import ./sheet { PaperLadder, ladder_for }

// It's for the puzzles from `first` to `last`, counted from 0.
pub data LadderBox { ladder: PaperLadder, first: Size, last: Size }

// A book's puzzles go from easy to hard, so the shorter ladders come first. Medium and hard ladders
// have as many squares, but print at different sizes, so they can't share a box.
pub fn of(entries: [Entry]) -> List<LadderBox> {
  var boxes = List<LadderBox>()
  for at, entry in entries {
    ladder = ladder_for(entry.puzzle.plan)
    if boxes.last()?.ladder == ladder {
      boxes[boxes.size - 1].last = at
    } else {
      boxes.push(LadderBox { ladder, first: at, last: at })
    }
  }

  boxes
}

// As in "Puzzles 1 to 3" or "Puzzle 4".
pub fn LadderBox.heading(self) -> Text {
  if @first == @last { "Puzzle {@first + 1}" } else { "Puzzles {@first + 1} to {@last + 1}" }
}

// The page has room for a box for each of the three levels.
const box_height = 240
const box_gap = 40

pub fn draw(entries: [Entry]) -> Html {
  var drawn = List<Html>()
  for at, box in of(entries) {
    drawn.push("<g transform='translate(20 {80 + at * (box_height + box_gap)})'>{box.draw()}</g>\n")
  }

  """
    <text x="20" y="44" font-size="30" font-weight="bold">Ladders to Cut Out</text>
    {drawn}
    """
}

fn LadderBox.draw(self) -> Html {
  ladders = [100, 180].flat_map(y => [130, 360, 590].map(x => @ladder.draw(x, y)))
  """
    <rect width="720" height="{box_height}" rx="10" fill="none" stroke="{ink}" stroke-dasharray="7 5"/>
    <text x="360" y="42" font-size="18" font-weight="bold" text-anchor="middle">{@heading()}</text>
    {ladders}
    """
}
