// The last page of a two-sided book, which has its ladders in boxes to cut out.
import markup
import ./drawing { content_width, margin }
import ./entry { Entry }
import ./sheet { PaperLadder, ladder_for }

// It's for the puzzles from `first` to `last`, counted from 0.
pub data LadderBox { ladder: PaperLadder, first: Size, last: Size }

// A book's puzzles go from easy to hard, so the shorter ladders come first. Medium and hard ladders
// have as many squares, but print at different sizes, so they can't share a box.
pub fn of(entries: [Entry]) -> List<LadderBox> {
  claim every at in 0..entries.size { result.any(box => box.first <= at <= box.last) }
  claim every box in result { is_right_for(entries, box) }
  claim are_apart(result)

  var boxes = List<LadderBox>()
  for at, entry in entries {
    invariant every done in 0..at { boxes.any(box => box.first <= done <= box.last) }
    invariant every box in boxes { box.last < at and is_right_for(entries, box) }
    invariant if boxes.last() is some(box) { box.last == at - 1 } else { at == 0 }

    ladder = ladder_for(entry.puzzle.plan)
    if boxes.last()?.ladder == ladder {
      boxes[boxes.size - 1].last = at
    } else {
      boxes.push(LadderBox { ladder, first: at, last: at })
    }
  }

  boxes
}

// Whether its ladder was made for the plan of each puzzle that it names.
spec fn is_right_for(entries: [Entry], box: LadderBox) -> Bool {
  box.first <= box.last < entries.size and every at in box.first..=box.last {
    plan = entries[at].puzzle.plan
    box.ladder.length == plan.length
      and box.ladder.house_size == max(plan.floor.width, plan.floor.height)
  }
}

// Each box takes up where the one before it ends, with another ladder.
spec fn are_apart(boxes: [LadderBox]) -> Bool {
  every at in 1..boxes.size {
    boxes[at].first == boxes[at - 1].last + 1 and boxes[at].ladder != boxes[at - 1].ladder
  }
}

// As in "Puzzles 1 to 3" or "Puzzle 4".
pub fn LadderBox.heading(self) -> Text {
  if @first == @last { "Puzzle {@first + 1}" } else { "Puzzles {@first + 1} to {@last + 1}" }
}

// The page has room for a box for each of the three levels.
const box_height = 240
const box_gap = 40

pub fn draw(entries: [Entry]) -> Html {
  var drawn = List<Html>()
  for at, box in of(entries) {
    top = 80 + at * (box_height + box_gap)
    drawn.push("<g transform='translate({margin} {top})'>{box.draw()}</g>\n")
  }

  """
    {drawing.page_title("Ladders to Cut Out")}
    {drawn}
    """
}

// Each ladder carries the heading too, since the box is left behind when they're cut out.
fn LadderBox.draw(self) -> Html {
  ladders = [100, 180].flat_map(y => [130, 360, 590].map(x => @ladder.draw(x, y, @heading())))
  """
    {drawing.dashed_box(content_width, box_height)}
    <text x="{content_width / 2}" y="42" font-size="18" font-weight="bold" text-anchor="middle">{@heading()}</text>
    {ladders}
    """
}
