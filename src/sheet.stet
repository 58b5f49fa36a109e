// The page that a child gets: the floor plan, the rules, and ladders to cut out.
import markup
import ./drawing {
  capsule, content_width, ladder_color, margin, middle, outline, page, page_width, placed,
  wooden_ladder,
}
import ./entry { Entry }
import ./floor { Room, square_size }
import ./ladder { Length }
import ./puzzle { Plan }

pub fn draw(entry: Entry) -> Text {
  page("Carry the Ladder Through: {entry.caption()}", content(entry))
}

// A ladder as it's printed. A larger house has smaller squares, so a length alone doesn't say which
// plans it fits.
pub data PaperLadder { length: Length, house_size: Int }

pub fn ladder_for(plan: Plan) -> PaperLadder {
  PaperLadder { length: plan.length, house_size: max(plan.floor.width, plan.floor.height) }
}

// This is the plan's scale too, so the ladder fits it however the pages are printed. The mat takes
// up one more square, on the right or at the bottom.
fn PaperLadder.scale(self) -> F64 { F64(content_width) / F64((@house_size + 1) * square_size) }

// Draws it with its middle at (x, y), and with any `label` written on it.
pub fn PaperLadder.draw(self, x: Int, y: Int, label: Str? = none) -> Html {
  plate: Html = if label is some(words) { drawing.name_plate(@length, words) } else { "" }
  left = F64(x) - @scale() * F64((@length - 1) * square_size) / 2.0
  """
    <g transform="translate({left.to_fixed(1)} {y}) scale({@scale().to_fixed(3)})">{wooden_ladder(@length)}{plate}</g>
    """
}

// The ladders to cut out are on the same page, unless they have a `ladders_page` of their own.
pub fn content(entry: Entry, ladders_page: Int? = none) -> Html {
  plan = entry.puzzle.plan
  ladder = ladder_for(plan)
  scale = ladder.scale()
  left = (F64(page_width) - scale * F64(max(plan.floor.width, plan.mat.x + 1) * square_size)) / 2.0
  """
    <text x="380" y="42" font-size="32" font-weight="bold" text-anchor="middle">Carry the Ladder Through</text>
    <text x="380" y="70" font-size="15" text-anchor="middle">Steer the ladder from START until one end is on the EXIT mat. Can you do it in {entry.puzzle.key.size} moves?</text>
    <g transform="translate({left.to_fixed(1)} 94) scale({scale.to_fixed(3)})">
    {floor_plan(entry)}
    </g>
    {if ladders_page is some(number) { where_to_find(number) } else { cut_outs(ladder) }}
    {rules(plan.length)}
    {drawing.caption(entry.caption())}
    """
}

// The tinted house and its START, in the floor's own units.
pub fn floor_plan(entry: Entry) -> Html {
  plan = entry.puzzle.plan
  start = middle(plan.start, plan.length)
  """
    {floors(plan.rooms)}
    {drawing.house(plan, entry.named)}
    <g fill="white" stroke="{ladder_color}" stroke-width="0.8" stroke-dasharray="2.5 1.5">{placed(plan.start, capsule(plan.length))}</g>
    <text x="{start.x}" y="{start.y + 2}" font-size="7" font-weight="bold" text-anchor="middle" fill="{ladder_color}">START</text>
    """
}

const tints: List<Text> = ["#fff3d1", "#dcefff", "#e2f5da", "#fde3e3", "#ece4fa", "#d8f3ee"]

// Each room gets the tint that's least used by its neighbors, and then by the whole house.
fn floors(rooms: [Room]) -> List<Html> {
  var tinted = List<(Room, Text)>()
  for room in rooms {
    tint = tints.min_by(tint => {
      alike = tinted.filter(each => each.1 == tint)
      (alike.count(each => are_neighbors(each.0, room)), alike.size)
    }) else panic("there are tints")

    tinted.push((room, tint))
  }

  tinted.map(((room, tint)) => "<path d='{outline(room)}' fill='{tint}'/>")
}

// Rooms that meet only at a corner count too.
fn are_neighbors(a: Room, b: Room) -> Bool {
  a.left <= b.right and b.left <= a.right and a.top <= b.bottom and b.top <= a.bottom
}

fn cut_outs(ladder: PaperLadder) -> Html {
  box = drawing.dashed_box(230, 166, corner: drawing.Point { x: margin, y: 826 })
  ladders = [890, 952].map(y => ladder.draw(135, y))
  """
    {box}
    <text x="135" y="850" font-size="12" font-weight="bold" text-anchor="middle">Cut out a ladder (and a spare)</text>
    {ladders}
    """
}

fn where_to_find(ladders_page: Int) -> Html {
  """
    <text x="135" y="913" font-size="14" font-weight="bold" text-anchor="middle">Your ladder is on page {ladders_page}.</text>
    """
}

fn rules(length: Length) -> Html {
  span = (length - 1) * square_size
  scale = 54.0 / F64(span)
  ladder = wooden_ladder(length)
  sweep = drawing.sweep(drawing.Point { x: 0, y: 0 }, length, :swing_down_right, :across)
  arrows: List<Html> = [(0, span / 2 + 10), (180, span / 2 + 10), (90, 10), (270, 10)].map(
    ((angle, from)) => """
      <path transform="translate({span / 2} 0) rotate({angle}) translate({from} 0)" d="M0 -1h6v-3l6 4l-6 4v-3h-6z"/>
      """
  )

  """
    <g transform="translate(361 864) scale({scale.to_fixed(3)})">{ladder}{arrows}</g>
    <g transform="translate(595 836) scale({scale.to_fixed(3)})">
    {sweep}
    <g opacity="0.45">{ladder}</g><g transform="rotate(90)">{ladder}</g>
    </g>
    <g font-size="12" text-anchor="middle">
    <text x="388" y="924"><tspan font-weight="bold">Slide</tspan> it one square:</text>
    <text x="388" y="941">forward, back or sideways.</text>
    <text x="622" y="924">Or hold a red dot still, and</text>
    <text x="622" y="941"><tspan font-weight="bold">swing</tspan> it a quarter turn.</text>
    <text x="505" y="976" font-weight="bold">It may never touch a wall or a pillar, even partway round!</text>
    </g>
    """
}
