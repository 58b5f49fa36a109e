// Reads a page back, to test what's on the paper and not what was meant to be.
import ./entry { Entry }
import ./floor { Room, Tile }
import ./ladder { Pose }
import ./puzzle { Plan, Puzzle }
import ./search { Step }
import ./svg { Bounds, Mark, Picture, Spot, bounds }

// The text between each `before` and the `after` that follows it.
pub fn each_between(text: Str, before: Str, after: Str) -> List<Text> {
  pieces = text.split_text(before).list()
  pieces[1..].map(piece => "{piece.cut_text(after).0}")
}

// Each page of a book. A browser looks for an id in the whole file, so no two may be the same.
pub fn book_pages(html: Str) -> List<List<Picture>> {
  ids = each_between(html, ` id="`, `"`)
  expect Set.of(ids).size == ids.size

  [body] = each_between(html, "<body>", "</body>") else panic("expected one body")
  pages = body.split_text("<svg xmlns").list()
  expect pages[0].is_blank() and pages[1..].all(page => page.trim().ends_with("</svg>"))
  pages[1..].map(page => svg.read("<svg xmlns{page}"))
}

// A rectangle, in hundredths of a square from the house's top left corner.
pub data Patch { left: Int, top: Int, right: Int, bottom: Int }

pub fn Patch.holds(self, other: Patch) -> Bool {
  @left <= other.left and other.right <= @right and @top <= other.top and other.bottom <= @bottom
}

pub fn Patch.overlaps(self, other: Patch) -> Bool {
  @left < other.right and other.left < @right and @top < other.bottom and other.top < @bottom
}

pub fn Patch.grown(self, margin: Int) -> Patch {
  Patch {
    left: @left - margin,
    top: @top - margin,
    right: @right + margin,
    bottom: @bottom + margin,
  }
}

// The spot and the distance are in squares.
pub fn Patch.distance_to(self, spot: Spot) -> F64 {
  dx = max(max(F64(@left) / 100.0 - spot.x, spot.x - F64(@right) / 100.0), 0.0)
  dy = max(max(F64(@top) / 100.0 - spot.y, spot.y - F64(@bottom) / 100.0), 0.0)
  (dx * dx + dy * dy).sqrt()
}

pub fn hundredths(squares: F64) -> Int {
  (squares * 100.0).round().to_int() else panic("not a number")
}

pub fn patch(box: Bounds) -> Patch {
  Patch {
    left: hundredths(box.left),
    top: hundredths(box.top),
    right: hundredths(box.right),
    bottom: hundredths(box.bottom),
  }
}

pub fn around(mark: Mark) -> Patch { patch(bounds(mark.lines.flat_map(line => line))) }

pub fn only(marks: [Mark]) -> Mark {
  [mark] = marks else panic("expected one mark, but there are {marks.size}")
  mark
}

fn grid(picture: Picture) -> Mark {
  only(picture.marks.filter(mark => mark.lines.size > 2 and mark.lines.all(line => line.size == 2)))
}

// Measures a picture by the grid that's drawn in it, so a square is 1 wide.
pub fn in_squares(picture: Picture) -> Picture {
  lines = grid(picture).lines
  (corner, side) = (lines[0][0], lines[1][0].x - lines[0][0].x)
  frame = Bounds {
    left: (picture.frame.left - corner.x) / side,
    top: (picture.frame.top - corner.y) / side,
    right: (picture.frame.right - corner.x) / side,
    bottom: (picture.frame.bottom - corner.y) / side,
  }

  marks = picture.marks.map(mark => Mark {
    ..mark,
    scale: mark.scale / side,
    lines: mark.lines.map(line => line.map(at => Spot {
      x: (at.x - corner.x) / side,
      y: (at.y - corner.y) / side,
    })),
  })

  Picture { frame, marks }
}

pub fn words(page: [Picture]) -> List<Text> { page[0].marks.map(mark => mark.text) }

pub fn with_text(picture: Picture, text: Str) -> Mark {
  only(picture.marks.filter(mark => mark.text == text))
}

// How wide each letter of DejaVu Sans is, in hundredths of the font's size, as Chromium measures
// it.
const capital_widths = [
  69, 69, 70, 78, 64, 58, 78, 76, 30, 30, 66, 56, 87, 75, 79, 61, 79, 70, 64, 62, 74, 69, 99, 69,
  62, 69,
]

const small_widths = [
  62, 64, 55, 64, 62, 36, 64, 64, 28, 28, 58, 28, 98, 64, 62, 64, 64, 42, 53, 40, 64, 60, 82, 60,
  60, 53,
]

fn letter_width(letter: u8) -> Int {
  match letter {
    'A'..='Z' => capital_widths[letter - 'A']
    'a'..='z' => small_widths[letter - 'a']
    '0'..='9' => 64
    ' ' | ',' | '.' => 32
    ':' => 34
    '?' => 54
    '(' | ')' | '!' => 41
    '\'' => 28
    else => panic("an unknown letter")
  }
}

// All that a room's name covers.
pub fn name_patch(picture: Picture, name: Str) -> Patch {
  mark = with_text(picture, name)
  expect mark.get("text-anchor") == "middle" and mark.get("font-weight") == ""
  text_patch(mark)
}

// All that a line of text covers. Bold is allowed a fifth more width.
pub fn text_patch(mark: Mark) -> Patch {
  (at, size) = (mark.middle(), mark.length("font-size"))
  weight = if mark.get("font-weight") == "bold" { 1.2 } else { 1.0 }
  width = weight * size * F64(mark.text.bytes.sum(letter => letter_width(letter))) / 100.0
  left = match mark.get("text-anchor") {
    "middle" => at.x - width / 2.0
    "end" => at.x - width
    else => at.x
  }

  patch(Bounds { left, top: at.y - 0.76 * size, right: left + width, bottom: at.y + 0.24 * size })
}

// The size that text prints at. A page is measured in quarters of a millimeter.
pub fn points(mark: Mark) -> F64 { mark.length("font-size") / 4.0 / 25.4 * 72.0 }

pub fn walls(picture: Picture) -> List<Patch> {
  solid = only(picture.marks.filter(mark => mark.get("class") == "solid"))

  // They're in dark ink, and have no border to make them thicker.
  expect solid.get("fill") == "#33303d" and solid.get("opacity") == "" and solid.get("stroke") == ""
  solid.lines.map(line => patch(bounds(line)))
}

// The mat is what the word EXIT is written on.
pub fn mat(picture: Picture) -> Patch {
  word = around(with_text(picture, "EXIT"))
  around(
    picture.marks.last_where(
      mark => mark.tag == "rect" and mark.get("fill") == "#23864b" and around(mark).holds(word)
    ) else panic("EXIT is on no mat")
  )
}

// Every long shape with round ends.
pub fn ladders(picture: Picture) -> List<Mark> {
  picture.marks.filter(
    mark => mark.tag == "rect"
      and hundredths(2.0 * mark.length("rx")) == hundredths(mark.length("height"))
  )
}

// The dashed lines around ladders to cut out.
pub fn dashed_boxes(picture: Picture) -> List<Patch> {
  dashed = picture.marks.filter(mark => mark.tag == "rect" and mark.get("stroke-dasharray") != "")
  dashed.filter(mark => mark.get("fill") == "none").map(mark => around(mark))
}

pub fn marks_in(picture: Picture, box: Patch) -> List<Mark> {
  picture.marks.filter(mark => box.grown(-1).holds(around(mark)))
}

// All the words that are on a ladder once it's cut out.
pub fn words_on(picture: Picture, ladder: Mark) -> List<Text> {
  marks_in(picture, around(ladder)).filter(mark => mark.tag == "text").map(mark => mark.text)
}

// The rooms' floors, which are painted before the grid.
pub fn rooms(picture: Picture) -> List<Patch> {
  under = picture.marks[..picture.marks.find(grid(picture)) else panic("there's a grid")]
  under.filter(mark => mark.tag == "path").map(mark => around(mark))
}

pub fn floor_of(picture: Picture, room: Room) -> Mark {
  only(picture.marks.filter(mark => mark.tag == "path" and around(mark) == room_patch(room)))
}

pub fn distance(a: Spot, b: Spot) -> F64 { (a.x - b.x).hypot(a.y - b.y) }

// The sample that the legend has to the left of these words.
pub fn legend_for(page: Picture, words: Str) -> Mark {
  label = with_text(page, words).middle()
  samples = page.marks.filter(mark => mark.tag != "text" and mark.middle().x < label.x)
  samples.min_by(mark => distance(mark.middle(), label)) else panic("there's no legend")
}

// The rooms that a key's map tints as side rooms.
pub fn side_rooms(key: [Picture]) -> List<Patch> {
  tint = legend_for(key[0], "No shortest walk comes in here, but").get("fill")
  in_squares(key[1]).marks.filter(mark => mark.get("fill") == tint).map(mark => around(mark))
}

// The room that holds the middle of each swing in a picture. A middle on a room's edge is in none.
pub fn rooms_turned_in(picture: Picture) -> List<Patch> {
  sweeps = picture.marks.filter(mark => mark.get("class") == "sweep")
  sweeps.chunks(3).filter_map(sweep => {
    rooms(picture).first_where(room => room.grown(-1).distance_to(sweep[0].middle()) == 0.0)
  })
}

// The size in points of each position's number, in the order that the pictures have them.
pub fn position_sizes(pictures: [Picture]) -> List<(Int, F64)> {
  marks =
    pictures.flat_map(picture => picture.marks.filter(mark => mark.get("class") == "position"))
  marks.filter_map(mark => (try mark.text.to_int(), points(mark)))
}

pub fn printed_size(ladder: Mark) -> List<Int> {
  ["width", "height", "rx"].map(name => hundredths(ladder.length(name)))
}

// Each whole number in a line of text.
pub fn numbers_in(line: Str) -> List<Int> {
  line.words().filter_map(word => word.trim_chars(ascii_set(".,:")).to_int())
}

// The book's pages that a plan sends a child to, by the numbers that are printed on them.
pub data BackPages {
  first_hints: List<Picture>,
  second_hints: List<Picture>,
  key: List<List<Picture>>,
}

pub fn back_pages(pages: [List<Picture>], plan: [Picture], title: Str) -> BackPages {
  references = words(plan).first_where(line => line.starts_with("First hint: "))
    else panic("no pages are given")
  [first, second, answer] = numbers_in(references).map(number => {
    pages.find_where(page => words(page).has("Page {number}")) else panic("there's no such page")
  }) else panic("expected three pages")

  // A box of ladders can have the puzzle's title too.
  key = pages[answer..].filter(
    page => words(page).has(title) and not words(page).has("Ladders to Cut Out")
  )
  expect words(pages[first]).has("First Hints") and words(pages[second]).has("Second Hints")
  expect words(pages[answer]).has("The Key") and key == pages[answer..answer + key.size]
  BackPages { first_hints: pages[first], second_hints: pages[second], key }
}

// The lines from a puzzle's title up to the next one.
pub fn lines_under(page: [Picture], title: Str) -> List<Text> {
  lines = words(page)
  rest = lines[(lines.find(title) else panic("it isn't on that page")) + 1..]
  copy rest[
    ..rest.find_where(line => line.starts_with("Puzzle ") or line.starts_with("Page "))
      else panic("a page ends with its number")
  ]
}

// The rooms of a plan that its first hint names.
pub fn hinted_rooms(first_hints: [Picture], title: Str, paper: Picture) -> List<Patch> {
  hint = lines_under(first_hints, title).join(" ")
  hint.trim_prefix("Turn in the ").trim_suffix(".").split_text(", then the ").map(room => {
    name_at = around(with_text(paper, room))
    rooms(paper).first_where(each => each.holds(name_at)) else panic("it's in no room")
  })
}

// The house that's just below a puzzle's title.
pub fn house_under(page: [Picture], title: Str) -> Picture {
  at = with_text(page[0], title).middle()
  below = Spot { x: at.x + 20.0, y: at.y + 20.0 }
  in_squares(
    page[1..].first_where(house => patch(house.frame).distance_to(below) == 0.0)
      else panic("it has no house")
  )
}

// The ladders whose own words take in this puzzle. Each has to have its box's heading.
pub fn ladders_for(page: Picture, puzzle: Int) -> List<Mark> {
  dashed_boxes(page).flat_map(box => {
    inside = Picture { ..page, marks: marks_in(page, box) }
    heading = words([inside])[0]
    expect ladders(inside).all(ladder => words_on(inside, ladder) == [heading])
    range = numbers_in(heading)
    if range[0] <= puzzle <= range[range.size - 1] { ladders(inside) } else { [] }
  })
}

// The rest says where things belong. Its sizes are from NOTES.md, and not from the code.

pub fn room_patch(room: Room) -> Patch {
  Patch {
    left: 100 * room.left,
    top: 100 * room.top,
    right: 100 * room.right,
    bottom: 100 * room.bottom,
  }
}

pub fn ladder_patch(pose: Pose, length: Int) -> Patch {
  (across, down) = if pose.axis == :across { (length, 1) } else { (1, length) }
  Patch {
    left: 100 * pose.x + 20,
    top: 100 * pose.y + 20,
    right: 100 * (pose.x + across) - 20,
    bottom: 100 * (pose.y + down) - 20,
  }
}

fn tile_patch(x: Int, y: Int) -> Patch {
  (across, down) = (if x % 2 == 0 { 10 } else { 45 }, if y % 2 == 0 { 10 } else { 45 })
  Patch { left: 50 * x - across, top: 50 * y - down, right: 50 * x + across, bottom: 50 * y + down }
}

// Checks a picture's grid, walls, pillars, mat and rooms.
pub fn expect_house(picture: Picture, entry: Entry) {
  plan = entry.puzzle.plan
  (width, height) = (plan.floor.width, plan.floor.height)
  upright = List.filled_by(width, x => Patch {
    left: 100 * x,
    top: 0,
    right: 100 * x,
    bottom: 100 * height,
  })

  level = List.filled_by(height, y => Patch {
    left: 0,
    top: 100 * y,
    right: 100 * width,
    bottom: 100 * y,
  })

  expect grid(picture).lines.map(line => patch(bounds(line))) == upright + level

  var solid = List<Patch>()
  for y in 0..=2 * height {
    for x in 0..=2 * width {
      if plan.floor.is_solid(Tile { x, y }) { solid.push(tile_patch(x, y)) }
    }
  }

  expect walls(picture) == solid

  // A pillar has two rings on it.
  rings = picture.marks.filter(mark => mark.tag == "circle" and mark.get("fill") == "#8a849c")
  pillars = solid.filter(block => block.right - block.left == 90 and block.bottom - block.top == 90)
  expect rings.size == 2 * pillars.size
  expect pillars.all(pillar => rings.count(ring => pillar.holds(around(ring))) == 2)

  (left, top) = (100 * plan.mat.x, 100 * plan.mat.y)
  expect mat(picture) == Patch { left, top, right: left + 100, bottom: top + 100 }

  // No floor is painted over the walls.
  under = picture.marks[..picture.marks.find_where(mark => mark.get("class") == "solid") else 0]
  floors = under.filter(mark => mark.tag == "path").map(mark => around(mark))
  for room in plan.rooms {
    expect floors.has(room_patch(room))
    expect_name(picture, plan, room, entry.named[room])
  }
}

// Checks that the whole of a name is in its room, with no wall, pillar or start over it.
pub fn expect_name(picture: Picture, plan: Plan, room: Room, name: Str) {
  letters = name_patch(picture, name)
  expect room_patch(room).holds(letters)
  expect not walls(picture).any(wall => wall.overlaps(letters))
  expect not ladder_patch(plan.start, plan.length).overlaps(letters)
}

pub fn rounded(spot: Spot) -> (Int, Int) { (hundredths(spot.x), hundredths(spot.y)) }

fn ends_of(pose: Pose, length: Int) -> List<(Int, Int)> {
  box = ladder_patch(pose, length)
  [(box.left + 30, box.top + 30), (box.right - 30, box.bottom - 30)]
}

// Checks that a picture has a sweep for each swing, and no others.
pub fn expect_sweeps(picture: Picture, steps: [Step], length: Int, paper_walls: [Patch]) {
  swings = steps.filter(step => step.from.axis != step.to.axis)
  drawn = picture.marks.filter(mark => mark.get("class") == "sweep")
  expect drawn.size == 3 * swings.size
  for at, swing in swings {
    [area, shaft, head] = drawn[3 * at..3 * at + 3] else panic("a sweep has an arrow")
    [outline] = area.lines else panic("expected one outline")
    (pivot, rim) = (outline[0], outline[1..outline.size - 1])
    (first, last) = (rim[0], rim[rim.size - 1])
    expect [rounded(pivot), rounded(first)].sorted() == ends_of(swing.from, length)
    expect [rounded(pivot), rounded(last)].sorted() == ends_of(swing.to, length)

    // It's a quarter disc, and its round border adds the ladder's width.
    span = 100 * (length - 1)
    expect rim.all(spot => hundredths(distance(spot, pivot)) == span)
    expect around(area) == patch(bounds([pivot, first, last]))
    expect hundredths(area.length("stroke-width")) == 60 and area.get("stroke-linejoin") == "round"
    expect area.get("fill") == area.get("stroke") and area.get("fill") != "none"
    expect patch(picture.frame).holds(around(area).grown(30))

    // The arrow curves around the pivot, and points to where the ladder ends up.
    expect Set.of(shaft.lines[0].map(spot => hundredths(distance(spot, pivot)))).size == 1
    expect around(area).holds(around(shaft)) and around(area).holds(around(head))
    expect distance(head.middle(), last) < distance(shaft.lines[0][0], last)

    near = paper_walls.filter(wall => wall.overlaps(around(area).grown(31)))
    for tip in rim {
      for along in 0..=span by 20 {
        part = F64(along) / F64(span)
        spot = Spot { x: pivot.x + (tip.x - pivot.x) * part, y: pivot.y + (tip.y - pivot.y) * part }
        expect near.all(wall => wall.distance_to(spot) > 0.3)
      }
    }
  }
}

// The side room that holds the middle of a swing's square.
pub fn side_room_of(step: Step, puzzle: Puzzle) -> Room? {
  (a, b) = (ladder_patch(step.from, puzzle.plan.length), ladder_patch(step.to, puzzle.plan.length))
  x = (min(a.left, b.left) + max(a.right, b.right)) / 2
  y = (min(a.top, b.top) + max(a.bottom, b.bottom)) / 2
  middle = Patch { left: x, top: y, right: x, bottom: y }.grown(1)
  if step.from.axis == step.to.axis { return none }
  puzzle.side_rooms.first_where(room => room_patch(room).holds(middle))
}
