import ./child
import ./floor { Room }
import ./maker
import ./reading {
  Patch, around, expect_house, expect_sweeps, floor_of, in_squares, ladder_patch, ladders,
  legend_for, only, patch, room_patch, rounded, side_room_of, walls,
}
import ./samples
import ./sheet
import ./svg { Mark, Picture }

// A puzzle, and its key as read back. The map and the panels are measured in squares.
data Sample {
  entry: Entry,
  pictures: List<Picture>,  // The page and the rest, in the page's own units.
  map: Picture,
  panels: List<Picture>,
}

fn sample() -> Sample {
  (level, seed) = each(samples.printed)
  sample_of(level, seed)
}

fn sample_of(level: maker.Level, seed: u32) -> Sample {
  entry = Entry(level, seed)
  pictures = svg.read(draw(entry))
  panels = pictures[2..].map(panel => in_squares(panel))
  Sample { entry, pictures, map: in_squares(pictures[1]), panels }
}

fn positions_of(steps: [Step]) -> List<Pose> {
  steps.map(step => step.from) + [steps[steps.size - 1].to]
}

fn middle_of(pose: Pose, length: Int) -> (Int, Int) {
  box = ladder_patch(pose, length)
  ((box.left + box.right) / 2, (box.top + box.bottom) / 2)
}

// Each number in a panel, with the disc that it's written on.
fn drawn_numbers(panel: Picture) -> List<(Int, Mark)> {
  panel.marks.filter(mark => mark.get("class") == "position").chunks(2).map(pair => {
    expect around(pair[0]).holds(around(pair[1]))
    (pair[1].text.to_int() else panic("expected a number"), pair[0])
  })
}

// The moves that a panel says it shows.
fn steps_in(panel: Picture, puzzle: Puzzle) -> List<Step> {
  drawn = drawn_numbers(panel)
  puzzle.key[drawn[0].0..drawn[drawn.size - 1].0]
}

test "the map and each panel have the house that was searched" {
  set_time_limit(120s)
  Sample { entry, map, panels, .. } = sample()
  for picture in [map] + panels { expect_house(picture, entry) }
  expect (walls(map) + [reading.mat(map)]).all(part => patch(map.frame).holds(part))
}

test "every position is numbered in order, inside its picture and clear of the other numbers" {
  set_time_limit(120s)
  Sample { entry, panels, .. } = sample()
  puzzle = entry.puzzle
  positions = positions_of(puzzle.key)
  var next = 0
  for panel in panels {
    (view, drawn) = (patch(panel.frame), drawn_numbers(panel))
    for at, (moves, disc) in drawn {
      (x, y) = rounded(disc.middle())
      expect moves == next + at and (x, y) == middle_of(positions[moves], puzzle.plan.length)
      expect view.left + 45 <= x <= view.right - 45 and view.top + 45 <= y <= view.bottom - 45
      for (_, other) in drawn[..at] {
        (other_x, other_y) = rounded(other.middle())
        expect (x - other_x).pow(2) + (y - other_y).pow(2) >= 100 * 100
      }
    }

    next += drawn.size - 1
  }

  expect next == puzzle.key.size
}

test "a panel outlines the ladder at each of its numbers, and ends with the wooden one" {
  set_time_limit(120s)
  Sample { entry, map, panels, .. } = sample()
  puzzle = entry.puzzle
  expect around(only(ladders(map))) == ladder_patch(puzzle.plan.start, puzzle.plan.length)
  for panel in panels {
    shapes =
      positions_of(steps_in(panel, puzzle)).map(pose => ladder_patch(pose, puzzle.plan.length))
    expect ladders(panel).map(mark => around(mark)) == shapes + shapes.last_items(1)
    expect shapes.all(shape => patch(panel.frame).holds(shape))
  }
}

test "each drawn sweep joins its two positions, and misses the walls on the child's page" {
  set_time_limit(120s)
  Sample { entry, map, panels, .. } = sample()
  puzzle = entry.puzzle
  paper_walls = walls(in_squares(svg.read(sheet.draw(entry))[0]))
  expect walls(map) == paper_walls
  expect_sweeps(map, puzzle.key, puzzle.plan.length, paper_walls)
  for panel in panels {
    expect_sweeps(panel, steps_in(panel, puzzle), puzzle.plan.length, paper_walls)
  }
}

fn trails(picture: Picture) -> List<(Text, List<(Int, Int)>)> {
  lines = picture.marks.filter(mark => mark.tag == "polyline")
  lines.map(line => (line.get("stroke"), line.lines[0].map(spot => rounded(spot))))
}

fn middles(steps: [Step], length: Int) -> List<(Int, Int)> {
  positions_of(steps).map(pose => middle_of(pose, length))
}

test "the trails and the tinted rooms are what the legend says they are" {
  set_time_limit(120s)
  Sample { entry, pictures, map, panels, .. } = sample()
  puzzle = entry.puzzle
  (page, length) = (pictures[0], puzzle.plan.length)
  carried = legend_for(page, "The trail of the ladder's middle").get("stroke")
  walked = legend_for(page, "A shortest walk, of {puzzle.walk.size} steps").get("stroke")
  expect carried != walked
  expect trails(map) == [(carried, middles(puzzle.key, length)), (walked, middles(puzzle.walk, 1))]
  for panel in panels {
    expect trails(panel).map(trail => trail.1) == [middles(steps_in(panel, puzzle), length)]
  }

  tint = legend_for(page, "No shortest walk comes in here, but").get("fill")
  for picture in [map] + panels {
    tinted = puzzle.plan.rooms.filter(room => floor_of(picture, room).get("fill") == tint)
    expect tinted == puzzle.side_rooms
  }
}

test "the summary has the key's moves and swings, and its first turn in each side room" {
  set_time_limit(120s)
  Sample { entry, pictures, .. } = sample()
  puzzle = entry.puzzle
  lines = pictures[0].marks.map(mark => mark.text)
  swings = puzzle.key.count(step => step.from.axis != step.to.axis)
  expect lines.has(
    "The fewest moves: {puzzle.key.size}, with {swings.with_noun("swing", "swings")}."
  )

  var seen = Set<Room>(), turns = List<Text>()
  for at, step in puzzle.key {
    room = side_room_of(step, puzzle) else continue
    if not seen.has(room) { turns.push("the {entry.named[room]}, at move {at + 1}") }
    seen.add(room)
  }

  expect turns.size == puzzle.side_rooms.size
  expect lines.filter(line => line.contains(", at move ")) == turns
}

test "a panel's heading has its first and last numbers, and every side room that it turns in" {
  set_time_limit(120s)
  (level, seed) = each(samples.printed + samples.many)
  Sample { entry, pictures, panels, .. } = sample_of(level, seed)
  puzzle = entry.puzzle
  for at, panel in panels {
    frame = patch(pictures[at + 2].frame)
    above = Patch { ..frame, top: frame.top - (frame.bottom - frame.top) / 10, bottom: frame.top }
    heading = pictures[0].marks.filter(mark => mark.tag == "text" and above.holds(around(mark)))
    drawn = drawn_numbers(panel)
    rooms = steps_in(panel, puzzle).filter_map(step => side_room_of(step, puzzle))
    notes = rooms.map(room => "Turn in the {entry.named[room]}")
    expect heading.size == 2 and heading[0].text == "{drawn[0].0} to {drawn[drawn.size - 1].0}"
    expect notes.is_empty() == (heading[1].text == "")
    expect notes.all(note => note == heading[1].text)
  }
}

test "two turns in side rooms that are next to each other both get a heading" {
  page = draw(Entry(:easy, samples.close_turns))
  expect reading.each_between(page, ">Turn in the ", "<") == ["Aviary", "Cinema"]
}

test "the pictures fit on the page, clear of each other and of its words" {
  set_time_limit(120s)
  pictures = sample().pictures
  page = patch(pictures[0].frame)
  expect pictures[0].marks.all(mark => page.holds(around(mark)))

  words = pictures[0].marks.filter(mark => mark.tag == "text").map(mark => around(mark))
  frames = pictures[1..].map(picture => patch(picture.frame))
  for at, frame in frames {
    expect page.holds(frame) and not (frames[..at] + words).any(other => other.overlaps(frame))
  }
}

// A digit of the page's bold font is 0.71 of its size wide.
test "a number is no wider than its disc, even with three digits" {
  set_time_limit(120s)
  for panel in sample().panels {
    for pair in panel.marks.filter(mark => mark.get("class") == "position").chunks(2) {
      size = pair[1].length("font-size")
      expect 0.71 * size * F64(pair[1].text.size) <= 2.0 * pair[0].length("r")
    }
  }
}

test "the samples include a crowded key, and one with more than 99 moves" {
  set_time_limit(120s)
  expect samples.printed.has((:hard, 3156)) and samples.printed.has((:hard, 836099))
  expect stages.split(maker.make(:hard, 3156)).size == 19
  expect maker.make(:hard, 836099).key.size == 109
}

// In each sample, the dotted trail misses such a room, but another shortest walk enters it. Seed
// 124's has its walls, so the walk is all that keeps it from being a side room. Seed 6's lacks one.
test "a room that the ladder has to turn in isn't tinted or named if any shortest walk enters it" {
  (seed, is_walled): (u32, Bool) = each((124, true), (6, false))
  Sample { entry, pictures, map, .. } = sample_of(:easy, seed)
  puzzle = entry.puzzle
  rooms = puzzle.plan.rooms.filter(room => {
    puzzle.plan.route(room) is none and not puzzle.walk.any(step => room.has(step.to.x, step.to.y))
  })

  off_the_walks = child.turns_off_the_walks(in_squares(svg.read(sheet.draw(entry))[0]), map)
  [walked] = rooms.filter(room => not off_the_walks.has(room_patch(room)))
    else panic("the sample should have one such room")
  expect child.walls_around(map, room_patch(walked)).values().has(0) != is_walled
  expect reading.side_rooms(pictures)
    == rooms.filter(room => room != walked).map(room => room_patch(room))
  expect not pictures[0].marks.any(mark => mark.text.contains("the {entry.named[walked]}"))
}
