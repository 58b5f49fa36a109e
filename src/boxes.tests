import codec
import ./maker { Level }
import ./reading { Patch, around, dashed_boxes, hundredths, marks_in, patch, text_patch, with_text }
import ./svg { Mark, Picture }

// So many easy, medium and hard puzzles. A level's seed makes no difference to its ladder.
fn entries_of(counts: [Int]) -> List<Entry> {
  Level.all.flat_map(level => {
    count = counts[Int(level)]
    if count == 0 { List<Entry>() } else { List.filled(count, Entry(level, 13)) }
  })
}

fn page_of(entries: [Entry]) -> Picture { svg.read(drawing.page("", draw(entries)))[0] }

test "each level that a book has gets a box, which is headed by its puzzles" {
  set_time_limit(120s)
  (counts, headings): (List<Int>, List<Text>) = each(
    ([1, 0, 0], ["Puzzle 1"]),
    ([30, 0, 0], ["Puzzles 1 to 30"]),
    ([0, 2, 0], ["Puzzles 1 to 2"]),
    ([3, 1, 0], ["Puzzles 1 to 3", "Puzzle 4"]),
    ([1, 0, 2], ["Puzzle 1", "Puzzles 2 to 3"]),
    ([0, 1, 1], ["Puzzle 1", "Puzzle 2"]),
    ([10, 10, 10], ["Puzzles 1 to 10", "Puzzles 11 to 20", "Puzzles 21 to 30"]),
  )
  page = page_of(entries_of(counts))
  texts = dashed_boxes(page).flat_map(box => marks_in(page, box).filter(mark => mark.tag == "text"))

  // Each heading is over its box, and on each of its six ladders.
  expect texts.map(mark => mark.text) == headings.flat_map(heading => List.filled(7, heading))
}

// How each ladder in a box looks under any plate, wherever it lies. A ladder's marks are its body,
// holes and dots.
fn looks(marks: [Mark]) -> List<List<(Text, Text, List<(Int, Int)>)>> {
  marks.filter(mark => mark.tag != "text" and mark.get("fill") != "white").chunks(4).map(ladder => {
    corner = ladder[0].lines[0][0]
    ladder.map(mark => {
      spots = mark.lines.flat_map(line => line)
      outline =
        spots.map(at => reading.rounded(svg.Spot { x: at.x - corner.x, y: at.y - corner.y }))
      (mark.get("fill"), mark.get("stroke"), outline)
    })
  })
}

test "a box has six ladders, of just the size and look of those on its puzzle's single page" {
  set_time_limit(120s)
  entries = entries_of([1, 1, 1])
  page = page_of(entries)
  expect dashed_boxes(page).size == 3
  for at, box in dashed_boxes(page) {
    single = svg.read(sheet.draw(entries[at]))[0]
    ladder = looks(marks_in(single, dashed_boxes(single)[0]))[0]
    expect looks(marks_in(page, box)) == List.filled(6, ladder)
  }
}

test "three boxes fit on the page, and scissors have 5 mm around each box and each ladder" {
  set_time_limit(120s)
  page = page_of(entries_of([10, 10, 10]))
  room = 5 * 4 * 100
  boxes = dashed_boxes(page)
  title = text_patch(with_text(page, "Ladders to Cut Out"))
  for at, box in boxes {
    expect patch(page.frame).holds(box.grown(room))
    expect not (boxes[..at] + [title]).any(other => other.overlaps(box.grown(room)))

    inside = Picture { ..page, marks: marks_in(page, box) }
    ladders = reading.ladders(inside).map(ladder => around(ladder))
    texts = inside.marks.filter(mark => mark.tag == "text").map(mark => text_patch(mark))
    [heading] = texts.filter(text => not ladders.any(ladder => ladder.holds(text)))
      else panic("expected one heading")
    expect ladders.size == 6 and box.holds(heading)
    for index, ladder in ladders {
      expect box.holds(ladder.grown(room))
      expect not (ladders[..index] + [heading]).any(other => other.overlaps(ladder.grown(room)))
    }
  }
}

// How light a color such as "#f6b73c" is in black and white, from 0 to 255.
fn gray(color: Str) -> Int {
  if color == "white" { return 255 }
  [red, green, blue] = codec.from_hex(color[1..]) else panic("expected a color")
  (30 * Int(red) + 59 * Int(green) + 11 * Int(blue)) / 100
}

// A mark's shape, with its border. Half of that is outside, and half inside.
fn inked(mark: Mark) -> Patch {
  around(mark).grown(hundredths(mark.length("stroke-width") / 2.0))
}

fn filled(mark: Mark) -> Patch {
  around(mark).grown(-hundredths(mark.length("stroke-width") / 2.0))
}

test "any heading can be read on any level's ladder, inside its outline and clear of its dots" {
  set_time_limit(120s)
  ladder = ladder_for(Entry(each(Level.all), 13).puzzle.plan)
  for last in 0..30 {
    for first in 0..=last {
      box = LadderBox { ladder, first, last }
      page = svg.read(drawing.page("", box.draw()))[0]
      expect reading.ladders(page).size == 6
      for body in reading.ladders(page) {
        expect reading.words_on(page, body) == [box.heading()]
        marks = marks_in(page, around(body))
        [.., ground, words] = marks else panic("it has too few marks")

        // The words are drawn last, in dark ink on a plain, light ground.
        expect words.text == box.heading() and reading.points(words) >= 7.0
        expect ground.tag == "rect" and filled(ground).holds(text_patch(words))
        expect gray(words.get("fill")) < 64 and gray(ground.get("fill")) > 240
        expect words.get("stroke") == ""
        expect [ground, words].all(mark => mark.get("opacity") + mark.get("fill-opacity") == "")

        // That's between the dots, where the ladder's sides are straight.
        [left, right] =
          marks.filter(mark => mark.get("fill") == "#d1342f") else panic("expected two red dots")
        expect filled(body).holds(inked(ground))
        expect inked(left).right < inked(ground).left and inked(ground).right < inked(right).left
      }
    }
  }
}
