import ./maker
import ./reading { around, book_pages, hundredths, in_squares, patch, points, with_text, words }
import ./samples
import ./svg { Mark, Picture, Spot }

// A book, and each of its pages as read back.
data Sample { entries: List<Entry>, html: Text, pages: List<List<Picture>> }

fn sample_of(entries: List<Entry>, is_two_sided: Bool = false) -> Sample {
  html = Book(entries, is_two_sided).draw()
  Sample { entries, html, pages: book_pages(html) }
}

// The hard puzzles have 19 panels and 109 moves.
fn sample() -> Sample {
  easy = [2, 1, samples.close_turns].map(seed => Entry(:easy, seed))
  sample_of(easy + [Entry(:medium, 0), Entry(:medium, 1), Entry(:hard, 3156), Entry(:hard, 836099)])
}

// The pages that say that they're this puzzle's key, in order.
fn Sample.key_pages(self, at: Int) -> List<List<Picture>> {
  @pages.filter(page => {
    words(page).has("Puzzle {at + 1}") and words(page).any(text => text.starts_with("The Key"))
  })
}

test "every page is SVG at a single page's size, and shows its number" {
  set_time_limit(120s)
  Sample { entries, html, pages } = sample()
  expect pages.size == Book(entries).page_count()
  expect html.count(`width="190mm" height="254mm" viewBox="0 0 760 1016"`) == pages.size
  for at, page in pages {
    expect patch(page[0].frame).holds(around(with_text(page[0], "Page {at + 1}")))
  }
}

test "the plans come first, and each is the single page with its puzzle's and pages' numbers added" {
  set_time_limit(120s)
  Sample { entries, pages, .. } = sample()
  for at, entry in entries {
    single = svg.read(sheet.draw(entry))[0].marks
    expect pages[at].size == 1 and pages[at][0].marks[..single.size] == single
    [title, references, foot] = words(pages[at])[single.size..] else panic("expected three lines")
    expect title == "Puzzle {at + 1}" and foot == "Page {at + 1}"
    expect references.starts_with("First hint: page 8. Second hint: page {9 + at / 4}. Key: page ")
  }
}

test "each first hint names the rooms that its puzzle's key lists, in the same order" {
  set_time_limit(120s)
  book = sample()
  hints = words(book.pages[book.entries.size]).join(" ").split_text("Puzzle ").list()
  expect hints[0].contains("First Hints") and hints.size == book.entries.size + 1
  for at, hint in hints[1..] {
    turns = words(book.key_pages(at)[0]).filter(text => text.contains(", at move "))
    rooms = turns.map(turn => "{turn.cut(',').0}")
    expect hint.cut('.').0 == "{at + 1} Turn in {rooms.join(", then ")}"
  }
}

fn thousandths(spot: Spot) -> (Int, Int) { (hundredths(10.0 * spot.x), hundredths(10.0 * spot.y)) }

// What a picture shows, whatever its size and place on the page.
fn shapes(picture: Picture) -> List<(Text, Text, Text, List<(Int, Int)>)> {
  marks = in_squares(picture).marks.filter(mark => mark.text.to_int() is none)
  marks.map(
    mark => (
      mark.tag,
      mark.text,
      mark.get("fill"),
      mark.lines.flat_map(line => line.map(spot => thousandths(spot))),
    )
  )
}

fn positions(picture: Picture) -> List<Mark> {
  picture.marks.filter(mark => mark.get("class") == "position")
}

fn headings(page: [Picture]) -> List<Text> {
  words(page).filter(text => text.starts_with("Turn in") or text.cut(' ').0.to_int() is not none)
}

test "a key has the single key's map, summary and panels, six on its first page and then nine" {
  set_time_limit(120s)
  book = sample()
  for at, entry in book.entries {
    (single, pages) = (svg.read(key.draw(entry)), book.key_pages(at))
    panels = single.size - 2
    expect pages[0].size - 2 == min(panels, 6)
    for part in 1..pages.size {
      expect 0 < pages[part].size - 1 == min(panels - 6 - 9 * (part - 1), 9)
    }

    expect single[0].marks
      .filter(mark => mark.middle().y < 390.0)
      .all(mark => pages[0][0].marks.has(mark))
    expect pages.flat_map(page => headings(page)) == headings(single)

    pictures = pages.flat_map(page => page[1..])
    expect pictures.size == single.size - 1
    for index, picture in pictures {
      alone = single[index + 1]
      expect shapes(picture) == shapes(alone)
      expect patch(in_squares(picture).frame) == patch(in_squares(alone).frame)
      expect positions(picture).map(mark => mark.text) == positions(alone).map(mark => mark.text)
    }
  }

  expect List.filled_by(7, at => book.key_pages(at).size) == [1, 2, 1, 1, 2, 3, 3]
}

// A digit of the page's bold font is 0.71 of its size wide, and 0.75 of it tall.
test "a position under 100 is 9 points or more, and a longer one is clear of its disc's rim" {
  set_time_limit(120s)
  pairs =
    sample().pages.flat_map(page => page.flat_map(picture => positions(picture))).chunks(2).list()
  expect pairs.any(pair => pair[1].text == "109")
  for pair in pairs {
    (disc, number) = (pair[0], pair[1])
    expect around(disc).holds(around(number))
    if number.text.size < 3 {
      expect points(number) >= 9.0
    } else {
      size = number.length("font-size")
      baseline = number.middle().y - disc.middle().y
      corner = (0.71 * size * 1.5).hypot(max(baseline, 0.75 * size - baseline))
      expect hundredths(number.middle().x - disc.middle().x) == 0
        and number.get("text-anchor") == "middle"
      expect corner < disc.length("r") - disc.length("stroke-width")
    }
  }
}

test "the pictures fit on their pages, clear of each other and of the words" {
  set_time_limit(120s)
  for page in sample().pages {
    paper = patch(page[0].frame)
    expect page[0].marks.all(mark => paper.holds(around(mark)))

    texts = page[0].marks.filter(mark => mark.tag == "text").map(mark => around(mark))
    frames = page[1..].map(picture => patch(picture.frame))
    for at, frame in frames {
      expect paper.holds(frame) and not (frames[..at] + texts).any(other => other.overlaps(frame))
    }
  }
}

test "in a full book with long seeds, no words run into each other or off the page" {
  set_time_limit(120s)
  entry = Entry(:medium, 4294967295)
  for page in sample_of(List.filled(30, entry), is_two_sided: each(false, true)).pages {
    texts = page[0].marks.filter(mark => mark.tag == "text" and mark.text != "")
    boxes = texts.map(text => reading.text_patch(text))
    for at, box in boxes {
      expect patch(page[0].frame).holds(box) and not boxes[..at].any(other => other.overlaps(box))
    }
  }
}

test "a two-sided book has the one-sided book's pages, and then a sheet of ladders" {
  // Easy seed 2 has a key of one page, and seed 1 of two.
  (seeds, one_sided_pages, ladders_page): (List<u32>, Int, Int) =
    each(([2], 4, 5), ([1], 5, 7), ([2, 2], 6, 7), ([2, 1], 7, 9), ([2, 2, 2, 2, 2], 13, 15))
  entries = seeds.map(seed => Entry(:easy, seed))
  (before, after) = (sample_of(entries).pages, sample_of(entries, is_two_sided: true).pages)
  expect before.size == one_sided_pages and after.size == ladders_page
  expect after[entries.size..before.size] == before[entries.size..]

  for page in after[before.size..after.size - 1] {
    // Its first mark is the white paper.
    expect page.size == 1
      and words(page) == ["", "This page is left blank.", "Page {ladders_page - 1}"]
  }

  last = words(after[after.size - 1])
  expect last[1] == "Ladders to Cut Out" and last.last() == "Page {ladders_page}"
}

test "a two-sided plan says where its ladder is, in place of the box, and is otherwise the same" {
  set_time_limit(120s)
  entries = maker.Level.all.map(level => Entry(level, 13))
  (before, after) = (sample_of(entries).pages, sample_of(entries, is_two_sided: true).pages)
  for at in 0..entries.size {
    (was, now) = (before[at][0], after[at][0])
    [box] = reading.dashed_boxes(was) else panic("expected one box")
    note = with_text(now, "Your ladder is on page {after.size}.")
    expect box.holds(reading.text_patch(note))
    expect now.marks.filter(mark => mark != note)
      == was.marks.filter(mark => not box.holds(around(mark)))
  }
}
