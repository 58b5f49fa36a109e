import ./lineup { Counts }
import ./reading { book_pages, with_text }
import ./svg { Picture }

// A book, and each of its pages as read back.
data Sample { entries: List<Entry>, html: Text, pages: List<List<Picture>> }

fn sample_of(entries: List<Entry>) -> Sample {
  html = Book(entries).draw()
  Sample { entries, html, pages: book_pages(html) }
}

fn sample() -> Sample {
  sample_of(lineup.choose(Counts { easy: 3, medium: 2, hard: 0 }, 0))
}

test "every page is SVG at a single page's size, and shows its number" {
  Sample { entries, html, pages } = sample()
  expect pages.size == Book(entries).page_count()
  expect html.count(`width="190mm" height="254mm" viewBox="0 0 760 1016"`) == pages.size
  for at, page in pages {
    expect reading.patch(page[0].frame).holds(reading.around(with_text(page[0], "Page {at + 1}")))
  }
}

test "the plans come first, and each is the single page with its puzzle's number added" {
  Sample { entries, pages, .. } = sample()
  for at, entry in entries {
    single = svg.read(sheet.draw(entry.puzzle, entry.named, entry.caption()))[0].marks
    expect pages[at].size == 1 and pages[at][0].marks[..single.size] == single
    expect pages[at][0].marks[single.size..].map(mark => mark.text)
      == ["Puzzle {at + 1}", "Page {at + 1}"]
  }
}
