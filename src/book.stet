// Many puzzles in one file to print.
import markup
import ./boxes
import ./drawing { margin, page_width }
import ./entry { Entry }
import ./hints { second_hints_on_a_page }
import ./key
import ./sheet

// Puzzles are counted from 0 here, and from 1 on paper.
type Page =
  | plan(puzzle: Size)
  | first_hints
  | second_hints(part: Size)
  | key(puzzle: Size, part: Size)
  | blank
  | ladders

pub type Book { entries: List<Entry>, pages: List<Page>, is_two_sided: Bool }
  claim @is_two_sided == @pages.has(:ladders)
  // Scissors go through both sides of a sheet, so no other page may be on the ladders' sheet.
  claim every cut in 0..@pages.size {
    every other in 0..@pages.size {
      if @pages[cut] == :ladders and other / 2 == cut / 2 { other == cut }
    }
  }

pub fn Book.new(take entries: List<Entry>, is_two_sided: Bool = false) -> Book {
  var pages = List.filled_by(entries.size, at => Page.plan(at))
  pages.push(:first_hints)
  for part in 0..entries.size.ceil_div(second_hints_on_a_page) { pages.push(:second_hints(part)) }
  for at, entry in entries {
    for part in 0..key.paginate(entry.puzzle).size { pages.push(:key(at, part)) }
  }

  if is_two_sided { add_ladders(edit pages) }
  Book { entries, pages, is_two_sided }
}

// They go on the front of a new sheet, whose back is empty.
fn add_ladders(edit pages: List<Page>) {
  claim pages.size % 2 == 1
  claim pages == old pages + [:ladders] or pages == old pages + [:blank, :ladders]

  if pages.size % 2 == 1 { pages.push(:blank) }
  pages.push(:ladders)
}

pub fn Book.page_count(self) -> Size { @pages.size }

// Every page number that's printed comes from here, so it can't disagree with the pages' order.
fn Book.number_of(self, page: Page) -> Int {
  claim 1 <= result <= @pages.size and @pages[result - 1] == page

  (@pages.find(page) else panic("the book has no such page")) + 1
}

fn Book.ladders_page(self) -> Int? {
  if @is_two_sided { @number_of(:ladders) } else { none }
}

// A line for each puzzle and each box of ladders, for whoever prints the book.
pub fn Book.contents(self) -> List<Text> {
  var lines = List.filled_by(@entries.size, at => {
    Entry { level, seed, puzzle, .. } = @entries[at]
    page = @number_of(:key(at, 0))
    "{at + 1}. {level.name}, seed {seed}, {puzzle.key.size} moves, key on page {page}"
  })

  if @ladders_page() is some(page) {
    for box in boxes.of(@entries) {
      lines.push("Ladders for {box.heading().lower_ascii()} are on page {page}.")
    }
  }

  lines
}

// The margins leave a little more than a page's size, on A4 and on US Letter.
const style: Html = """
  <style>
  @page \{ size: portrait; margin: 10mm 9mm }
  body \{ margin: 0 }
  body > svg \{ display: block; margin: 0 auto; break-inside: avoid }
  body > svg + svg \{ break-before: page }
  @media screen \{ body \{ background: #d8d5e0 } body > svg \{ margin: 5mm auto } }
  </style>
  """

pub fn Book.draw(self) -> Text {
  pages = @pages.map(page => @draw_page(page))
  html: Html = """
    <!doctype html>
    <html lang="en">
    <head>
    <meta charset="utf-8">
    <title>Carry the Ladder Through: a puzzle book</title>
    {style}
    </head>
    <body>
    {pages}</body>
    </html>

    """
  html.into_text()
}

const left_blank: Html =
  `<text x="380" y="508" font-size="15" text-anchor="middle">This page is left blank.</text>`

fn Book.draw_page(self, page: Page) -> Html {
  number = @number_of(page)
  content = match page {
    :plan(at) => @plan(at)
    :first_hints => hints.first(@entries)
    :second_hints(part) => hints.second(@entries, part)
    :key(at, part) => @key(at, part)
    :blank => left_blank
    :ladders => boxes.draw(@entries)
  }

  drawing.page_element(
    "Page {number}",
    """
      {content}
      <text x="{margin}" y="1008" font-size="13" font-weight="bold">Page {number}</text>
      """,
  )
}

fn Book.plan(self, at: Size) -> Html {
  first_hint = @number_of(:first_hints)
  second_hint = @number_of(:second_hints(at / second_hints_on_a_page))
  answer = @number_of(:key(at, 0))
  """
    {sheet.content(@entries[at], @ladders_page())}
    <text x="{margin}" y="42" font-size="18" font-weight="bold">Puzzle {at + 1}</text>
    <text x="340" y="1008" font-size="13" text-anchor="middle">First hint: page {first_hint}. Second hint: page {second_hint}. Key: page {answer}.</text>
    """
}

fn Book.key(self, at: Size, part: Size) -> Html {
  entry = @entries[at]
  """
    {key.book_page(entry, part, @number_of(:key(at, part)))}
    <text x="{page_width - margin}" y="44" font-size="22" font-weight="bold" text-anchor="end">Puzzle {at + 1}</text>
    {drawing.caption(entry.caption())}
    """
}
