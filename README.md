# Carry the Ladder Through

Makes mazes for a long, rigid ladder. A child cuts out the paper ladder and steers it across a floor plan to the exit. It slides one square at a time, or swings a quarter turn about either end if there's room. A walker would stroll through, but the ladder has to back into side rooms to turn. The whole ladder needn't go in: a swing counts as in the room that holds its middle, even if its pivot is outside.

    stet build                                     # writes tmp/main
    tmp/main                                       # a random medium puzzle, in this folder
    tmp/main --level easy --seed 7 --out puzzles   # the same puzzle every time
    tmp/main --book 3,2,1                          # a book of six, with hints and keys
    tmp/main --book 3,2,1 --two-sided              # a book to print on both sides of the paper

Without `--book`, each run saves two SVG pages, which fit on A4 or US Letter. Open them in a browser to print them.

- `ladder-easy-7-plan.svg` has the floor plan, the rules, and ladders to cut out at the plan's scale.
- `ladder-easy-7-key.svg` has a map of the route, and then the route in stages, with every position numbered and the area of every swing shaded.

A single key is always one page, so a hard one's numbers can be under 6 points. `--book 0,0,1` with the same seed gives the same puzzle with larger ones. The 9 points promised below are for books only.

| Level | House | Ladder | Side rooms needed | Moves | Time to make |
|-|-|-|-|-|-|
| easy | 10 by 10 | 3 squares | at least 1 | at least 22 | a moment |
| medium | 14 by 14 | 4 squares | at least 2 | at least 40 | under a second |
| hard | 18 by 18 | 4 squares | at least 3 | at least 64 | about a second, and sometimes several |

It exits with 2 for a wrong option, and with 1 if it can't save. Pages of the same level and seed are replaced.

## Books
`--book 3,2,1` makes a book of 3 easy, 2 medium and 1 hard puzzle. It takes three whole numbers that total 1 to 30, and can't be used with `--level`. `--seed` and `--out` work as above.

    $ tmp/main --book 0,0,1 --seed 57
    1. hard, seed 57, 100 moves, key on page 4
    Saved ladder-book-0-0-1-seed-57.html (6 pages).

The book is one HTML file, which replaces any of the same name. Open it in a browser, and print it on A4 or US Letter. **Print a book on one side only, unless its name ends in `-two-sided.html`,** since the ladders get cut out of its plans. It has, in order:

1. **Plans,** one to a page. Each gives the pages of its two hints and its key.
2. **First hints,** all on one page. Each names the side rooms to turn in, in order.
3. **Second hints,** four to a page. Each shows a lettered stop for each side room: the key's first swing there, with the moves from START and the moves to go.
4. **Keys,** with six panels on the first page and nine on each further one, so the numbers are large enough to read.

Each level takes the book's seed and those that follow, with 0 after 4294967295. A puzzle is the same one that its level and seed give alone, and a book takes about as long as its puzzles would. They go from easy to hard, and within a level from the fewest moves to the most.

### On both sides of the paper
`--two-sided` moves a book's ladders to a sheet of their own, so `--book 30,0,0 --seed 0` takes 39 sheets in place of 75. Without `--book`, it exits with 2.

    $ tmp/main --book 1,0,1 --seed 13 --two-sided
    1. easy, seed 13, 25 moves, key on page 5
    2. hard, seed 13, 81 moves, key on page 6
    Ladders for puzzle 1 are on page 9.
    Ladders for puzzle 2 are on page 9.
    Saved ladder-book-1-0-1-seed-13-two-sided.html (9 pages).

Each plan gives the page of its ladder. That's the last one, **Ladders to Cut Out**, which has a dashed box of six ladders for each level in the book, headed by the puzzles that they fit. Each ladder carries that heading too, such as "Puzzles 1 to 3", so it can be matched to its plans once it's cut out. Medium and hard ladders are both 4 squares long, but a hard plan's squares are smaller, so one can't stand in for the other.

The last page's number is odd, so its back is empty. If that takes a blank page before it, print that one too. Every other page has the same number as in the one-sided book.

## What's proved
The ladder and the key:
- A move is a slide of one square or a quarter turn about either end. The rules below count no other way of moving. (`moves_are_slides_and_turns` in src/ladder.stet)
- A move is allowed just if no part of the ladder would touch a wall or a pillar, even partway through a swing. This counts the ladder's width and the walls' thickness. (`has_room_just_if_it_fits`, in the same file)
- The key gets one end of the ladder from START to the mat without touching a wall or a pillar. No way out has fewer moves. (`key_can_be_followed` and `key_cannot_be_beaten` in src/puzzle.stet)

Side rooms, which are the ones that the key tints and the hints name:
- Every puzzle has a side room, and there's no way out without a swing in each one. A swing is in the room that holds the middle of the square that it sweeps. (`key_cannot_be_beaten`, the claims on `Puzzle`, and `turns_in` and `turning_enters` in src/search.stet)
- Any other room that the key swings in is entered by a shortest walk from some square of START. A swing whose middle is on the line between two rooms is in neither, so this says nothing of it, and NOTES.md has a question about that. (`is_detour`, in the claims on `Puzzle`)
- The key's first move isn't a swing in a side room. (the claims on `Puzzle`)
- No shortest walk to the mat enters a side room, from any square of START. The key's dotted trail is a shortest walk from START's left end. (`is_avoided` and `is_shortest_walk`, in the claims on `Puzzle`)
- A side room has at least one square's length of wall between it and each room that it opens onto. A pillar doesn't count. (`is_walled`, in the claims on `Puzzle`)

Books:
- A second hint has one stop for each side room, just after the key's first swing there, and in the key's order. A stop's moves from START and its moves to go are both the fewest possible, and add up to the key's count. Each room that the key swings in has a stop, unless a shortest walk enters it. (the claims on `of` in src/stops.stet)
- In a two-sided book, the page of ladders is last, and no other page is on its sheet. That the plans have nothing left to cut out is only tested. (the claims on `Book` and `add_ladders` in src/book.stet)
- Each puzzle has just one box of ladders, which is for its ladder's length and its house's size. Puzzles in a row that take the same ladder share a box. (the claims on `of` in src/boxes.stet)

All of this is proved of what the program works out, before it draws anything. **What's on the paper is only tested,** including the walls, the hints' words, the page numbers, the size of a ladder to cut out and the words on it, and that each page prints on one side of a sheet.

The proofs use the program's own measurements of the ladder, walls, pillars and rooms. They assume that a slide covers a rectangle and a swing a quarter disc, each with a border of half the ladder's width.

## What's checked on every run
- The ladder starts inside the house, and the mat is just outside the only gap in its outer walls. The proofs about the key rely on this, and the program panics if it's false.
- A puzzle has its level's least moves and side rooms. The maker tries houses until one does.

## What's only tested
- The pages show the puzzle that was searched. Tests work out where each shape of the SVG lands, and measure the walls, mat, start, cut-outs, ladders, numbers, sweeps, trails and tints. They also read the counts and the headings. They do this for 11 puzzles, including hard seed 3156, which has 19 panels, and hard seed 836099, which has 109 moves, and read the headings of 90 more. They don't render a page, and apart from the numbered positions and the rooms' names, they check where text is anchored and not how wide it is.
- For the same puzzles, a solver that's given only the saved pages can follow the key, and finds no shorter way.
- The rules about side rooms' walls and the shortest walks hold on paper too. For 99 puzzles, a test finds the rooms that the saved key tints and swings in, measures the tinted ones' walls on the child's page, and walks that page from each square of START. For three books, it does the same walks to check the first hint's words.
- No wall, pillar or START covers a room's name, by the letter widths of DejaVu Sans.
- The sizes are those in NOTES.md, and no move is a close call. This is compared with a ladder that's moved a little at a time, past one wall or pillar in each nearby place.
- With a side room full of pillars, the ladder is stuck, and the walk takes as many steps as before.
- Side rooms are dead ends, so the ladder has to come back out, and a walker can reach every free square.
- The maker finishes, and a seed gives the same puzzle each time.
- The pages are saved in the folder after `--out`, even if it's reached by a link.
- A single puzzle's output and pages are what earlier versions saved, byte for byte, for four puzzles. So are three one-sided books, and two two-sided ones up to their last page.
- A book has the right puzzles in the right order. Its plans, maps, summaries and panels are those of the single pages, for seven puzzles, including the two hard ones above.
- Every page number leads to the right page, every hint and key shows its own house, and the printed hints don't mislead. For four books, one of them two-sided, a solver that's given only the saved file follows each plan's page numbers, then searches to and from each stop, and follows the key.
- A two-sided book has the one-sided book's pages, except that each plan gives its ladder's page in place of the box. For five saved books, that page has six ladders that name each puzzle and just cover its START, and its sheet has no plan, hint or key. Three boxes fit on the page, with 5 mm around each ladder.
- Any box's heading is 7 points or more on any level's ladder, dark on white, inside the outline and clear of both dots. This goes by the letter widths of DejaVu Sans.
- A second hint draws the right swings and letters, for 102 puzzles. However two stops' ladders lie, each letter is clear of the other letter and ladder.
- In a book, first hints and positions under 100 are 9 points or more, longer numbers clear their discs' rims, and a page's headings and lines don't run into each other. This goes by the letter widths of DejaVu Sans. 30 first hints fit with up to eight side rooms each, and the most seen in a puzzle is five (hard seed 1208396417).
- Hard seed 836099's single key has numbers under 6 points, and its book has larger ones.
- Chromium prints one side for each page of a book of 30, with or without `--two-sided`, on A4 and on US Letter. That's to a PDF, and no printer or other browser is tried. slow/largest.sh, which the gate doesn't run, does the same for 30 hard puzzles.

## The code
| In src/ | What it has |
|-|-|
| floor, ladder | Walls and pillars, and whether a move has room |
| search | The fewest moves, for a ladder or a walker |
| puzzle | The rule for keeping a plan |
| house, maker | Rooms and doorways, and then the walls and pillars that force the turns |
| drawing, sheet, stages, key | The plan and the key |
| stops | The key's first swing in each side room |
| lineup, hints, boxes, book | A book's puzzles, its pages of hints, its boxes of ladders, and the order and numbers of its pages |
| proofs/ | Lemmas |
| svg.tests, reading.tests, child.tests | For tests: where a page's shapes land, what they should measure, and a solver and a walker that see only the page |
