# Carry the Ladder Through

This program makes mazes for children to solve on paper. A child cuts out a paper ladder, and steers it across a floor plan from START until either end is on the mat outside the exit. The ladder slides one square at a time, forward, back or sideways, or swings a quarter turn about either end. It may never touch a wall or a pillar.

A walker would stroll through the house, but the ladder has to go out of its way to turn. A **side room** is a room in a dead end that the ladder has to turn in, that no shortest walk to the exit enters, and that has some wall between it and each room that it opens onto. Every puzzle has at least one. The whole ladder needn't go in to turn there.

## Making a puzzle
Build the program with `stet build`, which writes tmp/main. Then run it:

    $ tmp/main --level easy --seed 7 --out puzzles
    Saved ladder-easy-7-plan.svg and ladder-easy-7-key.svg (28 moves).

That saves two pages in the folder `puzzles`, and replaces any of the same names. Open them in a browser, and print them on A4 or US Letter.

- The **plan** is for the child. It has the floor plan, the rules, and ladders to cut out at the plan's scale.
- The **key** is the answer, in the fewest moves. It has a map of the route with the side rooms tinted, and then the route in panels, with every position numbered and the area of every swing shaded.

The same level and seed always give the same puzzle. A seed is a whole number from 0 to 4294967295. If you leave the options out, the program makes a medium puzzle from a random seed, and saves it in the current folder.

| Level | House | Ladder | Side rooms | Moves | Time to make |
|-|-|-|-|-|-|
| easy | 10 by 10 | 3 squares | at least 1 | at least 22 | a moment |
| medium | 14 by 14 | 4 squares | at least 2 | at least 40 | under a second |
| hard | 18 by 18 | 4 squares | at least 3 | at least 64 | about a second, and sometimes several |

A single key is always one page, so a hard one's numbers can be under 6 points. For larger ones, make a book of that puzzle, with `--book 0,0,1` and the same seed.

## Making a book
`--book 3,2,1` makes a book of 3 easy, 2 medium and 1 hard puzzle. It takes three whole numbers that total 1 to 30, and can't be used with `--level`. `--seed` and `--out` work as above.

    $ tmp/main --book 1,0,1 --seed 13
    1. easy, seed 13, 25 moves, key on page 5
    2. hard, seed 13, 81 moves, key on page 6
    Saved ladder-book-1-0-1-seed-13.html (7 pages).

The book is one HTML file, which replaces any of the same name. Open it in a browser to print it. **Print a book on one side only, unless its name ends in `-two-sided.html`,** since the ladders get cut out of its plans.

The plans come first, one to a page, and each gives the pages of its two hints and its key. The hints follow, and then the keys. A key has six panels on its first page and nine on each further one, so the numbers of positions under 100 print at 9 points or more.

Each level takes the book's seed and those that follow, with 0 after 4294967295. A puzzle is the same one that its level and seed give alone, and a book takes about as long as its puzzles would. They go from easy to hard, and within a level from the fewest moves to the most.

### Hints
A **first hint** names the side rooms to turn in, in order. The first hints are all on one page, at 9 points or more.

A **second hint** shows a lettered stop for each side room, which is where the ladder lies after the key's first swing there. It gives each stop's moves from START and its moves to go. There are four second hints to a page.

The hints have a limit. A swing whose middle is on the line between two rooms is in neither, so no hint names it. In about 1 hard puzzle in 400, such as seed 376, the hints leave out a needed turn of this kind. The key shows it.

### Printing on both sides
`--two-sided` moves a book's ladders to a sheet of their own, so the book takes about half as much paper. It can only be used with `--book`.

    $ tmp/main --book 1,0,1 --seed 13 --two-sided
    1. easy, seed 13, 25 moves, key on page 5
    2. hard, seed 13, 81 moves, key on page 6
    Ladders for puzzle 1 are on page 9.
    Ladders for puzzle 2 are on page 9.
    Saved ladder-book-1-0-1-seed-13-two-sided.html (9 pages).

Each plan gives the page of its ladder. That's the last one, **Ladders to Cut Out**, which has a dashed box of six ladders for each level in the book. Each box and each ladder says which puzzles it fits, as in "Puzzles 1 to 3". Medium and hard ladders are both 4 squares long, but a hard plan's squares are smaller, so one can't stand in for the other.

The last page's number is odd, so its back is empty. If that takes a blank page before it, print that one too. Every other page has the same number as in the one-sided book.

## Exit codes
| Code | What it means |
|-|-|
| 0 | Everything was saved, or `--help` was printed. |
| 1 | A file couldn't be saved, or its folder couldn't be made. |
| 2 | An option was wrong, so nothing was saved. |
| 101 | Standard output couldn't be written, though the files were saved. A bug that stops the program gives this code too. |
| 102 | Memory ran out. |
| 141 | Standard output was a pipe that its reader had closed, as `head` does. |

## What's proved
The compiler proves these rules for every puzzle. Their claims are in the files named, in src/.

- A move is a slide of one square or a quarter turn about either end. It's allowed just if no part of the ladder would touch a wall or a pillar, even partway through a swing. (ladder.stet)
- The key gets an end of the ladder from START to the mat by such moves, and no way out has fewer. (puzzle.stet)
- Every puzzle has a side room, and there's no way out without turning in each one. No shortest walk from any square of START enters a side room, and some wall stands between it and each room that it opens onto. (puzzle.stet)
- The key never turns in a side room at its first move, and a shortest walk enters any other room that it turns in. This says nothing of a swing whose middle is on the line between two rooms. (puzzle.stet)
- The walk that goes on the key's map is a shortest one from the left end of START. (puzzle.stet)
- Each side room has one stop, just after the key's first swing there, and the stops are in the key's order. A stop's moves from START and its moves to go are both the fewest possible, and add up to the key's count. (stops.stet)
- In a two-sided book, the page of ladders is last, and has its sheet to itself. Each puzzle has just one box of ladders, which is for its ladder's length and its house's size. (book.stet and boxes.stet)

The proofs are about what the program works out, before it draws anything. They use its own measurements, and assume that a slide covers a rectangle and a swing a quarter disc, each with a border of half the ladder's width.

Two more rules are checked on every run. The program stops unless the ladder starts inside the house and the mat is just outside its only exit. It also tries houses until a puzzle has its level's least moves and side rooms.

## What's only tested
**Everything on the paper is only tested,** on sample puzzles and books, and so is the command itself.

- The pages show the house, the ladders and the route that were searched. A solver that sees only the saved pages can follow the key, finds no shorter way, and finds that the side rooms have walls and are off the shortest walks.
- A book has the right puzzles in the right order. Its page numbers lead to the right pages, and its hints show the right rooms, stops and counts.
- A two-sided book's plans have nothing to cut out. Each of its ladders names its puzzles, and just covers their START.
- Words and numbers have the sizes promised, no wall or pillar covers a room's name, and a book's lines don't run into each other. The tests go by the letter widths of DejaVu Sans.
- Chromium prints each page of a book on one side of A4 or US Letter. That's to a PDF, and no printer or other browser is tried.
- The ladder, walls and pillars have the sizes in NOTES.md, and no move is a close call.
- Side rooms are in dead ends, and a walker can reach every free square.
- The program finishes, and a seed gives the same files each time, byte for byte.
- Wrong options are refused, the files go in the folder after `--out`, and a save that fails is reported.

## The code
`stet prove` checks the proofs, and `stet test --scripts` runs the tests. slow/largest.sh, which is run by hand, prints the largest book.

| In src/ | What it has |
|-|-|
| main | The options, and saving |
| floor, ladder | Walls and pillars, and whether a move has room |
| search | The fewest moves, for a ladder or a walker |
| puzzle | The rule for keeping a plan |
| house, maker | Rooms and doorways, and then the walls and pillars that force the turns |
| stops | The key's first swing in each side room |
| entry | A puzzle as it goes on paper, with its rooms' names and its caption |
| drawing | The shapes, colors and markup that pages share |
| sheet, stages, key | The plan and the key |
| lineup, hints, boxes, book | A book's puzzles, its pages of hints, its boxes of ladders, and the order and numbers of its pages |
| proofs/ | Lemmas |
| seeds.tests, saved_puzzles.tests, saved_books.tests | Tests of the whole command: what seeds give, and what a child finds in the saved files |
| saved.tests, samples.tests | For tests: saving a puzzle or a book, and the puzzles to try |
| svg.tests, reading.tests, child.tests | For tests: where a page's shapes land, what a page or a book says, and a solver and a walker that see only the page |
