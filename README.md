# Carry the Ladder Through

Makes mazes for a long, rigid ladder. A child cuts out the paper ladder and steers it across a floor plan to the exit. It slides one square at a time, or swings a quarter turn about either end if there's room. A walker would stroll through, but the ladder has to back into side rooms to turn.

    stet build                                     # writes tmp/main
    tmp/main                                       # a random medium puzzle, in this folder
    tmp/main --level easy --seed 7 --out puzzles   # the same puzzle every time

Each run saves two SVG pages, which fit on A4 or US Letter. Open them in a browser to print them.

- `ladder-easy-7-plan.svg` has the floor plan, the rules, and ladders to cut out at the plan's scale.
- `ladder-easy-7-key.svg` has a map of the route, and then the route in stages, with every position numbered and the area of every swing shaded.

| Level | House | Ladder | Side rooms needed | Moves | Time to make |
|-|-|-|-|-|-|
| easy | 10 by 10 | 3 squares | at least 1 | at least 22 | a moment |
| medium | 14 by 14 | 4 squares | at least 2 | at least 40 | under a second |
| hard | 18 by 18 | 4 squares | at least 3 | at least 64 | about a second, and sometimes several |

It exits with 2 for a wrong option, and with 1 if it can't save. Pages of the same level and seed are replaced.

## What's proved
- The moves are a slide of one square and a quarter turn about either end, and no others. (`moves_are_slides_and_turns` in src/ladder.stet)
- In an allowed move, no point of the ladder touches a wall or a pillar, even partway through a swing. A move is refused only if some point would. This counts the ladder's width and the walls' thickness. (`never_touches` and `has_room_just_if_it_fits`, in the same file)
- The key takes the ladder from the start until one end is on the mat, without touching the house. No other way of doing that has fewer moves, whichever end gets there and however the ladder then lies. (`key_can_be_followed` and `key_cannot_be_beaten` in src/puzzle.stet)
- Every puzzle has a side room, and every way out has a swing whose middle is inside each one. (`key_cannot_be_beaten`, the claims on `Puzzle`, and `turns_in` and `turning_enters` in src/search.stet)
- Whichever square of START a walker sets out from, no shortest walk from there to the mat enters a side room, however many tie. The key's own walk is a shortest one from the left end. (`is_avoided` and `is_shortest_walk`, in the claims on `Puzzle`)
- A side room has at least one square's length of wall between it and each room that it opens onto. A pillar doesn't count. (`is_walled`, in the claims on `Puzzle`)

The proofs stop at the puzzle in memory, and say nothing of the pages. They take the sizes of the ladder, walls and pillars, and where each room is, from the code. They also take as given that a slide covers a rectangle and a swing a quarter disc, each grown by half the ladder's width.

## What's checked on every run
- The ladder starts inside the house, and the mat is just outside the only gap in its outer walls. The proofs about the key rely on this, and the program panics if it's false.
- A puzzle has its level's least moves and side rooms. The maker tries houses until one does.

## What's only tested
- The pages show the puzzle that was searched. Tests work out where each shape of the SVG lands, and measure the walls, mat, start, cut-outs, ladders, numbers, sweeps, trails and tints. They also read the counts and the headings. They do this for 11 puzzles, including hard seed 3156, which has 19 panels, and hard seed 2043, which has 104 moves, and read the headings of 90 more. They don't render a page, and apart from the numbered positions and the rooms' names, they check where text is anchored and not how wide it is.
- For the same puzzles, a solver that's given only the saved pages can follow the key, and finds no shorter way.
- The two rules about side rooms hold on paper too. For 96 puzzles, a test finds the rooms that the saved key tints, measures their walls on the child's page, and walks that page from each square of START.
- No wall, pillar or START covers a room's name, by the letter widths of DejaVu Sans.
- The sizes are those in NOTES.md, and no move is a close call. This is compared with a ladder that's moved a little at a time, past one wall or pillar in each nearby place.
- With a side room full of pillars, the ladder is stuck, and the walk takes as many steps as before.
- Side rooms are dead ends, so the ladder has to come back out, and a walker can reach every free square.
- The maker finishes, and a seed gives the same puzzle each time.
- The pages are saved in the folder after `--out`, even if it's reached by a link.

## The code
| In src/ | What it has |
|-|-|
| floor, ladder | Walls and pillars, and whether a move has room |
| search | The fewest moves, for a ladder or a walker |
| puzzle | The rule for keeping a plan |
| house, maker | Rooms and doorways, and then the walls and pillars that force the turns |
| drawing, sheet, stages, key | The two pages |
| proofs/ | Lemmas |
| svg.tests, reading.tests, child.tests | For tests: where a page's shapes land, what they should measure, and a solver and a walker that see only the page |
