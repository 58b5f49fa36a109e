# Carry the Ladder Through

Makes mazes for a long, rigid ladder. A child cuts out the paper ladder and steers it across a floor plan to the exit. It slides one square at a time, or swings a quarter turn about either end if there's room. A walker would stroll through, but the ladder has to back into side rooms to turn.

    stet build                                     # writes tmp/main
    tmp/main                                       # a random medium puzzle, in this folder
    tmp/main --level easy --seed 7 --out puzzles   # the same puzzle every time

Each run saves two SVG pages, which fit on A4 or US Letter. Open them in a browser to print them.

- `ladder-easy-7-plan.svg` has the floor plan, the rules, and ladders to cut out at the plan's scale.
- `ladder-easy-7-key.svg` has a map of the route, and then the route in stages, with every position numbered and the area of every swing shaded.

| Level | House | Ladder | Side rooms needed | Moves | Time to make |
|-|-|-|-|-|-|
| easy | 10 by 10 | 3 squares | at least 1 | at least 22 | a moment |
| medium | 14 by 14 | 4 squares | at least 2 | at least 40 | under a second |
| hard | 18 by 18 | 4 squares | at least 3 | at least 64 | about a second, and sometimes several |

It exits with 2 for a wrong option, and with 1 if it can't save. Pages of the same level and seed are replaced.

## What's proved
- In an allowed move, no point of the ladder touches a wall or a pillar, even partway through a swing. This counts the ladder's width and the walls' thickness. (`never_touches` in src/ladder.stet)
- The key leads from the start to the exit by allowed moves, and no series of allowed moves is shorter. (The claims on `Puzzle` in src/puzzle.stet)
- Every puzzle has a side room. Every way out by allowed moves turns in that room, and no shortest walk enters it, however many tie. (The same claims)

## What's only tested
- A move is allowed whenever a paper ladder would fit, and it's never a close call. This is compared with a ladder that's moved a little at a time, past one wall or pillar in each nearby place.
- The pages show the puzzle that was searched. Tests read the walls, scales, numbers and swept areas back from the SVG.
- The proof takes the code's word for which room a swing is in. So tests also fill each side room with pillars, and check that the ladder is then stuck while the walk takes as many steps as before.
- Side rooms are dead ends, so the ladder has to come back out, and a walker can reach every free square.
- The maker finishes. It tries houses until one is kept, and checks the level's least moves and side rooms on every run.

## The code
| In src/ | What it has |
|-|-|
| floor, ladder | Walls and pillars, and whether a move has room |
| search | The fewest moves, for a ladder or a walker |
| puzzle | The rule for keeping a plan |
| house, maker | Rooms and doorways, and then the walls and pillars that force the turns |
| drawing, sheet, stages, key | The two pages |
| proofs/ | Lemmas |
