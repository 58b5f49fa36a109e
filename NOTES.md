# Notes

## Rules that must always hold
1. The ladder never passes through a wall or a pillar, even partway through a swing. Any move that the paper ladder has room for is allowed.
2. The key leads from the start to the exit, and no way out has fewer moves.
3. Every puzzle has a side room. A room is one only if all of these hold:
   - There's no way out without turning in it. Having to pass through isn't enough.
   - No shortest walk to the mat enters it, from any square of START. If several walks tie, they all count.
   - At least one square's length of wall stands between it and each room that it opens onto. Two rooms open onto each other wherever the line between them has no wall, and a pillar isn't wall.
4. The key turns only in side rooms and in rooms that a shortest walk enters, and never in a side room at its first move.
5. A hint never misleads. The hints name every side room. The ladder can reach each stop from START in the moves stated and no fewer, and get out from there in the moves stated and no fewer. The two add up to the key's count.
6. The paper tells the truth: the walls, the cut-out ladder and the key are the ones that were searched, at one scale.
7. In a book, each puzzle as printed keeps every rule of a single one. Every hint and key shows its own puzzle's house, and every page number leads to the right page.
8. Cutting a ladder from a two-sided book never cuts into a plan, hint or key. The ladder names just the puzzles of its box, and fits each of their plans.

## Other rules

### The ladder and the house
- The ladder is 0.6 of a square wide, with round ends, and swings about the center of the square under one end. Walls are 0.2 of a square thick, and a pillar's base is 0.9 of a square wide.
- The ladder has no front. To "turn around" is to swing, and come back out facing another way.
- A swing is in the room that holds the middle of the square that it sweeps, even if its pivot is outside. One that only brushes a room through a doorway isn't in it, and one whose middle is on the line between two rooms is in neither.
- A walker steps left, right, up or down, and can reach every square that has no pillar.
- The rooms are joined as a tree. Those that aren't side rooms may open along a whole wall.
- Only side rooms count toward a level's least number, and the key tints and names no other room as one, even if the ladder has to turn there.
- A plan whose key breaks rule 4 is dropped, even if another way out would keep it. The seed then gives its next plan that keeps every rule.

### The pages
- No wall, pillar or START covers a room's name. It's smaller if it has only one square's width, and left out if the room has no free square.
- The key's dotted trail and its count of steps begin at the left end of START.
- Each panel of the key turns in at most one side room, which its heading names.
- A browser prints one side of a sheet for each page of a book, on A4 or US Letter, with none added or cut off. Every page shows its number, from 1, and every page of a key names its puzzle.
- In a book, the numbers of positions from 100 on are smaller than the rest, and stay clear of their discs' rims.
- A first hint goes on to another line after every four rooms.
- A second hint shows the house as the plan does, with START, and no trail or move but its stops. A stop's letter is on the middle of its ladder. Where stops are close, it moves along that ladder until it's clear of the other ladders and letters.
- A two-sided book has dashed boxes on its last page alone, so nothing on a plan looks as if it's to be cut. Each box gets a line of the output. The boxes go in the puzzles' order, which puts the shorter ladders first by squares, and not by millimeters.
- On that page, a ladder's words are 7 points or more, in dark ink on a white plate. The plate covers the rungs, and is inside the outline and clear of both red dots. No other ladder has one.

### The command
- A book's counts are written in digits alone, with no sign or space. Its file's name drops any leading zeros.
- `--level` beside `--book` is refused with an error that names `--book`, even if there's no such level.
- `--two-sided` without `--book` is refused with an error that names `--two-sided`, whatever else is wrong.
- A plan is saved before its key, and stays if the key can't be saved.
- A book is saved before any line is printed. If it can't be, the error names its file, even when it's the folder that couldn't be made.
