# Notes

## Open questions about the spec
- **Which room is a swing in, if its middle is on the line between two?** Neither, since neither holds it. Only a ladder of 4 squares can swing like that. So rule 12 doesn't see the swing, even if both rooms are dead ends that the hints leave out. About 1 hard puzzle in 400 has such a swing: hard seed 376 needs the Sunroom and the Larder for move 79, and no hint names either. Those plans are kept, since seeds that keep the rules must keep their puzzles.

## Rules that must always hold
1. The ladder never passes through a wall or a pillar, even partway through a swing.
2. If the paper ladder has room for a move, the move is allowed, so a child can't beat the key.
3. The key leads from the start to the exit, and no way out has fewer moves.
4. Every puzzle has a side room, and there's no way out without turning in each one.
5. Wherever on START a walker sets out, no shortest walk from that square to the mat enters a side room.
6. A side room has at least one square's length of wall between it and each room that it opens onto. A pillar isn't wall.
7. The paper tells the truth: the walls, the cut-out ladder and the key are the ones that were searched, at one scale.
8. A hint never misleads. The ladder can reach each stop from START in the moves stated and no fewer, and get out from there in the moves stated and no fewer. The two add up to the key's count.
9. In a book, every hint and key shows its own puzzle's house, and every page number leads to the right page.
10. Every rule of a single puzzle holds for each puzzle in a book, as printed.
11. In a two-sided book, cutting out a ladder never cuts into a plan, hint or key.
12. The hints name every room that the key turns in and that no shortest walk enters, from any square of START.
13. The key never turns in a side room at its first move.
14. Every ladder cut from a two-sided book names just the puzzles of its box, and fits each of their plans.

## Other rules
- The ladder may slide left, right, up or down, whichever way it lies.
- The ladder has no front, so either end may go through the exit. To "turn around" is to swing, and come back out facing another way.
- A room is a side room only if the ladder must turn there. A plan that needs a room only to pass through isn't kept for that.
- If several walks tie for the shortest, they all count. A room is a side room only if none of them enters it.
- A room that fails rule 5 or 6 isn't a side room, even if the ladder has to turn in it. It doesn't count toward the level's least number, and the key doesn't tint it or name it as one.
- A plan is dropped if its key swings in a room that isn't a side room and that no shortest walk enters, even if another way out could do without that room. So is one whose key swings in a side room at move 1, even if another way out that's as short doesn't. The seed then gives its next plan that keeps every rule.
- A room opens onto another wherever the line between them has no wall, even if a pillar stands in the way. Rooms that aren't side rooms may open along a whole wall.
- The key's dotted trail and its count of steps begin at the left end of START.
- A swing is "in" the room that holds the middle of the square that it sweeps, even if its pivot is outside. One that only brushes a room through a doorway doesn't count.
- The rooms are joined as a tree, so every side room is in a dead end, and the ladder has to come back from it.
- A walker steps left, right, up or down, and can reach every square that has no pillar.
- The ladder is out once one end is on the mat outside the exit.
- The ladder is 0.6 of a square wide, with round ends, and swings about the center of the square under one end. Walls are 0.2 of a square thick, and a pillar's base is 0.9 of a square wide.
- Each panel of the key turns in at most one side room, which its heading names.
- No wall, pillar or START covers a room's name. It's smaller if it has only one square's width, and left out if the room has no free square.
- A book's counts are written in digits alone, with no sign or space. Its file's name drops any leading zeros.
- `--level` beside `--book` is refused with an error that names `--book`, even if there's no such level.
- `--two-sided` without `--book` is refused with an error that names `--two-sided`, whatever else is wrong.
- A book is saved before any line is printed. If it can't be, the error names its file, even when it's the folder that couldn't be made.
- A browser prints one side of a sheet for each page of a book, on A4 or US Letter, with none added or cut off. Every page shows its number, from 1, and every page of a key names its puzzle.
- In a two-sided book, each level gets its own box of ladders and its own printed line. Medium and hard don't share one, though both ladders are 4 squares long.
- Boxes of ladders go shorter first by squares, and not by millimeters, which is also the puzzles' order.
- On the page "Ladders to Cut Out", a ladder's words are 7 points or more, in dark ink on a white plate. The plate covers the rungs, and is inside the outline and clear of both red dots. No other ladder has one.
- A two-sided book's plan has no dashed box, so nothing on it looks as if it's to be cut.
- First hints, and a book's positions under 100, print at 9 points or more. Longer numbers are smaller, and stay clear of their discs' rims.
- A single key is one page, however small that makes its numbers.
- A first hint goes on to another line after every four rooms.
- A second hint shows the house as the plan does, with START, and no trail or move but its stops.
- A stop's letter is on the middle of its ladder. Where stops are close, it moves along that ladder until it's clear of the other ladders and letters.
