# Reviews

## 2027-01-09, at f47a052: no bug found

### What I tried
- **The puzzles, from the saved books alone.** A separate solver, which moves the ladder a little at a time, read 490 books: one-sided and two-sided, mixed, of 30, and with seeds that wrap to 0. They had 9,515 easy, 2,710 medium and 1,016 hard puzzles. Every key was legal and shortest, and every side room was needed, walled and off every shortest walk. Every hint, panel, page number, box of ladders and printed line agreed with it. No run panicked, and the slowest book took 20 s.
- **Printing.** Chromium printed five books of 7 to 103 pages, and a single plan and key, to PDF on A4 and US Letter. Each page took one side, at full size. In those books, no heading or line ran into another or off the page. I looked at 12 pages, including those of hard seed 1208396417, which has five side rooms. I tried no printer, no other browser and no Verdana.
- **Options and saving.** About 50 odd command lines. A linked folder, and a link, pipe or folder in the file's place. Six runs at once saved one whole book. A save that was cut short and an interrupted run each left the old book as it was.

### For the owner to decide
These are gaps that README.md or NOTES.md names. Neither is a bug by today's rules.

1. **Should a hint name every dead end that the ladder has to turn in?** For `--book 1,0,0 --seed 85`, the first hint is "Turn in the Larder, then the Study." But there's no way out without also turning in the Cat Room, which no shortest walk enters. It's open along a whole wall, so it isn't a side room, and neither hint shows it. A child who's stuck there gets no help before the key. About 1 puzzle in 80 had such a room, including medium seed 91 and hard seed 45.
2. **Should a ladder say which puzzles it's for?** `--book 1,1,1 --seed 13 --two-sided` prints three boxes, where the ticket asks for one for each length (the first question in NOTES.md). Three are needed, since the ladders are 42.5, 43.2 and 34.1 mm long. But once they're cut out, nothing on them says which is which. An easy ladder is nearly as long as a medium START, but it's 9.8 mm wide and a medium exit is 9.6 mm, so it can't get out. A hard one is too short for a medium plan.

## 2027-01-09, at 185d0c7: no bug found

The review above read books, so this one looked mostly at single puzzles' pages.

### What I tried
- **9,181 saved plans and keys** (5,983 easy, 1,998 medium and 1,200 hard), with seeds from the range that a run picks by itself. Each is well-formed XML. Every position is numbered in order, inside its panel and clear of the others. Every sweep and arrow matches its swing, and the headings, counts and dotted trail match the route. Every room has a name of its own, and no two puzzles are the same. No run failed, and the slowest took 2.9 s. I didn't search for shorter routes again.
- **Text, as Chromium lays it out.** On 600 plans and their keys, no heading or line runs into another, onto a panel or off the page, and no wall or pillar covers a name. I also looked at two pages of second hints in gray.
- **Books against single pages.** For 1,200 easy and medium puzzles, the book has the same plan and the same numbered positions. The release build saved the same bytes as `stet build`, for 30 puzzles and a book of 30.
- **Printing, with the paper chosen in the browser** and the files left as saved. Books of 90 and 91 pages, a plan and a key each took one side a page on A4 and US Letter, with and without headers, backgrounds and margins. That's Chromium to PDF. I tried no printer, no other browser and no Verdana.
- **A failing disk.** With a full disk, or an error in a sync or the rename, the run named the book, exited with 1 and left one whole book, and no other file. I also tried closed and full outputs, output sent to the book's own name, a deleted working folder, 28 odd folders and 22 odd command lines.

### For the owner to decide
Neither is a bug by today's rules. The two questions above are still open.

1. **Must the ladder really back into a side room?** NOTES.md counts a swing as in the room that holds its middle, so the pivot may be outside. In `--level easy --seed 15`, the first move swings one end from START through the Workshop's doorway, and the ladder slides away. That's the puzzle's only side room, so a child never has to find one or back into it, as SPEC.md describes. 51 of the 5,983 easy puzzles turn in their only side room at move 1. In about 2 side rooms in 5, at any level, the key never has the whole ladder inside.
2. **Should a single key's numbers be larger?** For `--level hard --seed 836099`, they print at 5.5 points, and at 4 points from position 100 on. About 2 hard keys in 5 are under 7 points. The last two tickets kept single pages byte for byte, and NOTES.md promises 9 points only in a book. But README.md's "positions under 100 are 9 points or more" doesn't say that it's only about books. `--book 0,0,1` gives the same puzzle with larger numbers.
