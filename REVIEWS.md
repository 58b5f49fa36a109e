# Reviews

## 2027-01-09, at f47a052: no bug found

### What I tried
- **The puzzles, from the saved books alone.** A separate solver, which moves the ladder a little at a time, read 490 books: one-sided and two-sided, mixed, of 30, and with seeds that wrap to 0. They had 9,515 easy, 2,710 medium and 1,016 hard puzzles. Every key was legal and shortest, and every side room was needed, walled and off every shortest walk. Every hint, panel, page number, box of ladders and printed line agreed with it. No run panicked, and the slowest book took 20 s.
- **Printing.** Chromium printed five books of 7 to 103 pages, and a single plan and key, to PDF on A4 and US Letter. Each page took one side, at full size. In those books, no heading or line ran into another or off the page. I looked at 12 pages, including those of hard seed 1208396417, which has five side rooms. I tried no printer, no other browser and no Verdana.
- **Options and saving.** About 50 odd command lines. A linked folder, and a link, pipe or folder in the file's place. Six runs at once saved one whole book. A save that was cut short and an interrupted run each left the old book as it was.

### For the owner to decide
These are gaps that README.md or NOTES.md names. Neither is a bug by today's rules.

1. **Should a hint name every dead end that the ladder has to turn in?** For `--book 1,0,0 --seed 85`, the first hint is "Turn in the Larder, then the Study." But there's no way out without also turning in the Cat Room, which no shortest walk enters. It's open along a whole wall, so it isn't a side room, and neither hint shows it. A child who's stuck there gets no help before the key. About 1 puzzle in 80 had such a room, including medium seed 91 and hard seed 45.
2. **Should a ladder say which puzzles it's for?** `--book 1,1,1 --seed 13 --two-sided` prints three boxes, where the ticket asks for one for each length (the first question in NOTES.md). Three are needed, since the ladders are 42.5, 43.2 and 34.1 mm long. But once they're cut out, nothing on them says which is which. An easy ladder is nearly as long as a medium START, but it's 9.8 mm wide and a medium exit is 9.6 mm, so it can't get out. A hard one is too short for a medium plan.
