# Reviews

## 2027-01-08, after the response target
I read the code, and typed into the built program on a terminal. I tried changing the target between
trials, going back twice, and saving and reopening, with an older file too. I tried files that were
cut short, doubled, linked, oddly named or replaced while open, and keys typed ahead during a trial.
The largest inputs were a county that's all downtown, 20 years of it with no engines (1.1 million
calls waiting), and 300 trials. I saw no panic, nothing too slow, and no wrong engine, time or
verdict.

### Bugs
**1. A save silently wipes out trials that another window saved.**
- Input: run `tmp/main --file mine`, press `t` and `w`, and leave it open. In a second terminal, run
  the same command, run three more trials, press `w` and quit. It says "Saved the plan and 4 trials
  in mine". Press `w` in the first window, and then open the file again.
- Right answer: the three trials aren't lost without a warning. They were reported as saved, the
  file is their only copy, and the first window has never seen them.
- What it did: it said "Saved the plan and 1 trial in mine", and the file now has only trial 1. If
  the other window is still open, its `q` only asks "Quit?", though its work is no longer on disk.
- It happens without `--file` too, once a second window has opened the first one's `county-1.plan`.
  And if a text file takes the name after the program has started, `w` overwrites it, though the
  same file would have been refused and left alone at the start.

**2. The header doesn't fit 80 columns in a very busy county.** This is only cosmetic.
- Input: at 80 by 24, build a fifth station with a pumper, a ladder and two brush engines (`splbb`).
  Mark every square as downtown, and run the clock to about day 260.
- Right answer: the whole header shows, since the ticket says that everything fits 80 by 24.
- What it did: it ended in `6848 on time  16087 overlap  15640 dista…`. No digit was lost.

### For the owner to decide
- **Esc and then `[` during a trial can lose a save.** README.md names this gap. Press `t`, and while
  it runs type Esc, `[`, `[`, `w`. The report stays open, the target stays at 10, and nothing is
  saved or said. `q` does still warn, but `qq` typed ahead quits with no file. Likewise Esc, `[[[[`
  and `t` runs the next trial at 10 minutes and not at 6, and its report says 10.
- **On a slow connection, an arrow key can lower the target.** If the arrow's Esc arrives 60 ms
  before its `[` and letter, the target on the map goes from 10 to 9. At 30 ms it doesn't. Only the
  legend and the colors show it, and the calls made after that are judged by 9 minutes for good.
- **Retiring an engine can seem to cure slowness from distance.** Run a trial, retire brush engine 5,
  and run another. The list of reports shows distance falling from 108 to 54, and the `d` map shows
  no wildfires, because all 101 go unanswered. The report counts them as "Still waiting", and the
  share on time falls from 92.9% to 90.8%, but the list has no column for them, and no map has them.
- **Ctrl-C quits at once,** with no warning of unsaved work.
