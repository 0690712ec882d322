# Reviews

## 2027-01-08, after the response target
I read the code, and typed into the built program on a terminal. I tried changing the target between
trials, going back twice, and saving and reopening, with an older file too. I tried files that were
cut short, doubled, linked, oddly named or replaced while open, and keys typed ahead during a trial.
The largest inputs were a county that's all downtown, 20 years of it with no engines (1.1 million
calls waiting), and 300 trials. I saw no panic, nothing too slow, and no wrong engine, time or
verdict.

### Bugs
**1. A save silently wipes out trials that another window saved.**
- Input: run `tmp/main --file mine`, press `t` and `w`, and leave it open. In a second terminal, run
  the same command, run three more trials, press `w` and quit. It says "Saved the plan and 4 trials
  in mine". Press `w` in the first window, and then open the file again.
- Right answer: the three trials aren't lost without a warning. They were reported as saved, the
  file is their only copy, and the first window has never seen them.
- What it did: it said "Saved the plan and 1 trial in mine", and the file now has only trial 1. If
  the other window is still open, its `q` only asks "Quit?", though its work is no longer on disk.
- It happens without `--file` too, once a second window has opened the first one's `county-1.plan`.
  And if a text file takes the name after the program has started, `w` overwrites it, though the
  same file would have been refused and left alone at the start.

**2. The header doesn't fit 80 columns in a very busy county.** This is only cosmetic.
- Input: at 80 by 24, build a fifth station with a pumper, a ladder and two brush engines (`splbb`).
  Mark every square as downtown, and run the clock to about day 260.
- Right answer: the whole header shows, since the ticket says that everything fits 80 by 24.
- What it did: it ended in `6848 on time  16087 overlap  15640 dista…`. No digit was lost.

### For the owner to decide
- **Esc and then `[` during a trial can lose a save.** README.md names this gap. Press `t`, and while
  it runs type Esc, `[`, `[`, `w`. The report stays open, the target stays at 10, and nothing is
  saved or said. `q` does still warn, but `qq` typed ahead quits with no file. Likewise Esc, `[[[[`
  and `t` runs the next trial at 10 minutes and not at 6, and its report says 10.
- **On a slow connection, an arrow key can lower the target.** If the arrow's Esc arrives 60 ms
  before its `[` and letter, the target on the map goes from 10 to 9. At 30 ms it doesn't. Only the
  legend and the colors show it, and the calls made after that are judged by 9 minutes for good.
- **Retiring an engine can seem to cure slowness from distance.** Run a trial, retire brush engine 5,
  and run another. The list of reports shows distance falling from 108 to 54, and the `d` map shows
  no wildfires, because all 101 go unanswered. The report counts them as "Still waiting", and the
  share on time falls from 92.9% to 90.8%, but the list has no column for them, and no map has them.
- **Ctrl-C quits at once,** with no warning of unsaved work.

## 2027-01-08, a second look
**I found no new bug.** The code hasn't changed, so the two above are still open.

I read the code, and typed into the built program, leaving out what the review above had tried.
- 24 runs of random edits with the clock running and the terminal resized, on the sample and the
  blank county, with seeds that included the least and the greatest. Each saved four trials,
  reopened the file, went back to each trial and ran it again. All 96 reports and their `o` and `d`
  maps came back the same, and nothing panicked.
- The standby gaps that NOTES.md names, and README.md's first steps.
- Ctrl-Z during a move, a resize while suspended, a closed terminal, signals during a long trial, a
  paste, function keys, Esc typed ahead of other keys, the larger maps, and 16 colors or none.
- Odd arguments, a folder that's renamed, removed or replaced while open, and a file of 1,200 trials.

### For the owner to decide
The figures are for the sample county with seed 1, whose trial has 112 calls slow from overlap.
- **Engine numbers can matter more than the rule that's being tried.** At station A, retire both
  engines, and add the ladder first and then the pumper. The county has the same engines in the same
  places, but overlap falls to 95. README.md's standby rule at B only brings it to 107. A tie goes to
  the lower number, so medical calls and standby take A's only pumper and leave its ladder, which
  can't go to a crash. Only the documents mention ties, and no key renumbers an engine.
- **"Ask for cover" can do nothing, with no hint of why.** Set it to "at once" at A, and the trial
  is unchanged, since each other station has one engine and lends only "if one stays". With B
  lending "even the last", overlap is 84. And a station that's built with no engines, as a standby
  post, accepts the setting but never asks, though SPEC.md has engines "shift to an empty station".
- **Calls that no engine suits end up as distance, and spoil the next year.** Retire ladder 2, press
  `y`, add a ladder at A, and press `y` again. Year 1's distance goes from 108 to 213, because all
  105 block fires now count there, and the advice is to move a station or draw a road. The new
  ladder then goes to those fires, which are up to a year old, and year 2 has 148 calls slow from
  overlap where it would have had 134.
- **A file that can't be written is only found out at `w`.** `--file plans/mine` starts without a
  word when there's no such folder. `w` then says why it failed, but can't save anywhere else, so
  the work can only be kept by mending that path from outside. `wqq`, typed quickly, exits with
  status 0, no file and no message left on the terminal.
- **Ctrl-C waits for every trial that was typed ahead.** In a county that's all downtown, 15 presses
  of `t`, which is a held key for about half a second, left Ctrl-C waiting for 58 seconds. No key
  removes an unwanted trial.
