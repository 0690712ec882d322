# Who Covers the Town

This terminal program lets a county planner try out where fire stations and engines should go.
Invented calls arrive through day and night, and each gets the free, suitable engine that can reach
it soonest. A response is the call's wait, plus the crew's *turnout* (the time that it takes to get
rolling), plus the drive. It's slow if it takes longer than the *target*, at first 10 minutes.

The program tells you why each slow response was slow:
- **Overlap** means that it would have been in time with every engine at home, but other calls had
  drawn engines away. A standby rule, which shifts an idle engine to an empty station, may help.
- **Distance** means that it would have been slow even with every engine at home. Moving a station,
  drawing a road or shortening a turnout may help.

The map shows the same thing as it happens. Green squares can be reached in time now, and the
brighter ones with 3 minutes to spare. Red, underlined squares are gaps that overlap has opened.
Gray, dim ones are too far. The map grows in a larger terminal.

## Try a change
A *trial* replays year 1's calls under today's plan, so that you can compare plans fairly. Build the
program, and start it on the sample county, which has a town, three villages and five engines.

    stet build
    tmp/main --file mine

1. **Run a trial.** Press `t`. Of 3,120 calls, 2,900 are on time, 112 are slow from overlap and 108
   are slow from distance.
2. **Change the plan.** Press Enter to return to the map, Tab twice to reach station B, and Enter to
   open its panel. Press Down three times and then Right, which sets "Ask for cover" to "at once".
   Press Enter to close the panel.
3. **Compare.** Press `t` again. The list of reports shows that five fewer calls were slow.

             Target On time Overlap Distance Waiting
       trial 1  10   92.9%     112      108       0
       trial 2  10   93.1%     107      108       0

4. **Save.** Press `w`, and it says "Saved the plan and 2 trials in mine". Press `q` twice to quit.
   The same command opens the file again.

If you prefer an earlier plan, press Up to reach its trial's report, and `b` to go back to it.

### Keys
| Key | What it does |
|-|-|
| Arrows, Tab | Move the cursor, or jump to the next station. |
| `r`, `c` | Draw roads, or mark where calls arise. A digit picks what, and Enter lowers the pen. |
| `s`, `m`, `x` | Build, move or close a station. |
| Enter | Set a station's turnout times and standby rules, and add or retire its engines. |
| `1` to `9` | Transfer that engine to the station under the cursor. |
| `f` | Color the map for another kind of call. |
| `<`, `>` | Lower or raise the target by a minute. |
| Space, `+`, `-` | Pause the clock, speed it up or slow it down. |
| `v`, `y` | Read the yearly report, or skip to the year's end. |
| `t` | Run a trial. |
| `o`, `d` | On a report, map the calls that were slow from overlap or from distance. |
| `p`, `b` | On a trial's report, see its plan and what differs today, or go back to that plan. |
| `w` | Save, from the map or a report. |
| Esc, `?`, `q` | Leave a page, open the help, or quit. `q` warns you of unsaved work. |

### Files and other counties
Only `w` saves. It keeps the seed, today's plan and every trial, in the file that `--file` names.
Without that option, it takes the first unused name of `county-1.plan`, `county-2.plan` and so on,
in the current folder. It does the same if your file can't be written, or has changed since this
window opened or saved it, and then it says why and where. Later saves keep that name.

Start with `--blank` to draw your own county on open fields, or with `--seed 7` for other calls.

## Limits
- The terminal has to be at least 80 by 24. In a smaller one, the clock stands still and only Ctrl-C
  does anything. At 80 columns, the header's last word can be cut off in a very busy county.
- A county has nine stations and nine engines at most, and its target is from 4 to 20 minutes.
- A tie between engines goes to the lower number, so the engines' numbers can change a trial. If the
  sample's pumper 1 and ladder 2 swap numbers, 95 calls are slow from overlap, in place of 112.
- A call that no engine suits waits until one is added, however long that takes, and then counts as
  distance if it's slow. Until then, the reports count it as waiting, and their maps leave it out.
- Ctrl-C gives no warning of unsaved work, and acts only after any trials that were typed ahead. In
  the busiest county, each trial takes several seconds.
- An opened county starts again at year 1, without its yearly reports.
- Only a save's own notice says that it took another name. `q` and the exit say nothing more.
- Two windows on one machine take turns to save. But what another program, or a window on another
  machine, writes to the file in the instant of a save can still be lost.
- A save relies on the disk's rename, which a power cut can break on FAT or exFAT.
- On a slow connection, an arrow key can arrive in two pieces. It then acts as Esc, so it may close
  a report or a panel, or put back a station that you're moving. If Delete or Ctrl with an arrow is
  split, the digits that the terminal sends for it act too.

## What's proved
`stet prove` shows that these hold for every input on which the code returns. Indexes, overflow and
lookups of stations are checked as it runs, and a key or a tick that fails such a check is undone.

**Calls**
- A call gets a free, suitable engine, and no other such engine has a shorter turnout plus drive on
  today's roads. A tie goes to the lower number.
- The time from a call to its engine's arrival is exactly its waiting, turnout and driving seconds,
  and its report is given those seconds.
- An engine stays on its call until the work is done. No other call, standby move or change to the
  stations and engines takes it away, and a change that's refused leaves them as they were.
- Every invented call joins the queue, and as many are queued as the reports count as waiting. Once
  the clock has moved or the stations or engines have changed, none waits while a suitable engine
  is free.
- A staffed station's turnout is 60 seconds. Any other has its day turnout from 06:00 to 18:00, and
  its night turnout for the rest.

**Standby**
- An engine only shifts to a station that asks for cover, that calls have emptied, whose delay has
  run out and that no other engine is covering. It's the quickest of those that are parked at home
  and that their stations' rules let go.
- The rules are applied at every event, and at each change to the stations and engines. Afterward,
  no engine is on standby against its station's rule or where it isn't needed, and no station is
  owed an engine while one could be spared.
- If a station is judged to ask for cover in vain, no engine can be spared when calls empty it.

**Reports and the map**
- A report's calls are exactly those on time, slow from overlap, slow from distance and waiting.
- A call is given the target of its moment, and its *best case*, which is its response with every
  engine at home. A slow response counts as overlap just when that best case is within that target.
- Given a square's response time and best case, the map rates it correctly for today's target.
  Setting the target changes nothing else in the county.
- A trial is handed today's plan and the county's seed, with every engine at home.
- The kinds of call for which a plan is found to have no engine are just those that it couldn't
  answer with every engine idle.

**Going back**
- Going back is refused just when it would retire an engine that's on a call. Then the county
  doesn't change, and nor does it if the plan is already today's.
- Otherwise the plan becomes exactly the one kept with the trial, before any engine is sent. The
  clock and the trials stay, and every engine that's on a call stays on it.
- The check before going back changes nothing in the county unless some trial has today's plan.

**Saving**
- Only a save writes a file, and no key but `w` starts one. It changes nothing in the county or the
  trials.
- A save only asks to replace the window's own file, and only if that's missing or has the bytes
  that the window remembers. If it doesn't replace that file, it tries to make a new one.
- Unless a write succeeded, the work doesn't count as saved, and the window keeps the name it had.

**Moves and small terminals**
- No time passes while a station is being carried. If no call was waiting for a free, suitable
  engine when it was picked up, no key gets one answered during the move.
- When the view is given a size under 80 by 24, it changes nothing and doesn't quit.

## What's only tested
`stet test --scripts` checks the rest, on examples and on generated inputs.
- **Drives and engines.** A drive takes the quickest route, and as long either way. An engine is in
  the right place, has the right turnout on the road or on standby, and suits the right calls.
- **Calls.** They arise at their stated rates. Waiting calls go oldest first, keep their best cases
  and targets, and count in the year in which they were made.
- **Timing.** The county acts in the very second that something is due, at any speed of the clock
  and under any target. It answers calls before it applies the standby rules.
- **Trials and plans.** A trial runs the plan that it's handed, keeps it, and gives the report that
  year 1 would have. It gives the same report after going back or opening a file. `b` asks before a
  plan is lost, its refusal names the lowest busy engine, and free engines end up where they should.
- **The screen.** Each square has the time that a call there would get, and the color for it. The
  reports and their maps account for every call. They, a plan's page and the warnings about cover
  and unsuited calls show the right words and figures.
- **Files.** What's saved comes back exactly, older files open, and damaged ones are refused. A
  window remembers what it opened or saved, and a save finds an unused name and leaves a changed
  file alone, even if two windows save at once. On a simulated disk with failures, kills and power
  cuts, the file holds the old save or the new one.
- **Keys.** Each key does its job, none is lost straight after Esc, and `q` warns of unsaved work. A
  move that's put back leaves the county as it was. The view is given the terminal's real size, and
  keys that it ignored while that was too small don't act later.

## The code
Start at src/county.stet, which is the event loop. src/dispatch.stet chooses engines,
src/standby.stet shifts them, and src/response.stet says why a response was slow. src/work.stet lays
out the saved file, whose types are recorded in saved/. src/app.stet and its parts have the
planner's actions, and src/view/ has the screen and the keys. NOTES.md has the finer rules.

Each .tests file is named for its subject, and src/testing/ has the helpers that many of them share.
src/model.tests is a second-by-second model that the county has to agree with, though it borrows the
real routes and calls. test/run.stet types into the built program, and runs the busiest county.
