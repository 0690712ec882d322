# Who Covers the Town

Place fire stations and standby rules in a running county, and watch gaps in coverage open whenever
the nearest engines are already busy.

    stet build
    tmp/main              # a town, three villages and five engines
    tmp/main --seed 7     # the same county, with other calls
    tmp/main --blank      # open fields, to draw your own
    tmp/main --file mine  # open that file if it's there, and save to it

It needs a terminal of at least 80 by 24, and the map grows in a larger one. In a smaller one the
clock stands still, and only Ctrl-C does anything.

Only `w` saves. It keeps the seed, today's plan and every trial, in the file that `--file` names, or
else in the first unused one of `county-1.plan`, `county-2.plan` and so on. An opened county starts
again at year 1, without its yearly reports. `--seed` and `--blank` are refused with a file that
exists, and so is a `--file` whose folder doesn't.

If the file holds anything but what this window last opened or saved there, `w` leaves it alone.
Then, or if the file can't be written, it saves under the first unused of those names, in the
current folder, and says why and where. Later saves keep that name. If that fails too, it says why
and keeps the name that it had, and the work stays unsaved. A file that's merely been deleted is
written again. Only a save's own notice says that it took another name. `q` and the exit say nothing
more.

Two windows on one machine take turns, even if they save in the same instant. But what another
program, or a window on another machine, writes in the instant between the comparison and the save
can still be lost.

**Green** squares can be reached within the target now, and the brighter ones with 3 minutes to
spare. **Red** ones are gaps: they could be, if every engine were at home. **Gray** ones are too far
even then. The yearly report splits the slow responses the same way, into *overlap* and *distance*.
Gaps are also underlined, and squares that are too far are dim, so they show on a terminal with no
colors.

A call that's still waiting has no verdict yet. The list of reports has a column for those, and the
`o` and `d` maps say how many they leave out. A trial's report also names each kind of call that no
engine in its plan suits.

The target starts at 10 minutes, and runs from 4 to 20. A call is judged by the target as it stood
when the call was made. The target is part of the plan, so it's saved, and going back to a trial
brings that trial's target back.

| Key | What it does |
|-|-|
| Arrows, Tab | Move the cursor, or jump to the next station |
| `r`, `c` | Draw roads, or mark where calls arise. A digit picks what, and Enter lowers the pen |
| `s`, `m`, `x` | Build, move or close a station. The clock stands still during a move |
| Enter | Set a station's turnout times and standby rules, and add or retire its engines |
| `1` to `9` | Transfer that engine to the station under the cursor |
| `f` | Color the map for another kind of call |
| `<`, `>` | On the map, lower or raise the target by a minute |
| Space, `+`, `-` | Pause, speed up, slow down |
| `v`, `y` | Read the report, or skip to the year's end. There, `o` and `d` map the slow calls |
| `t` | Run a trial: replay year 1's calls under today's plan, to compare plans fairly |
| `p`, `b` | On a trial's report, see its plan and what differs today, or go back to that plan |
| `w` | Save, from the map or a report |
| Esc, `?`, `q` | Back, help, quit. `q` warns of unsaved work |

To start, press `t` to see how the plan does: 112 calls are slow from overlap. Press Enter to go
back, Tab twice for station B, and Enter. Go down to "Ask for cover" and press Right. Then press
Enter and `t`, and see how many of those calls the standby rule saves. Press Up for trial 1, `p`
to see its plan, and `b` to go back to it.

While "Ask for cover" is selected and isn't "never", the screen warns you if the station has no
engines of its own, and so never asks, or if no other station could lend one.

`[` and `]` do nothing, since a terminal sends an arrow as Esc, `[` and a letter. On a slow
connection an arrow can be split, and then it acts as Esc: it may close a report or a panel, or put
back a station that you're moving. Other keys that are sent that way, such as Delete or Ctrl and an
arrow, have digits in them, which then act too.

## What's proved
**Dispatch**
- A call gets a free, suitable engine, and no other such engine has a shorter turnout plus drive. A
  tie goes to the lower number.
- The drives that are compared are those to that call, by the roads of today's map.
- The time from a call to its engine's arrival is exactly its waiting, turnout and driving seconds,
  and those are the seconds that its report is given.
- An engine is only given a call while it's free. No other call, standby move or change to the
  stations and engines takes it away, and it doesn't leave before the work is done.
- Whenever the clock has moved or the fleet has been changed, no call is waiting while a suitable
  engine is free.
- Every call that's invented joins the queue, and as many are queued as the reports count as
  unanswered.
- A change that's refused leaves the stations and engines as they were.
- A station's turnout is 60 seconds if it's staffed. Otherwise it's the day's from 06:00 to 18:00,
  and the night's for the rest.

**Standby**
- An engine only shifts to a station that asks for cover, that calls have emptied and that no other
  engine is covering. The station's delay must have run since its engines were last called out.
- That engine is parked at home, its station's rule lets it go, and no other such engine would get
  there sooner. Under "if one stays", another of the station's own is parked there.
- Applying the rules leaves no engine on standby against its own station's rule, or at a station
  that doesn't need it. Nor is a station left owed an engine while one could be spared.
- A station that's judged to ask in vain is never empty while an engine could be spared. That the
  screen then warns you, and that no such station is missed, is only tested.
- The rules are applied at every event, and at each change to the stations and engines. That this
  comes after engines are sent to calls, and so takes those calls into account, is only tested.

**Reports and the map**
- When a call is made, it's given the target of that moment, and its *best case*: the shortest
  turnout plus drive of any suitable engine, if every engine were at its own station.
- A report's calls are exactly those on time, slow from overlap, slow from distance and still
  waiting. A slow response counts as overlap just when its best case was within its call's target.
- A trial is handed today's plan and target and the county's seed, with every engine at its own
  station. That it then runs that plan, and keeps it with its report, is only tested.
- The kinds of call that are found to have no engine in a plan are just those that it couldn't
  answer with every engine idle. That a trial's report names them is only tested.
- Given a square's response time and best case, the map rates it correctly for today's target: in
  time with 3 minutes to spare, in time, a gap or too far.
- Setting the target changes nothing else in the county: no engine, no report, and no call that's
  waiting or answered.

**Going back**
- It's refused just when it would retire an engine that's on a call. Then nothing in the county
  changes. That the message names the lowest such engine is only tested.
- Otherwise the ground, the marks, the target, the stations, and the engines' numbers, kinds and own
  stations are exactly those kept with the trial. The clock and the trials stay as they were, and
  every engine that's on a call stays on it.
- Calls are answered and standby rules applied only once the whole plan is back. If the plan
  changed, no call is then waiting while a suitable engine is free.
- Going back to today's own plan changes nothing in the county.
- The check before going back changes nothing in the county unless some trial has kept today's
  plan. That `b` goes through that check, and asks you first, is only tested.

**Saving**
- Only a save writes a file. No key but `w` starts a save.
- A save asks the standard library only to write under a name that's unused, or to replace the
  window's own file if that's missing or has the bytes that the window remembers. After a save,
  those are the bytes that it wrote. That it remembers a file that it opened is only tested.
- A save that doesn't replace its own file tries to make a new one. That it goes on until a name is
  unused is only tested.
- A save changes nothing in the county or the trials. Unless a write succeeded, the work doesn't
  count as saved, and the window keeps the name that it had.

**Moves and small terminals**
- No time passes in the county while a station is being carried.
- If no call was waiting for a free, suitable engine when a station was picked up, no key gets one
  answered during the move.
- When the view is given a size under 80 by 24, it changes nothing in the county, the plan or what's
  open, and doesn't quit.

These hold for code that returns. Indexes, overflow and lookups of stations are checked at run time,
and a key or a tick that fails such a check is undone.

## What's only tested
The proofs stop at these:
- **Routes.** That a drive is the quickest, takes as long either way, and passes each square at the
  right second. Drives are compared with a plain search.
- **An engine's state.** Where it is, which turnout applies on the road or on standby, and which
  calls it suits.
- **Timing.** That the county acts in the very second that a call comes, a job ends or a delay runs
  out, at any speed of the clock.
- **The queue.** That waiting calls go oldest first, keep their best cases and targets, and are
  counted in the year in which they were made.
- **Coverage.** That a square's times are those that a call there would get, and that each square
  is drawn in the color for its rating.
- **Waiting calls.** That each row of the list accounts for all of its calls, and that the maps say
  how many they leave out.
- **The target.** That a county sends the same engines at the same times whatever its target, what
  `<` and `>` do, and the figures that the legend, the reports and their list give for it.
- **Trials.** That one gives the very report that year 1 would have, with `--seed` too.
- **Plans.** That a trial gives the same report after going back or opening, where free engines are
  after going back, and what a plan's page shows.
- **Files.** That what's saved comes back exactly, that an older file opens with a target of 10,
  that a file that's damaged or impossible or has no folder is refused, which name is taken, what a
  save says, and when `q` warns. That a changed file is left alone is tested with two windows, by
  turns and at once. That the file holds the old save or the new one is tested on a simulated disk,
  with failures, kills and power cuts. It rests on the disk's rename, which a power cut can break on
  FAT or exFAT.
- **Moves.** That one that's put back leaves the whole county as it was, and that the clock then
  goes on as it was set.
- **Keys.** That none is lost straight after Esc, and that a split arrow does no more than Esc.
- **Small terminals.** That the view is given the terminal's real size, that Ctrl-C still quits, and
  that ignored keys don't act later.

src/model.tests is a second-by-second model of the county. It's run beside the real one through
dawn, dusk and the new year, with standby rules, changes of plan and target, and going back, and
they have to agree on every engine's place, the responses and their verdicts, the reports' counts
and the coverage. It borrows the real routes and invented calls. A smaller model, on one straight
road, works out its own drives.

The rates of calls, the report's breakdowns, the screen and the keys have tests of their own.
test/run.stet types into the built program, and runs a year with every square marked as downtown.
That takes about 8 seconds, where a year of the sample takes half of one. It then saves a trial of
that county, and checks that a file with twenty copies of it opens within a second. Last, it
changes that file and removes its folder, and checks where the saves go.

## The code
Start at src/county.stet, the event loop. src/dispatch.stet chooses engines, src/standby.stet shifts
them, and src/response.stet says why a response was slow. src/restoring.stet goes back to another
plan's engines, and src/work.stet lays out the file, whose types are recorded in saved/.
src/app.stet and its parts have the planner's actions, and src/view/ has the screen and the keys.
