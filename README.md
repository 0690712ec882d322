# Who Covers the Town

Place fire stations and standby rules in a running county, and watch gaps in coverage open whenever
the nearest engines are already busy.

    stet build
    tmp/main              # a town, three villages and five engines
    tmp/main --seed 7     # the same county, with other calls
    tmp/main --blank      # open fields, to draw your own

It needs a terminal of at least 80 by 24, and the map grows in a larger one. Nothing is saved.

**Green** squares can be reached within 10 minutes now. **Red** ones are gaps: they could be, if
every engine were at home. **Gray** ones are too far even then. The yearly report splits the slow
responses the same way, into *overlap* and *distance*.

| Key | What it does |
|-|-|
| Arrows, Tab | Move the cursor, or jump to the next station |
| `r`, `c` | Draw roads, or mark where calls arise. A digit picks what, and Enter lowers the pen |
| `s`, `m`, `x` | Build, move or close a station |
| Enter | Set a station's turnout times and standby rules, and add or retire its engines |
| `1` to `9` | Transfer that engine to the station under the cursor |
| `f` | Color the map for another kind of call |
| Space, `+`, `-` | Pause, speed up, slow down |
| `v`, `y` | Read the report, or skip to the year's end. There, `o` and `d` map the slow calls |
| `t` | Run a trial: replay year 1's calls under today's plan, to compare plans fairly |
| Esc, `?`, `q` | Back, help, quit |

To start, press `t` to see how the plan does: 110 calls are slow from overlap. Press Enter to go
back, Tab twice for station B, and Enter. Go down to "Ask for cover" and press Right. Then press
Enter and `t`, and see how many of those calls the standby rule saves.

## What's proved
- A call gets a free, suitable engine, and no other such engine has a shorter turnout plus drive.
  Working out those times, and which engines suit which calls, is only tested.
- An engine is only given a call while it's free. No other call, standby move, transfer or
  retirement takes it away, and it doesn't leave before the work is done.
- The time from a call to its engine's arrival is exactly its waiting, turnout and driving seconds.
- Whenever the clock has moved or the fleet has been changed, no call is waiting while a suitable
  engine is free. As many calls are queued as the reports count as unanswered.
- A report's calls are exactly those on time, slow from overlap, slow from distance and still
  waiting. A slow response counts as overlap just when its best case, with every engine at home, was
  within 10 minutes. Working out that best case is only tested.

These hold for code that returns. Indexes, overflow and lookups of stations are checked at run time,
and a key or a tick that fails such a check is undone.

## What's only tested
- Drives are compared with a plain search, and dispatch with a second-by-second model, which also
  covers the order of waiting calls.
- The map's coverage is compared with the responses that calls then get.
- The standby rules are checked by examples, and in a busy county under generated changes of plan.
- The speed of the clock doesn't change what happens.
- The rates of calls, the report's breakdowns, the screen and the keys have tests of their own.
- test/run.stet types into the built program, and runs a year with every square marked as downtown.
  That takes about 12 seconds, where a year of the sample takes half of one.

## The code
Start at src/county.stet, the event loop. src/dispatch.stet chooses engines, src/standby.stet shifts
them, and src/response.stet says why a response was slow. src/app.stet and its parts have the
planner's actions, and src/view/ has the screen and the keys.
