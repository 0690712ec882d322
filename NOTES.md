# Notes

## Rules that always hold
1. A call gets the free, suitable engine with the shortest turnout and drive.
2. An engine serves one call at a time, and nothing takes it off that call before the work is done.
   So it can't retire during one.
3. A response time is exactly its waiting, turnout and driving seconds added together.
4. No call is lost, and none waits while a suitable engine is free.
5. A report, and its row in the list, count each call once: on time, overlap, distance or waiting.
   Overlap is never blamed for a call that no engine could have reached in time.
6. The map shows a square as covered just when a call there now would be reached in time, by the
   same target that the reports would judge it by.
7. A standby move never takes an engine that its station's rule says to keep.
8. A move that's put back leaves the county exactly as it was, and no call is ever answered from a
   site that a station was only carried over.
9. While the terminal is too small, from the start or after a resize, nothing in the county or the
   plan changes. The clock stands still, and every key but Ctrl-C is ignored, even Ctrl-Z. Ignored
   keys don't act later. Once it's large enough, the same screen is open, with any notice that it
   had, and the clock is as it was.
10. A plan comes back exactly. After going back to it or opening it, a trial gives the report that
    it gave before. That holds for older versions' files too, and one that has no target opens with
    10 minutes, for its trials as well.
11. Going back happens whole or not at all. Waiting calls are answered, and standby rules applied,
    only once all of it is done.
12. However a save fails or is interrupted, the file holds the whole old save or the whole new one.
13. A save never replaces anything but what this window last opened or saved in that file.
14. The target never changes which engine goes, or how long it takes.
15. A response is judged by the target and the rest of the plan as they stood when its call was
    made, and that verdict never changes.

## Other rules

### Calls and engines
- Every square can be crossed: a highway in 30 seconds, a road in 48, a field in 180, water in 600.
- A call needs one engine, which returns to its own station afterwards.
- Waiting calls go oldest first, and those of the same second in the order that the report lists
  their kinds. One that no engine suits holds no other call up.
- An engine that's driving home or to standby is free. It starts from the last square it reached,
  with no turnout, or with what's left of one that it had begun.
- Moving a station or transferring a free engine takes no time. A drive that has begun keeps its
  route, whatever is drawn or moved. If its station has moved, the engine is there once that drive
  ends.
- A station can't close while it has engines. An engine that's on standby at a station that closes
  is home at once.

### Standby
- A station asks for cover only while at least one of its own engines is on a call, and the rest are
  on calls or lent. Its delay runs from the latest of those calls' alerts.
- Stations that are owed an engine in the same second take turns, in the order of their letters.
- Standby ignores the kind of engine, so a station may lend its only pumper and keep a ladder.
- Under "if one stays", the one that stays is another of the station's own, and is parked there. One
  that's driving home doesn't count.
- Any crew that's parked on standby turns out in 60 seconds.
- A guest leaves as soon as the station has a free engine of its own, even one that's still driving
  home, or as soon as its own station can't spare it.
- While "Ask for cover" is selected and isn't "never", a warning takes the place of its explanation
  if the station has no engines, or else if no other station could lend. One could if it lends "even
  the last" and has an engine, or "if one stays" and has two. What they're doing now doesn't matter.

### Reports
- A response is counted when its engine is sent, in the year of its call.
- A response that's slow because an engine was on standby elsewhere, or still driving home, counts
  as overlap, since another call put it there.
- A trial's report and its row in the list name the target that it ran under. A year's report says
  "On time", and its row has no target.
- A trial's report names each kind of call that no engine in its plan suits, even one that never
  arose. A year's report names none, since it may have had many plans.
- A trial's `o` and `d` maps show its own plan, and a year's show today's. They say how many waiting
  calls they leave out.

### The screen and the keys
- Water shows its coverage like any other square, behind its waves.
- The two greens look the same on a terminal with 16 colors or none.
- The clock stops, and the header says "paused", while a report, a trial's plan, the question about
  going back or the help is open, or a station is being moved. Space, `+` and `-` then only set what
  it does afterwards. It goes on from the same second, and doesn't make up the time.
- `<`, `>`, `t` and `w` act on the map, while no pen, move or station's panel is open. `t` and `w`
  also act on a report.
- `?` and `q` cancel a move or the question about going back, as Esc does.
- `[` and `]` do nothing, since a terminal sends an arrow as Esc, `[` and a letter.

### Plans and going back
- A plan is the ground, the call marks, the stations with their letters and settings, the engines
  with their numbers, kinds and own stations, and the target. What the engines are doing is no part
  of it.
- A staffed station keeps its volunteers' turnouts, though it shows 1:00. They're part of the plan,
  so a difference in them gets a `*` too.
- A trial's plan page gives its target if today's is different.
- Going back keeps the yearly reports and the waiting calls.
- A station with the same letter in both plans is the same station, and an engine with the same
  number and kind is the same engine. They move, transfer, close and retire as they do by hand.
- `b` asks first just when today's plan is no trial's, even if it's saved. A refusal comes before
  any question. Esc returns to the page where it was asked.
- On a year's report, `p` and `b` only say that they need a trial.

### Saving and opening
- A file has changed if its bytes have, whatever its dates. An empty one that took the name counts.
  One that has merely been deleted is written again.
- A save that passes its file over has a notice of two lines. The extra one takes the place of the
  square's response time on the map, and of the keys on a report. If the other name fails too, the
  notice says why.
- `q` warns just when the plan or the trials differ from those last saved, opened or started with.
  A change that's been undone is no difference.
- An opened county starts at day 1, 00:00, with every engine at home and the clock running. Its
  trials keep their numbers.
- A `--file` whose folder is missing, or is a file, is refused at the start. One whose folder is
  there but can't be written isn't, since `w` can save elsewhere.
- `--seed` or `--blank` with a file that exists is refused with status 2, whatever the file holds.
- A file that's unreadable, cut short, damaged or not a possible county is refused by name, with
  status 1, and left alone. A turnout or a delay of over 100 years counts as not possible.
