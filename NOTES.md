# Notes

## Rules that always hold
1. A call gets the free, suitable engine with the shortest turnout and drive.
2. An engine serves one call at a time, and nothing takes it off that call before the work is done.
3. A response time is exactly its waiting, turnout and driving seconds added together.
4. No call is lost, and none waits while a suitable engine is free.
5. The report counts each slow response once, under distance or under overlap, and never blames
   overlap for a call that no engine could have reached in time.
6. The map shows a square as covered just when a call there now would be reached in time.
7. A standby move never takes an engine that its station's rule says to keep.
8. A move that's put back leaves the county exactly as it was, and no call is ever answered from a
   site that a station was only carried over.
9. While the terminal is too small, from the start or after a resize, nothing in the county or the
   plan changes. The clock stands still, and every key but Ctrl-C is ignored, even Ctrl-Z. Ignored
   keys don't act later. Once it's large enough, the same screen is open, with any notice that it
   had, and the clock is as it was.
10. A plan comes back exactly. After going back to it or opening it, a trial gives the report that
    it gave before.
11. Going back happens whole or not at all.
12. However a save fails or is interrupted, the file holds the whole old save or the whole new one.
13. The target never changes which engine goes, or how long it takes.
14. The map and the reports judge by the same target.
15. A verdict that's been given never changes.
16. A save never replaces anything but what this window last opened or saved in that file.
17. Each row of the list of reports accounts for all of its calls: on time, overlap, distance or
    waiting.
18. Files that older versions saved still open, and their plans give the same figures.

## Other rules
- A response is slow if it takes longer than the target. One that's both too far and overlapped
  counts as distance. So does one that a long volunteer turnout makes slow.
- There are nine engines and nine stations at most.
- Every square can be crossed: a highway in 30 seconds, a road in 48, a field in 180, water in 600.
- A call needs one engine. A tie between engines goes to the lower number.
- Waiting calls go oldest first, and those of the same second in the order that the report lists
  their kinds. One that no engine suits waits until there is one, holds no other call up, and counts
  as distance if it's then slow.
- An engine that's driving home or to standby is free. It starts from the last square it reached,
  with no turnout, or with what's left of one that it had begun.
- A staffed crew, or any crew parked on standby, turns out in 60 seconds.
- A response that's slow because an engine was on standby elsewhere, or still driving home, counts
  as overlap, since another call put it there.
- A response is counted when its engine is sent, in the year of its call. It's judged by the
  target and the rest of the plan as they stood when the call was made.
- A station asks for cover only while at least one of its own engines is on a call, and the rest are
  on calls or lent. Its delay runs from the latest of those calls' alerts.
- The engine that shifts is the quickest that's parked at home and may be lent. Standby ignores the
  kind of engine, so a station may lend its only pumper and keep a ladder.
- A guest leaves as soon as the station has a free engine of its own, even one that's still driving
  home, or as soon as its own station can't spare it.
- Under "if one stays", the one that stays is parked in the station. One that's driving home doesn't
  count.
- Stations that are owed an engine in the same second take turns, in the order of their letters.
- While "Ask for cover" is selected and isn't "never", a warning takes the place of its explanation
  if the station has no engines, or else if no other station could lend. One could if it lends "even
  the last" and has an engine, or "if one stays" and has two. What they're doing now doesn't matter.
- A trial's report names each kind of call that no engine in its plan suits, even one that never
  arose. A year's report names none, since it may have had many plans.
- After a call, an engine returns to its own station.
- Moving a station or transferring a free engine takes no time. A drive that has begun keeps its
  route, whatever is drawn or moved. If its station has moved, the engine is there once that drive
  ends.
- An engine can't retire during a call, and a station can't close while it has engines. An engine
  that's on standby at a station that closes is home at once.
- Water shows its coverage like any other square, behind its waves.
- The two greens look the same on a terminal with 16 colors or none.
- The clock stops, and the header says "paused", while a report, a trial's plan, the question about
  going back or the help is open, or a station is being moved. Space, `+` and `-` then only set what
  it does afterwards. It goes on from the same second, and doesn't make up the time.
- Leaving a move by `?` or `q` puts the station back, as Esc does.

### The target
- It's a whole number of minutes from 4 to 20, and a new county starts at 10. `<` and `>` act only
  on the map, while no pen, move or station's panel is open.
- The brighter green is for squares within the target less 3 minutes.
- A trial runs under today's target, and its report and its row in the list name that for good. A
  year's report says "On time", and its row in the list has no target.
- A trial's plan page gives its target if today's is different.
- A file that was saved before the target could be set opens with 10 minutes, for its trials too.

### Plans and going back
- A plan is the ground, the call marks, the stations with their letters and settings, the engines
  with their numbers, kinds and own stations, and the target. What the engines are doing is no part
  of it.
- A staffed station keeps its volunteers' turnouts, though it shows 1:00. They're part of the plan,
  so a difference in them gets a `*` too.
- A trial's `o` and `d` maps show its own plan, and a year's show today's.
- Going back is one change. Waiting calls are answered, and standby rules applied, only once all of
  it is made. The clock, the yearly reports, the waiting calls and the trials stay.
- A station with the same letter in both plans is the same station, and an engine with the same
  number and kind is the same engine. They move, transfer, close and retire as they do by hand.
- Going back is refused if it would retire an engine that's on a call, and names the lowest. That
  comes before any question.
- `b` asks first just when today's plan is no trial's, even if it's saved. Esc returns to the page
  where it was asked, and `?` and `q` cancel it too.
- Going back to today's own plan changes nothing in the county.
- On a year's report, `p` and `b` only say that they need a trial.

### Saving and opening
- Only `w` writes a file. It acts where `t` does: on a report, and on the map while no pen, move or
  station's panel is open.
- Without `--file`, the first save that works takes the first unused name of `county-1.plan`,
  `county-2.plan` and so on, and later saves keep it.
- A file has changed if its bytes have, whatever its dates. An empty one that took the name counts.
- A save that passes its file over has a notice of two lines. The extra one takes the place of the
  square's response time on the map, and of the keys on a report.
- `q` warns just when the plan or the trials differ from those last saved, opened or started with.
  A change that's been undone is no difference.
- An opened county starts at year 1, day 1, 00:00, with every engine at home and the clock running.
  Yearly reports aren't kept, and trials keep their numbers.
- A `--file` whose folder is missing, or is a file, is refused at the start. One whose folder is
  there but can't be written isn't, since `w` can save elsewhere.
- `--seed` or `--blank` with a file that exists is refused with status 2, whatever the file holds.
- A file that's unreadable, cut short, damaged or not a possible county is refused by name, with
  status 1, and left alone. A turnout or a delay of over 100 years counts as not possible.
