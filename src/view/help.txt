Each call gets the free, suitable engine with the shortest turnout and drive.
Green squares can be reached in 10 minutes now. Red ones could be, if every
engine were at home. Gray ones are too far even then.

THE MAP                                 THE CLOCK
Arrows  move the cursor                 Space   pause
r       draw roads and water            + -     faster, slower
c       mark where calls arise          y       skip to the end of the year
f       show another kind of call       v       read the yearly report
w       save the plan and the trials    t       trial: replay year 1 under
                                                today's plan, to compare plans
STATIONS                                p       on its report, see its plan
Tab     go to the next one              b       there, go back to that plan
s       build one
m       move it                         SYMBOLS
Enter   set its turnouts and standby    A station   1 engine     ! call
        rules, add or retire engines    ⌂ homes     ■ downtown   ≡ farms
1-9     transfer that engine here       ♣ woods     × crash spot
x       close it                        ─ road      ═ highway    ~ water

Every engine answers medical calls. Pumpers also take crashes and house fires,
ladders take house and block fires, and brush engines crashes and wildfires.
