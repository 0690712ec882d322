Each call gets the free, suitable engine with the shortest turnout and drive.
Green squares can be reached within the target time now. Red ones could be, if
every engine were at home. Gray ones are too far even then.

THE MAP                                 THE CLOCK
Arrows  move the cursor                 Space   pause
r       draw roads and water            + -     faster, slower
c       mark where calls arise          y       skip to the end of the year
f       show another kind of call       v       read the yearly report
< >     lower, raise the target         t       trial: replay year 1 under
w       save the plan and the trials            today's plan, to compare plans
                                        p       on its report, see its plan
STATIONS                                b       there, go back to that plan
Tab     go to the next one
s m     build one, move it              SYMBOLS
Enter   set its turnouts and standby    A station   1 engine     ! call
        rules, add or retire engines    ⌂ homes     ■ downtown   ≡ farms
1-9     transfer that engine here       ♣ woods     × crash spot
x       close it                        ─ road      ═ highway    ~ water

Every engine answers medical calls. Pumpers also take crashes and house fires,
ladders take house and block fires, and brush engines crashes and wildfires.
