Release times, with all exits open
Group  People  Window       Release       Pace   Delay  Route  All out   Spread  Unshaded wait
A         500  08:00-09:00  08:00      210/min   0 min  R      08:03    2.4 min   1.2 min each
B         100  08:00-09:00  08:05         free   5 min  R      08:06    0.5 min   5.2 min each
C         100  08:00-09:00  08:10    1,200/min  10 min  R      08:11    0.5 min  10.2 min each

Peak density, in people per m² (limit 3.00)
Place  All exits open
Camp   0.35 at 08:00
Road   1.19 at 08:05
Gate   1.33 at 08:02

Waiting without shade
                       All exits open
Everyone, added up     2,105 person-min
Worst group's average  10.2 min

All exits open: 700 of 700 people out.
Not retested with an exit closed, as there's only one.

ACCEPTABLE
