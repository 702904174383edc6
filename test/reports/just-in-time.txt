Release times, with all exits open
Group  People  Window       Release  Delay  Route  All out   Spread  Unshaded wait
A         148  08:00-08:00  08:00    0 min  R      08:02    1.4 min   0.5 min each

Peak density, in people per m² (limit 3.00)
Place  All exits open
Camp   0.03 at 08:00
Road   1.62 at 08:00

Waiting without shade
                       All exits open
Everyone, added up     71 person-min
Worst group's average  0.5 min

All exits open: 148 of 148 people out.
Not retested with an exit closed, as there's only one.

ACCEPTABLE
