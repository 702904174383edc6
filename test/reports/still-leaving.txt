Release times, with all exits open
Group  People  Window       Release  Delay  Route  All out   Spread  Unshaded wait
A         149  08:00-08:00  08:00    0 min  R      08:02    1.4 min   0.5 min each

Peak density, in people per m² (limit 3.00)
Place  All exits open
Camp   0.03 at 08:00
Road   1.62 at 08:00

Waiting without shade
                       All exits open
Everyone, added up     72 person-min
Worst group's average  0.5 min

All exits open: 149 of 149 people out.
  A is still leaving its waiting area when its window closes.
Not retested with an exit closed, as there's only one.

NOT ACCEPTABLE
