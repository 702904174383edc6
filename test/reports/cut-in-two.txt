Release times, with all exits open
Group  People  Window       Release  Delay  Route  All out   Spread  Unshaded wait
A         149  12:19-13:00  12:19    0 min  R      12:41    1.4 min  20.5 min each

Peak density, in people per m² (limit 3.00)
Place  All exits open
Camp   0.03 at 12:19
Road   1.62 at 12:19

Waiting without shade
                       All exits open
Everyone, added up     3,052 person-min
Worst group's average  20.5 min

All exits open: 149 of 149 people out.
  A is cut in two by a prayer in its waiting area.
Not retested with an exit closed, as there's only one.

NOT ACCEPTABLE
