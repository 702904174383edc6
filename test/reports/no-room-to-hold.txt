Release times, with all exits open
Group  People  Window       Release  Delay  Route  All out   Spread  Unshaded wait
A         300  12:15-13:00  12:15    0 min  R      12:46    1.5 min  20.0 min each
B         300  12:45-13:00  12:45    0 min  R      12:56    1.5 min   0.0 min each

Peak density, in people per m² (limit 4.00)
Place  All exits open
Camp   3.00 at 12:15
Road   1.46 at 12:15

Waiting without shade
                       All exits open
Everyone, added up     6,000 person-min
Worst group's average  20.0 min

All exits open: 600 of 600 people out.
Not retested with an exit closed, as there's only one.

ACCEPTABLE
