Release times, with all exits open
Group  People  Window       Release   Delay  Route  All out   Spread  Unshaded wait
A         250  12:15-13:00  12:40    25 min  R      12:51    1.3 min   0.0 min each

Peak density, in people per m² (limit 4.00)
Place  All exits open
Camp   0.13 at 12:15
Road   1.46 at 12:40

Waiting without shade
                       All exits open
Everyone, added up     0 person-min
Worst group's average  0.0 min

All exits open: 250 of 250 people out.
Not retested with an exit closed, as there's only one.

ACCEPTABLE
