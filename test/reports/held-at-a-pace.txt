Release times, with all exits open
Group  People  Window       Release     Pace   Delay  Route  All out   Spread  Unshaded wait
A         600  12:12-13:00  12:40    100/min  28 min  R      12:49    6.0 min   0.0 min each

Peak density, in people per m² (limit 3.00)
Place  All exits open
Camp   0.30 at 12:12
Road   0.16 at 12:40
Gate   0.63 at 12:43

Waiting without shade
                       All exits open
Everyone, added up     0 person-min
Worst group's average  0.0 min

All exits open: 600 of 600 people out.
Not retested with an exit closed, as there's only one.

ACCEPTABLE
