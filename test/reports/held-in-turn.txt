Release times, with all exits open
Group  People  Window       Release   Delay  Route  All out   Spread  Unshaded wait
B         400  12:16-14:00  12:43    27 min  R      12:58    2.4 min   0.0 min each
A         400  12:12-14:00  12:41    29 min  R      12:56    2.7 min   0.0 min each
C         400  12:30-14:00  12:40    10 min  R      12:53    3.5 min   0.0 min each

Peak density, in people per m² (limit 4.00)
Place  All exits open
Camp   0.60 at 12:30
Road   1.75 at 12:44

Waiting without shade
                       All exits open
Everyone, added up     0 person-min
Worst group's average  0.0 min

All exits open: 1,200 of 1,200 people out.
Not retested with an exit closed, as there's only one.

ACCEPTABLE
