Release times, with all exits open
Group  People  Window       Release  Delay  Route  All out   Spread  Unshaded wait
A           1  08:00-08:30  08:00    0 min  R      08:12    0.0 min   0.0 min each
B          26  08:00-08:30  08:05    5 min  R      08:18    0.9 min   5.2 min each

Peak density, in people per m² (limit 3.00)
Place  All exits open
Camp   0.03 at 08:00
W1     1.50 at 08:05

Waiting without shade
                       All exits open
Everyone, added up     134 person-min
Worst group's average  5.2 min

All exits open: 27 of 27 people out.
Not retested with an exit closed, as there's only one.

ACCEPTABLE
