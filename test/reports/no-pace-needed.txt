Release times, with all exits open
Group  People  Window       Release  Delay  Route  All out   Spread  Unshaded wait
A         150  08:00-08:30  08:00    0 min  R      08:02    0.7 min   0.2 min each
B         150  08:00-08:30  08:01    1 min  R      08:03    0.7 min   1.2 min each
C         150  08:00-08:30  08:02    2 min  R      08:04    0.7 min   2.2 min each

Peak density, in people per m² (limit 3.00)
Place  All exits open
Camp   0.23 at 08:00
Road   1.84 at 08:01
Gate   1.41 at 08:01

Waiting without shade
                       All exits open
Everyone, added up     539 person-min
Worst group's average  2.2 min

All exits open: 450 of 450 people out.
Not retested with an exit closed, as there's only one.

ACCEPTABLE
