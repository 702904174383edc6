Release times, with all exits open
Group  People  Window       Release  Delay  Route  All out   Spread  Unshaded wait
A         300  08:00-08:30  08:00    0 min  N      08:02    1.5 min   0.5 min each
B         100  08:00-08:30  08:00    0 min  W      08:02    1.0 min   0.4 min each

Peak density, in people per m² (limit 3.00)
Place  All exits open  West closed    North closed
Camp   0.40 at 08:00   0.40 at 08:00  0.40 at 08:00
Road   1.56 at 08:00   1.56 at 08:00  empty
Lane   empty           empty          1.75 at 08:01
Path   1.50 at 08:00   empty          1.50 at 08:00

Waiting without shade
                       All exits open  West closed     North closed
Everyone, added up     177 person-min  416 person-min  634 person-min
Worst group's average  0.5 min         2.7 min         2.1 min

All exits open: 400 of 400 people out.
West closed: 300 of 400 people out.
  B has no route to an open exit.
North closed: 400 of 400 people out.
  A is more spread out than the plan allows.

NOT ACCEPTABLE
