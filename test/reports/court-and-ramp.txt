Release times, with all exits open
Group  People  Window       Release     Pace  Delay  Route  All out   Spread  Unshaded wait
A         500  08:00-08:30  08:00    130/min  0 min  R      08:22    4.8 min   5.9 min each

Peak density, in people per m² (limit 3.00)
Place  All exits open
Camp   0.50 at 08:00
Court  0.02 at 08:05
Road   0.63 at 08:10
Ramp   0.79 at 08:05
Gate   1.00 at 08:21

Waiting without shade
                       All exits open
Everyone, added up     2,949 person-min
Worst group's average  5.9 min

All exits open: 500 of 500 people out.
Not retested with an exit closed, as there's only one.

ACCEPTABLE
