Release times, with all exits open
Group  People  Window       Release   Delay  Route  All out   Spread  Unshaded wait
A          60  12:16-13:30  12:45    29 min  R      12:53    0.4 min   0.0 min each

Peak density, in people per m² (limit 4.00)
Place  All exits open
Camp   0.03 at 12:16
Road   1.08 at 12:45
Ramp   0.54 at 12:52

Waiting without shade
                       All exits open
Everyone, added up     0 person-min
Worst group's average  0.0 min

All exits open: 60 of 60 people out.
Not retested with an exit closed, as there's only one.

ACCEPTABLE
