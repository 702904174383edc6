Release times, with all exits open
Group  People  Window       Release   Delay  Route  All out   Spread  Unshaded wait
A       1,200  12:19-13:00  12:40    21 min  R      12:50    9.0 min  25.1 min each

Peak density, in people per m² (limit 3.00)
Place  All exits open
Camp   0.24 at 12:19
Road   1.75 at 12:43

Waiting without shade
                       All exits open
Everyone, added up     30,064 person-min
Worst group's average  25.1 min

All exits open: 1,200 of 1,200 people out.
Not retested with an exit closed, as there's only one.

ACCEPTABLE
