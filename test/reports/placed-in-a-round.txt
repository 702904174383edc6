Release times, with all exits open
Group  People  Window       Release  Delay  Route  All out   Spread  Unshaded wait
A         500  08:00-08:30  08:00    0 min  RA     08:06    4.1 min   1.4 min each
B         500  08:00-08:30  08:00    0 min  RB     08:07    4.1 min   1.4 min each

Peak density, in people per m² (limit 3.00)
Place   All exits open
East    0.50 at 08:00
West    0.50 at 08:00
Court   0.36 at 08:03
E       1.62 at 08:01
W       1.62 at 08:01
Bridge  1.68 at 08:04
Gate    1.10 at 08:04
Road    0.69 at 08:03

Waiting without shade
                       All exits open
Everyone, added up     1,324 person-min
Worst group's average  1.4 min

All exits open: 1,000 of 1,000 people out.
Not retested with an exit closed, as there's only one.

ACCEPTABLE
