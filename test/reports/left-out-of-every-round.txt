Release times, with all exits open
Group  People  Window       Release   Delay  Route  All out   Spread  Unshaded wait
C       3,100  08:00-08:02  unplaced
A         500  08:00-08:02  08:00     0 min  RA     08:06    4.1 min   1.4 min each
B         500  08:00-08:02  08:00     0 min  RB     08:07    4.1 min   1.4 min each

Unplaced groups (left out of the figures, so keep them out of the waiting areas)
C: no time in its window works. With a release at 08:00, West is over the limit, with 3.60 per m² at 08:00. At 100/min, West is over the limit, with 3.60 per m² at 08:00.

Peak density, in people per m² (limit 3.00)
Place   All exits open
East    0.50 at 08:00
West    0.50 at 08:00
Court   0.36 at 08:03
E       1.62 at 08:01
W       1.62 at 08:01
Bridge  1.68 at 08:04
Gate    1.10 at 08:04
Road    0.69 at 08:03

Waiting without shade
                       All exits open
Everyone, added up     1,324 person-min
Worst group's average  1.4 min

All exits open: 1,000 of 4,100 people out.
Not retested with an exit closed, as there's only one.

NOT ACCEPTABLE
