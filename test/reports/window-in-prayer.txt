Release times, with all exits open
Group  People  Window       Release   Delay  Route  All out   Spread  Unshaded wait
A         600  12:00-12:15  12:02     2 min  R      12:08    4.4 min   4.4 min each
B         200  12:01-12:03  12:01     0 min  R      12:04    1.8 min   0.7 min each
C         100  12:20-12:39  unplaced

Unplaced groups (left out of the figures, so keep them out of the waiting areas)
C: its whole window is during prayer.

Peak density, in people per m² (limit 3.00)
Place  All exits open
Camp   0.80 at 12:01
Road   1.75 at 12:04

Waiting without shade
                       All exits open
Everyone, added up     2,755 person-min
Worst group's average  4.4 min

All exits open: 800 of 900 people out.
Not retested with an exit closed, as there's only one.

NOT ACCEPTABLE
