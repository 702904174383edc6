Release times, with all exits open
Group  People  Window       Release    Delay  Route  All out   Spread  Unshaded wait
A         100  12:00-12:50  12:40     40 min  R      12:42    1.0 min  40.4 min each
B         100  12:00-12:50  unplaced
C         100  12:00-12:50  unplaced
D         100  12:00-12:50  unplaced

Unplaced groups (left out of the figures, so keep them out of the waiting areas)
B: 12:51 is outside its window, 12:00-12:50.
C: 12:39 is during Dhuhr.
D: the schedule gives it no time.

Peak density, in people per m² (limit 3.00)
Place  All exits open
Camp   0.10 at 12:00
Road   1.50 at 12:40

Waiting without shade
                       All exits open
Everyone, added up     4,032 person-min
Worst group's average  40.4 min

All exits open: 100 of 400 people out.
Not retested with an exit closed, as there's only one.

NOT ACCEPTABLE
