Release times, with all exits open
Group  People  Window       Release    Pace  Delay  Route  All out    Spread  Unshaded wait
A         100  08:00-08:01  08:00    50/min  0 min  R      08:03     2.0 min   1.0 min each
B         101  08:10-08:11  08:10    50/min  0 min  R      08:13     2.0 min   1.0 min each
C         150  08:19-08:40  08:19    30/min  0 min  R      08:30    10.0 min   6.5 min each

Peak density, in people per m² (limit 3.00)
Place  All exits open
Camp   0.08 at 08:19
Road   0.19 at 08:00

Waiting without shade
                       All exits open
Everyone, added up     1,166 person-min
Worst group's average  6.5 min

All exits open: 351 of 351 people out.
  B is still leaving its waiting area when its window closes.
  C is cut in two by a prayer in its waiting area.
Not retested with an exit closed, as there's only one.

NOT ACCEPTABLE
