Release times, with all exits open
Group  People  Window       Release  Delay  Route  All out   Spread  Unshaded wait
A       1,200  12:19-12:30  12:19    0 min  R      12:49    9.0 min  24.1 min each

Peak density, in people per m² (limit 3.00)
Place  All exits open
Camp   0.24 at 12:19
Road   1.75 at 12:41

Waiting without shade
                       All exits open
Everyone, added up     28,857 person-min
Worst group's average  24.1 min

All exits open: 1,200 of 1,200 people out.
  A is still leaving its waiting area when its window closes.
  A is cut in two by a prayer in its waiting area.
Not retested with an exit closed, as there's only one.

NOT ACCEPTABLE
